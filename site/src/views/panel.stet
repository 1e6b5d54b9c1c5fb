// The controls and figures beside the signet.
import ../rules/casting { Casting }
import ../state/bench { Job }
import ../state/engraving
import ../state/pouring { Phase }
import ./toolbox { Toolbox }

table next_step(phase: Phase) -> Str {
  :engraving => "Pour the wax"
  :flowing   => "Let it set"
  :set       => "Lift the signet"
  :lifted    => "Recut the die"
}

fn take_next_step() {
  match pouring.phase {
    :engraving => bench.pour()
    :flowing => pouring.skip_to_end()
    :set => pouring.lift()
    :lifted => pouring.recut()
  }
}

pub view Panel(job: Frozen<Job>) {
  <div class="panel">
    // One button leads through every phase, so it stays under the pointer and keeps the focus.
    <button class="primary next-step" on.click={take_next_step()}>
      {next_step(pouring.phase)}
    </button>
    if pouring.phase == :engraving {
      <Toolbox/>
      <Budget job={job}/>
    } else if pouring.latest is some(cast) {
      <Ledger cast={cast}/>
      if pouring.phase != :lifted { <Replay last_tick={cast.last_tick()}/> }
    }
  </div>
}

view Budget(job: Frozen<Job>) {
  <dl class="figures">
    <div><dt>"Wax"</dt><dd>{job.commission.plan.blob.cells}</dd></div>
    <div><dt>"Heat"</dt><dd>"{job.commission.plan.blob.heat}°"</dd></div>
    <div><dt>"Scars"</dt><dd id="scars">{engraving.die.scars()}</dd></div>
    <div><dt>"Par"</dt><dd>{job.commission.par()}</dd></div>
  </dl>
}

view Ledger(cast: Frozen<Casting>) {
  tally = cast.tallies[pouring.tick]

  <dl class="figures ledger" aria-label="Cells of wax">
    <div><dt>"Poured"</dt><dd>{tally.poured}</dd></div>
    <div data-sign="="><dt>"In the seal"</dt><dd>{tally.in_seal}</dd></div>
    <div data-sign="+"><dt>"Spilled"</dt><dd>{tally.spilled}</dd></div>
    <div data-sign="+"><dt>"Left over"</dt><dd>{tally.left_over}</dd></div>
  </dl>
}

view Replay(last_tick: Int) {
  <label>
    "Replay the pour"
    <input
      type="range"
      min="0"
      max={last_tick}
      value={pouring.tick}
      on.input={pouring.show_tick(value)}
    />
  </label>
}
