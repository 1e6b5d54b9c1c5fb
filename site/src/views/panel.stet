// The controls and figures beside the signet.
import icons { Icon }
import ../heraldry/arms { Hollow }
import ../rules/casting { Casting }
import ../rules/checklist
import ../state/bench { Job }
import ../state/engraving
import ../state/pouring { Phase }
import ./keepsakes { Keepsakes }
import ./loupe { Loupe }
import ./outcome { Checklist, Findings, Judgment }
import ./toolbox { Toolbox }

table next_step(phase: Phase) -> Str {
  :engraving => "Pour the wax"
  :flowing   => "Let it set"
  :set       => "Lift the signet"
  :lifted    => "Recut the die"
}

pub view Panel(job: Frozen<Job>) {
  hollows = job.commission.arms.hollows

  <div class="panel">
    // One button leads through every phase, so it stays under the pointer and keeps the focus.
    <button class="primary next-step" on.click={bench.take_next_step()}>
      {next_step(pouring.phase)}
    </button>
    if pouring.phase != :lifted { <Loupe/> }
    <div class="message" role="status">
      if pouring.phase == :engraving {
        <Coach hollows={hollows}/>
      } else if pouring.phase == :lifted and pouring.latest is some(cast) {
        <Judgment cast={cast} par={job.commission.par()}/>
      } else if pouring.latest is some(cast) {
        <Commentary cast={cast}/>
      }
    </div>
    if pouring.phase == :engraving {
      <Toolbox/>
      <Budget job={job}/>
      <Checklist hollows={hollows}/>
    } else if pouring.latest is some(cast) {
      <Ledger cast={cast}/>
      if pouring.phase != :lifted { <Replay cast={cast}/> }
      if pouring.has_ended { <Findings hollows={hollows} cast={cast}/> }
    }
    if pouring.phase == :lifted { <Keepsakes order={job.commission.order}/> }
  </div>
}

// Says what the die needs next.
view Coach(hollows: [Hollow]) {
  needs = hollows.map(hollow => checklist.readiness(engraving.die, hollow.cells))
  is_marked = pouring.latest is some(cast) and not cast.flaws.is_empty()

  <p class="coach">
    if bench.shows_plan {
      "The master's plan is in chalk. Its thick lines are wide grooves, and its thin ones narrow."
    } else if needs.has(:needs_runner) {
      "Wax comes in at the round well. Drag across the brass to cut runners from it to every hollow."
    } else if needs.has(:needs_vent) {
      "Now let the air out. Cut narrow vents from the hollows' far corners, right through the rim."
    } else if is_marked {
      "Blue rings mark the air that the last pour trapped, and dots what else it left empty."
    } else {
      "Ready to pour. You can recut as often as you like."
    }
  </p>
}

view Commentary(cast: Frozen<Casting>) {
  <p class="coach">
    if cast.tallies[cast.last_tick()].in_seal == 0 {
      "No wax could get in, because the air in the well has no path to the rim."
    } else {
      "The wax glows while it's hot, and darkens as it sets."
    }
  </p>
}

view Budget(job: Frozen<Job>) {
  <dl class="figures">
    <div><dt>"Wax"</dt><dd>{job.commission.plan.blob.cells}</dd></div>
    <div><dt>"Heat"</dt><dd>"{job.commission.plan.blob.heat}°"</dd></div>
    <div><dt>"Scars"</dt><dd id="scars">{engraving.die.scars()}</dd></div>
    <div><dt>"Par"</dt><dd>{job.commission.par()}</dd></div>
  </dl>
}

view Ledger(cast: Frozen<Casting>) {
  tally = cast.tallies[pouring.tick]

  <dl class="figures ledger" aria-label="Cells of wax">
    <div><dt>"Poured"</dt><dd>{tally.poured}</dd></div>
    <div data-sign="="><dt>"In the seal"</dt><dd>{tally.in_seal}</dd></div>
    <div data-sign="+"><dt>"Spilled"</dt><dd>{tally.spilled}</dd></div>
    <div data-sign="+"><dt>"Left over"</dt><dd>{tally.left_over}</dd></div>
  </dl>
}

view Replay(cast: Frozen<Casting>) {
  last_tick = cast.last_tick()

  <div class="replay">
    <label>
      "Replay the pour"
      <input
        type="range"
        min="0"
        max={last_tick}
        value={pouring.tick}
        on.input={pouring.show_tick(value)}
      />
    </label>
    <span id="tick" class="muted">"Tick {pouring.tick} of {last_tick}"</span>
    <div class="warming">
      <button class="small" disabled={not pouring.can_warm} on.click={pouring.warm()}>
        <Icon name={icons.flame}/>"Warm the die"
      </button>
      <span id="warmed" class="muted" role="status">
        if cast.warmed_at is some(tick) {
          "Warmed at tick {tick}."
        } else if pouring.has_ended and cast.tallies[last_tick].in_seal > 0 {
          "The wax has set, so wind back first."
        }
      </span>
    </div>
  </div>
}
