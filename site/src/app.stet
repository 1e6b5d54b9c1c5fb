// Engrave the Signet: cut runners and vents, so that one blob of wax fills a whole crest.
import ./heraldry/commission { Patron }
import ./state/bench
import ./state/engraving
import ./views/stage { Stage }
import ./views/toolbox { Toolbox }

task open_first_order { bench.open(Patron.wat.order()) }

view Page() {
  <main class="dark">
    if bench.job is some(job) {
      <div class="bench">
        <header>
          <h1>"Engrave the Signet"</h1>
          <h2>{job.commission.order.name}</h2>
          <p class="blazon">{job.commission.arms.blazon}</p>
        </header>
        <div class="work"><Stage job={job}/></div>
        <div class="panel">
          <Toolbox/>
          <dl class="figures">
            <div><dt>"Wax"</dt><dd>{job.commission.plan.blob.cells}</dd></div>
            <div><dt>"Heat"</dt><dd>"{job.commission.plan.blob.heat}°"</dd></div>
            <div><dt>"Scars"</dt><dd id="scars">{engraving.die.scars()}</dd></div>
            <div><dt>"Par"</dt><dd>{job.commission.par()}</dd></div>
          </dl>
        </div>
      </div>
    }
  </main>
}
