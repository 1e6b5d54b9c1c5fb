// Engrave the Signet: cut runners and vents, so that one blob of wax fills a whole crest.
import ./heraldry/commission { Patron }
import ./state/bench
import ./views/panel { Panel }
import ./views/stage { Stage }

task open_first_order { bench.open(Patron.wat.order()) }

view Page() {
  <main class="dark">
    if bench.job is some(job) {
      <div class="bench">
        <header>
          <h1>"Engrave the Signet"</h1>
          <h2>{job.commission.order.name}</h2>
          <p class="blazon">{job.commission.arms.blazon}</p>
        </header>
        <div class="work"><Stage job={job}/></div>
        <Panel job={job}/>
      </div>
    }
  </main>
}
