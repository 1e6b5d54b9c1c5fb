import ./heraldry/commission { Patron }
import ./state/bench
import ./views/stage { Stage }

task open_first_order { bench.open(Patron.wat.order()) }

view Page() {
  <main>
    if bench.job is some(job) {
      <h1>{job.commission.arms.blazon}</h1>
      <Stage job={job}/>
    }
  </main>
}
