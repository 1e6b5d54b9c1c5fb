// The commission that's on the bench.
import worker
import ../canvas/layer
import ../canvas/lettering
import ../heraldry/commission { Commission, Order }
import ../picture/artwork { Artwork }
import ../picture/brass
import ../picture/image { Image }
import ../picture/relief { Relief }
import ../rules/casting { Casting }
import ./aiming
import ./engraving
import ./looking
import ./pouring
import ./saves

// A commission, with the parts of its picture that never change.
pub data Job { commission: Commission, artwork: Artwork, blank_die: Image }

pub var job: Frozen<Job>? = none
pub var shows_plan = false

// The die on the bench always has its commission's well and crest.
tested claim if @job is some(current) {
  engraving.die.gate == current.commission.arms.gate
    and engraving.die.cells_of(:hollow) == current.commission.plan.die.cells_of(:hollow)
}

// The wax that's shown and judged was poured into that die, from that commission's blob.
tested claim if pouring.phase != :engraving {
  @job is some(current)
    and pouring.latest is some(cast)
    and cast.die == engraving.die
    and cast.blob == current.commission.plan.blob
}

// No stroke is left under way, and so unsaved, in a die that the player can't cut.
tested claim if engraving.is_cutting { @job is not none and pouring.phase == :engraving }

pub action open(order: Order) {
  restart if running

  // A stage that's taken away doesn't hear its pointers lift.
  engraving.let_go(:overtaken)
  @job = none
  @shows_plan = false
  pouring.forget()
  looking.reset()
  aiming.forget_pointer()
  legend = lettering.relief_of(order.name, layer.size)
  prepared = await worker.run(() => prepare(order, legend)) else prepare(order, legend)
  engraving.begin(order.key, prepared.commission.arms.blank_die())
  @job = Frozen.of(prepared)
}

pub fn toggle_plan() { @shows_plan = not @shows_plan }

pub fn take_next_step() {
  match pouring.phase {
    :engraving => pour()
    :flowing => pouring.skip_to_end()
    :set => lift()
    :lifted => pouring.recut()
  }
}

fn pour() {
  current = @job else return
  engraving.end_stroke(:overtaken)
  pouring.start(Casting(engraving.die, current.commission.plan.blob))
}

fn lift() {
  current = @job else return
  cast = pouring.latest else return
  saves.offer_seal(current.commission.order, cast, current.commission.par())
  pouring.lift()
}

fn prepare(order: Order, legend: Relief) -> Job {
  puzzle = Commission(order)
  art = Artwork(puzzle.arms, legend)
  Job { commission: puzzle, blank_die: brass.blank_die(art), artwork: art }
}
