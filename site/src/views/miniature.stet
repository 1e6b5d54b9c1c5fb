// A small picture of an order: its best seal, or its blank die if it has no seal yet.
import browser
import worker
import ../canvas/layer
import ../canvas/lettering
import ../heraldry/commission { Commission, Order }
import ../picture/artwork { Artwork }
import ../picture/brass
import ../picture/image { Image, bench_lamp }
import ../picture/relief { Relief }
import ../picture/seal { Seal }
import ../rules/casting { Casting }
import ../state/saves { Grooves }

const size = 336

// Each picture takes the master's whole search, so it's made only once in a visit.
var pictures = Map<(Order, Grooves?), Image>()

pub view Miniature(order: Order, grooves: Grooves?) {
  live id = "miniature-{order.seed}"

  task paint {
    restart on grooves

    subject = (order, grooves)
    if not @pictures.has(subject) {
      legend = lettering.relief_of(order.name, size)
      picture = await worker.run(() => portray(subject.0, subject.1, legend)) else return
      @pictures[subject] = picture
    }

    await next_draw()
    layer.show(@id, @pictures.get(subject) else return)
  }

  <canvas id="miniature-{order.seed}" width={size} height={size} aria-hidden="true"></canvas>
}

fn portray(order: Order, grooves: Grooves?, legend: Relief) -> Image {
  puzzle = Commission(order)
  art = Artwork(puzzle.arms, legend)
  cut = grooves else return brass.blank_die(art)
  Seal(order, art, Casting(cut.cut_into(puzzle.arms.blank_die()), puzzle.plan.blob))
    .lit_by(bench_lamp)
}
