// Chalk marks on the die: where the last pour failed, and the master's plan.
import browser
import ../canvas/layer
import ../picture/grooves
import ../rules/casting { Casting }
import ../rules/die { Die }
import ../rules/grid
import ../state/bench { Job }
import ../state/looking
import ../state/pouring

pub view Marks(job: Frozen<Job>) {
  task paint {
    restart on pouring.has_ended, bench.shows_plan, pouring.phase, looking.shown

    await next_draw()
    loop {
      pen = layer.wiped("marks", looking.shown) else return
      if bench.shows_plan and pouring.phase == :engraving {
        draw_plan(pen, job.commission.plan.die)
      }

      if pouring.has_ended and pouring.latest is some(cast) { draw_flaws(pen, cast) }
      await Window.wait_for(["resize"])
    }
  }

  <canvas id="marks"></canvas>
}

fn draw_flaws(pen: CanvasRenderingContext2D, cast: Casting) {
  pen.line_width = 0.11
  pen.stroke_style = "#bfe9ff"
  pen.fill_style = "#ffe9d6"
  for cell, flaw in cast.flaws {
    is_air = flaw == :trapped_air
    layer.trace_circle(pen, grid.center_of(cell), if is_air { 0.34 } else { 0.14 })
    if is_air { pen.stroke() } else { pen.fill() }
  }
}

fn draw_plan(pen: CanvasRenderingContext2D, plan: Die) {
  links = grooves.links_of(plan)
  pen.line_cap = :round
  pen.stroke_style = "rgb(255 255 255 / 0.62)"
  for is_wide in [true, false] {
    pen.begin_path()
    for link in links.filter(it => it.is_wide == is_wide) {
      pen.move_to(link.from.x, link.from.y)
      pen.line_to(link.to.x, link.to.y)
    }

    pen.line_width = if is_wide { 0.9 } else { 0.28 }
    pen.stroke()
  }
}
