// The layers of the stage that show wax.
import browser
import ../canvas/layer
import ../picture/flow
import ../picture/image { Color, Image, Lamp }
import ../picture/seal { Seal }
import ../picture/spills { Drop }
import ../rules/casting { Casting }
import ../rules/point { Point }
import ../state/bench { Job }
import ../state/lamp
import ../state/pouring

pub view FlowingWax(job: Frozen<Job>, cast: Frozen<Casting>) {
  // Every pour begins unwarmed, and these go on showing it up to the tick of any warming. Its new
  // specks can't, since they blend in how it ends.
  var plain_specks = flow.specks_of(cast, job.artwork.cavity)

  task paint {
    restart on cast.warmed_at

    pigment = job.commission.order.pigment
    warm_specks = if cast.is_trial() { flow.specks_of(cast, job.artwork.cavity) } else { [] }
    var picture = Image(layer.size), was_warm = false
    await next_draw()
    loop {
      shown = pouring.time
      is_warm = cast.warmed_at is some(tick) and shown > F64(tick)
      if is_warm != was_warm { picture = Image(layer.size) }
      was_warm = is_warm
      flow.paint(edit picture, if is_warm { warm_specks } else { @plain_specks }, pigment, shown)
      layer.show("wax", picture)
      for drop in spills.drops_at(cast, pouring.tick) { draw_drop(drop, flow.color_of(pigment)) }

      await until pouring.time != shown
    }
  }

  <canvas id="wax" width={layer.size} height={layer.size}></canvas>
}

fn draw_drop(drop: Drop, color: Color) {
  pen = layer.cell_pen("wax") else return
  glint = drop.center.plus(Point(-0.3, -0.35).times(drop.radius))
  shading =
    pen.create_radial_gradient(glint.x, glint.y, 0, drop.center.x, drop.center.y, drop.radius)
  shading.add_color_stop(0, "#ffe9d6")
  shading.add_color_stop(0.25, color.times(1.25).css())
  shading.add_color_stop(1, color.times(0.6).css())
  pen.fill_style = shading
  layer.trace_circle(pen, drop.center, drop.radius)
  pen.fill()
}

// The pointer carries the lamp, so that the seal can be looked at from every side.
pub view FinishedSeal(job: Frozen<Job>, cast: Frozen<Casting>) {
  task paint {
    impression = Seal(job.commission.order, job.artwork, cast)
    await next_draw()
    loop {
      held_at = lamp.side
      layer.show("seal", impression.lit_by(Lamp(held_at)))
      await until lamp.side != held_at
    }
  }

  <canvas id="seal" width={layer.size} height={layer.size}></canvas>
}
