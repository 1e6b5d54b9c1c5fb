// The signet itself.
import ../canvas/layer
import ../picture/brass
import ../picture/lens { Lens }
import ../picture/relief
import ../rules/point { Point }
import ../state/aiming
import ../state/bench { Job }
import ../state/engraving
import ../state/hand
import ../state/keys
import ../state/looking
import ../state/pouring
import ../state/zooming
import ./cells { Cells }
import ./marks { Marks }
import ./wax { FinishedSeal, FlowingWax }

pub view Stage(job: Frozen<Job>) {
  task paint_brass {
    await next_draw()
    layer.show("brass", job.blank_die)
  }

  task paint_grooves {
    restart on engraving.die

    await next_draw()
    layer.show("grooves", brass.cut_grooves(job.artwork, engraving.die))
  }

  origin = percent_of(Point {}, looking.shown)

  <div
    class="stage"
    class.magnified={looking.shown.is_magnified()}
    data-phase={pouring.phase.name}
    data-tool={engraving.tool_in_effect.name}
    id="stage"
    role="application"
    tabindex="0"
    aria-label={if pouring.phase == :lifted { "The seal" } else { "The signet" }}
    on.pointerdown={hand.pointer_down(event)}
    on.pointermove={hand.pointer_move(event)}
    on.pointerup={hand.pointer_up(event)}
    on.pointercancel={hand.pointer_cancel(event)}
    on.wheel={zooming.turn_wheel(event)}
    on.keydown={keys.key_down(event)}
    on.blur={engraving.end_stroke(:stopped)}
    on.pointerleave={hand.pointer_leave()}
  >
    if pouring.phase == :lifted and pouring.latest is some(cast) {
      <FinishedSeal job={job} cast={cast}/>
    }
    <div class="signet">
      <div
        class="face"
        style.translate="{origin.x}% {origin.y}%"
        style.scale={looking.shown.power()}
      >
        <canvas id="brass" width={layer.size} height={layer.size}></canvas>
        <canvas id="grooves" width={layer.size} height={layer.size}></canvas>
        if pouring.phase != :engraving and pouring.latest is some(cast) {
          <FlowingWax job={job} cast={cast}/>
        }
      </div>
      if looking.shown.is_close() { <Cells/> }
      <Marks job={job}/>
    </div>
    if pouring.phase != :lifted { <Cursor/> }
  </div>
}

// At 1× the stage is round, and this fills out the view's square behind it. It's off the die, and
// serves only for the fingers of a pinch.
pub view Corners() {
  <div
    class="corners"
    class.pinchable={pouring.phase != :lifted}
    on.pointerover={aiming.stop_reading()}
    on.pointerdown={if event.touch { hand.pointer_down(event, is_in_corner: true) }}
    on.pointermove={if event.touch { hand.pointer_move(event) }}
    on.pointerup={hand.pointer_up(event)}
    on.pointercancel={hand.pointer_cancel(event)}
    on.pointerleave={if event.touch { hand.pointer_leave() }}
  ></div>
}

// How far from the stage's middle a point of the die is drawn.
fn percent_of(point: Point, through: Lens) -> Point {
  through.spot_of(point).times(100.0 / relief.span)
}

view Cursor() {
  center = percent_of(aiming.cursor.center(), looking.shown)

  <div
    class="cursor cursor-{engraving.tool_in_effect.name}"
    class.reading={aiming.cell_to_read is not none}
    class.close={looking.shown.is_close()}
    class.lowered={engraving.is_cutting}
    style.--power={looking.shown.power()}
    style.left="{50.0 + center.x}%"
    style.top="{50.0 + center.y}%"
  ></div>
}
