// The signet itself.
import ../canvas/layer
import ../state/bench { Job }

pub view Stage(job: Frozen<Job>) {
  task paint_brass {
    await next_draw()
    layer.show(layer.pen_of("brass") else return, job.blank_die)
  }

  <div class="stage" role="img" aria-label="The signet">
    <canvas id="brass" width={layer.size} height={layer.size}></canvas>
  </div>
}
