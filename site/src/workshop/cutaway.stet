// The workshop's canvas.
import browser
import ../draw/brush { Brush }
import ../draw/draft
import ../draw/town
import ../stage { fit }
import ./bench

pub view Cutaway() {
  <canvas
    role="img"
    aria-label="The street that you're building, and the pipes under it"
    on.mount={await animate(element)}
  ></canvas>
}

fn animate(canvas: HTMLCanvasElement) {
  pen = canvas.get_context("2d") else return
  loop {
    paint(canvas, Brush { pen }, await Window.next_frame() / 1000.0)
  }
}

fn paint(canvas: HTMLCanvasElement, brush: Brush, time: F64) {
  (size, density) = fit(canvas) else return
  layout = bench.kept?.layout else return
  (street, camera) = (layout.street(), bench.camera_for(layout, size))
  brush.aim(camera, density)
  town.draw(brush, camera, street, time)
  draft.draw(brush, camera, street, time)
}
