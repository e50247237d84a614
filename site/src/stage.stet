// The canvas, and the loop that paints it.
import browser
import ./draw/brush { Brush }
import ./draw/camera { Camera }
import ./draw/flourishes
import ./draw/scene
import ./play
import ./rules/vector { xy }

pub view Stage() {
  <canvas
    role="img"
    aria-label="The street, and the pipes under it"
    on.mount={await animate(element)}
  ></canvas>
}

fn animate(canvas: HTMLCanvasElement) {
  pen = canvas.get_context("2d") else return
  var last_frame = await Window.next_frame()
  loop {
    now = await Window.next_frame()
    play.advance((now - last_frame) / 1000.0)
    last_frame = now
    paint(canvas, Brush { pen })
  }
}

fn paint(canvas: HTMLCanvasElement, brush: Brush) {
  size = xy(F64(canvas.client_width), F64(canvas.client_height))
  if size.x < 1.0 or size.y < 1.0 { return }

  // More than two pixels to a point costs speed, and nobody can see the difference.
  density = min(window.device_pixel_ratio, 2.0)
  (width, height) =
    ((size.x * density).round().to_int_clamped(), (size.y * density).round().to_int_clamped())
  if canvas.width != width { canvas.width = width }
  if canvas.height != height { canvas.height = height }

  camera = Camera(play.game.street, size, play.game.car.position.x)
  brush.aim(camera, density)
  is_calm = Window.matches_media("(prefers-reduced-motion: reduce)")
  jolt = if is_calm { xy(0.0, 0.0) } else { flourishes.jolt(play.decorations) }
  brush.at(jolt, 0.0, () => {
    scene.draw(brush, camera, play.game, play.time)
    flourishes.draw(brush, camera, play.game, play.decorations)
  })
}
