// The canvas, and the loop that paints it.
import browser
import extra/gestures
import ./draw/blueprint
import ./draw/brush { Brush }
import ./draw/camera { Camera, ruler_pixels }
import ./draw/flourishes
import ./draw/pipes
import ./draw/scene
import ./draw/signs
import ./draw/town
import ./planner
import ./play
import ./rules/vector { Vector, xy }

// How near a marker a click has to be, in meters.
const click_reach = 1.75

pub view Stage() {
  var pointers = gestures.Pointers()

  <canvas
    role="img"
    aria-label="The street, and the pipes under it"
    class.planning={play.mode == :planning}
    on.mount={await animate(element)}
    on.pointerdown={if play.mode == :planning and event.button == 0 { @pointers.press(event) }}
    on.pointermove={
      if @pointers.move(event) is some(motion) { planner.drag(size_of(event), motion.dx) }
    }
    on.pointerup={if @pointers.lift(event) { mark_change(event) }}
    on.pointercancel={@pointers.cancel(event)}
  ></canvas>
}

pub fn size_of(event: PointerEvent) -> Vector { xy(event.width, event.height) }

fn camera_for(size: Vector) -> Camera {
  if play.mode == :planning { return planner.camera_for(size) }
  Camera(play.game.street, size, play.game.car.position)
}

// The plan's buttons do the same for a keyboard.
fn mark_change(event: PointerEvent) {
  if play.mode != :planning { return }
  street = play.game.street
  camera = camera_for(size_of(event))
  point = camera.to_street(xy(event.x, event.y))

  // A marker that has been scrolled behind the ruler can't be picked there.
  if point.x < camera.ruler_edge() { return }
  for pipe in street.landmarks() {
    if (pipes.marker_center(street, pipe) - point).length() < click_reach { planner.toggle(pipe) }
  }
}

fn animate(canvas: HTMLCanvasElement) {
  pen = canvas.get_context("2d") else return
  var last_frame = await Window.next_frame()
  loop {
    now = await Window.next_frame()
    play.advance((now - last_frame) / 1000.0)
    last_frame = now
    paint(canvas, Brush { pen })
  }
}

fn paint(canvas: HTMLCanvasElement, brush: Brush) {
  (size, density) = fit(canvas) else return
  camera = camera_for(size)
  brush.aim(camera, density)
  town.draw(brush, camera, play.game.street, play.time)
  if play.mode == :planning {
    blueprint.draw_grid(brush, camera)
    scene.draw(brush, camera, play.game, planner.sketch, play.time)
    blueprint.draw(brush, camera, play.game, planner.sketch, planner.changes, play.time)
    return
  }

  is_calm = Window.matches_media("(prefers-reduced-motion: reduce)")
  brush.at(if is_calm { Vector {} } else { flourishes.jolt(play.decorations) }, 0.0, () => {
    scene.draw(brush, camera, play.game, play.game.network, play.time)
    scene.draw_car_and_duck(brush, play.game, play.time)
    flourishes.draw(brush, camera, play.game, play.decorations)
  })

  signs.draw_way_to_garage(brush, camera, play.game.street)
}

// Gives a canvas the pixels for its place on the page. Returns its size and their density, or none
// if it's too small to paint.
pub fn fit(canvas: HTMLCanvasElement) -> (Vector, F64)? {
  size = xy(F64(canvas.client_width), F64(canvas.client_height))
  if size.x < ruler_pixels + 1.0 or size.y < 1.0 { return none }

  // More than two pixels to a point costs speed, and is hard to see.
  density = min(window.device_pixel_ratio, 2.0)
  resize(canvas, size * density)
  (size, density)
}

// Setting a canvas's size wipes it, even if that's the size that it has.
fn resize(canvas: HTMLCanvasElement, size: Vector) {
  (width, height) = (size.x.round().to_int_clamped(), size.y.round().to_int_clamped())
  if canvas.width != width { canvas.width = width }
  if canvas.height != height { canvas.height = height }
}
