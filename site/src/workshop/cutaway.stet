// The workshop's canvas, where a drag moves what it begins on, or else scrolls.
import browser
import extra/gestures
import ../draw/brush { Brush, ink, white }
import ../draw/camera { Camera, extent }
import ../draw/draft
import ../draw/pipes
import ../draw/signs
import ../draw/town
import ../rules/faults { Thing, culprits }
import ../rules/street { Street }
import ../rules/vector { Vector, xy }
import ../stage { fit, size_of }
import ./bench
import ./dragging
import ./grips { Grip, area_of, grips_of, thing_of }
import ./scrolling
import ./selection

// Nothing is harder to hit than a square of this many pixels.
const finger_pixels = 44.0
const mouse_pixels = 28.0

const pencil = "#ffd23f"
const alarm = "#ff4d4d"

pub view Cutaway() {
  var pointers = gestures.Pointers()
  var is_over_grip = false

  fn press(event: PointerEvent) {
    if event.button != 0 { return }

    // A finger doesn't take the focus by itself, and what has been typed counts once that goes.
    Window.focus("cutaway")
    @pointers.press(event)
    dragging.begin(if @pointers.count() == 1 { grip_under(event) } else { none })
  }

  fn move(event: PointerEvent) {
    if @pointers.count() == 0 { @is_over_grip = grip_under(event) is not none }
    motion = @pointers.move(event) else return
    dragging.move(size_of(event), xy(motion.dx, motion.dy))
  }

  fn turn_wheel(event: PointerEvent) {
    motion = gestures.wheel(event)
    if motion.scale != 1.0 or @pointers.count() > 0 { return }
    event.prevent_default()
    scrolling.scroll(size_of(event), motion.dx + motion.dy)
  }

  <canvas
    id="cutaway"
    tabindex="-1"
    role="img"
    aria-label="The street that you're building, and the pipes under it"
    class.over-grip={@is_over_grip}
    on.mount={await animate(element)}
    on.pointerdown={press(event)}
    on.pointermove={move(event)}
    on.pointerup={dragging.finish(@pointers.lift(event))}
    on.pointercancel={
      @pointers.cancel(event)
      dragging.let_go()
    }
    on.wheel={turn_wheel(event)}
  ></canvas>
}

fn grip_under(event: PointerEvent) -> Grip? {
  layout = try bench.kept?.layout
  camera = try scrolling.camera_for(size_of(event))
  finger = (if event.touch { finger_pixels } else { mouse_pixels }) / camera.scale
  point = camera.to_street(xy(event.x, event.y))
  grips.grip_at(layout.street(), selection.thing_in(layout.course), point, finger)
}

fn animate(canvas: HTMLCanvasElement) {
  pen = canvas.get_context("2d") else return
  loop {
    now = await Window.next_frame()
    paint(canvas, Brush { pen }, now / 1000.0)
  }
}

fn paint(canvas: HTMLCanvasElement, brush: Brush, time: F64) {
  (size, density) = fit(canvas) else return
  layout = dragging.shown else return
  camera = scrolling.camera_for(size) else return
  street = layout.street()
  brush.aim(camera, density)
  town.draw(brush, camera, street, time)
  draft.draw(brush, camera, street, time)
  draw_grips(
    brush,
    camera,
    street,
    selection.thing_in(layout.course),
    dragging.faults.flat_map(culprits),
  )
  signs.draw_more(brush, camera, camera.left, extent(street))
}

// What's selected has a yellow frame or knob, and what's at fault has a red one.
fn draw_grips(brush: Brush, camera: Camera, street: Street, selected: Thing?, faulty: [Thing]) {
  pixel = 1.0 / camera.scale
  if selected is some(:pipe(at)) {
    brush.dashed(5.0 * pixel, 6.0 * pixel, 0.0, () => {
      brush.line(pencil, 3.0 * pixel, pipes.path_of(street, at))
    })
  }

  for grip in grips_of(street, selected) {
    (area, thing) = (area_of(street, grip), thing_of(grip))
    color = if faulty.has(thing) { alarm } else if selected == thing { pencil } else { white }
    if grip is :end(_) | :corner(_) {
      // A knob is a ring, so that a valve's gate shows through it.
      radius = max(area.size().x / 2.0, 9.0 * pixel)
      brush.arc(ink, area.center(), radius, 5.0 * pixel)
      brush.stroke(color, if selected == thing { 4.0 * pixel } else { 2.0 * pixel })
    } else if color != white {
      size = area.size() + xy(0.3, 0.3)
      brush.box("#00000000", area.left - 0.15, area.bottom - 0.15, size.x, size.y, radius: 0.4)
      brush.stroke(color, 2.5 * pixel)
    }
  }
}
