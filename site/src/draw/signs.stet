// Signs at the edges of the canvas, for what's beyond them. They're down in the soil, where they
// cover no marker and no tip covers them.
import ../rules/car { Side }
import ../rules/street { Street }
import ../rules/vector { xy }
import ./brush { Brush, ink, white }
import ./camera { Camera }

// A view that's within this many meters of the street's end has reached it.
const hair = 0.01

// Shows which ways a view can be scrolled. It begins at `left`, and can go as far as `end`.
pub fn draw_more(brush: Brush, camera: Camera, left: F64, end: F64) {
  if left > hair { draw(brush, camera, left, :left, white, "more", 1.0) }
  if camera.right < end - hair {
    draw(brush, camera, camera.right, :right, white, "more", 1.0)
  }
}

// The garage is at the right end, so that's the only way that it can be out of view.
pub fn draw_way_to_garage(brush: Brush, camera: Camera, street: Street) {
  if camera.right <= street.garage.left {
    draw(brush, camera, camera.right, :right, "#ffd23f", "garage", 1.25)
  }
}

fn draw(brush: Brush, camera: Camera, edge: F64, side: Side, color: Str, words: Str, size: F64) {
  pixel = size / camera.scale
  tip = xy(edge - side.sign * 4.0 * pixel, camera.bottom + 15.0 * pixel)
  outline = [xy(0.0, 0.0), xy(12.0, 10.0), xy(56.0, 10.0), xy(56.0, -10.0), xy(12.0, -10.0)]
  brush.polygon(color, outline.map(corner => tip + xy(-side.sign * corner.x, corner.y) * pixel))
  brush.text(ink, words, tip - xy(side.sign * 32.0 * pixel, 0.0), 12.0 * pixel, room: 42.0 * pixel)
}
