// Which stretch of the street the workshop shows.
import page
import ../draw/camera { Camera }
import ../rules/vector { Vector, xy }
import ./bench

// The place in the street that the view is scrolled to.
var middle = 0.0

pub fn reset() { @middle = 0.0 }

// `size` is the canvas's, in pixels. The view goes by the saved street, so it holds still in a
// drag.
pub fn camera_for(size: Vector) -> Camera? {
  Camera.for_workshop((try bench.kept).layout.street(), size, @middle)
}

pub fn current_view() -> Camera? {
  canvas = try page.rect("canvas")
  camera_for(xy(canvas.width, canvas.height))
}

pub fn scroll(size: Vector, pixels: F64) {
  camera = camera_for(size) else return
  @middle = camera.middle() - pixels / camera.scale
}

// Scrolls just enough to show what's at `x`.
pub fn show(x: F64) { @middle = (current_view() else return).middle_to_show(x) }
