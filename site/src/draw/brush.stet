// Simple shapes on a canvas, measured in the street's meters with y pointing up.
import browser
import math { tau }
import ../rules/vector { Vector }
import ./camera { Camera }

pub const ink = "#1d2440"
pub const white = "#ffffff"

// Canvas fonts are unreliable below a pixel, so text is set this much larger and then scaled down.
const text_scale = 50.0
const typeface = "ui-rounded, 'Trebuchet MS', system-ui, sans-serif"

pub data Brush { pen: CanvasRenderingContext2D }

// `density` is how many of the canvas's own pixels make one of the camera's.
pub fn Brush.aim(self, camera: Camera, density: F64) {
  scale = camera.scale * density
  @pen.set_transform(scale, 0, 0, -scale, -camera.left * scale, camera.top * scale)
  @pen.line_cap = :round
  @pen.line_join = :round
}

// Draws with the origin moved to `origin`, and turned by `angle`.
pub fn Brush.at(self, origin: Vector, angle: F64, draw: fn()) {
  @pen.save()
  @pen.translate(origin.x, origin.y)
  @pen.rotate(angle)
  draw()
  @pen.restore()
}

pub fn Brush.faded(self, opacity: F64, draw: fn()) {
  @pen.save()
  @pen.global_alpha = @pen.global_alpha * opacity.clamp(0.0, 1.0)
  draw()
  @pen.restore()
}

pub fn Brush.dashed(self, dash: F64, gap: F64, offset: F64, draw: fn()) {
  @pen.save()
  @pen.set_line_dash([dash, gap])
  @pen.line_dash_offset = offset
  draw()
  @pen.restore()
}

// A box is given by its bottom left corner and its size.
pub fn Brush.box(self, color: Str, x: F64, y: F64, width: F64, height: F64, radius: F64 = 0.0) {
  @pen.begin_path()
  @pen.round_rect(x, y, width, height, radius)
  @fill(color)
}

pub fn Brush.disc(self, color: Str, center: Vector, radius: F64) {
  @oval(color, center, radius, radius)
}

pub fn Brush.oval(self, color: Str, center: Vector, radius_x: F64, radius_y: F64) {
  @pen.begin_path()
  @pen.ellipse(center.x, center.y, max(radius_x, 0.0), max(radius_y, 0.0), 0, 0, tau)
  @fill(color)
}

// An arc goes counterclockwise from `from`, for `share` of a full turn.
pub fn Brush.arc(
  self,
  color: Str,
  center: Vector,
  radius: F64,
  width: F64,
  from: F64 = 0.0,
  share: F64 = 1.0,
) {
  @pen.begin_path()
  @pen.arc(center.x, center.y, radius, from, from + share * tau)
  @stroke(color, width)
}

pub fn Brush.line(self, color: Str, width: F64, points: [Vector]) {
  @trace(points)
  @stroke(color, width)
}

pub fn Brush.polygon(self, color: Str, points: [Vector]) {
  @trace(points)
  @fill(color)
}

pub fn Brush.rounded_polygon(self, color: Str, corners: [Vector], radius: F64) {
  @trace([(corners[corners.size - 1] + corners[0]) / 2.0])
  for at, corner in corners {
    next = corners[(at + 1) % corners.size]
    @pen.arc_to(corner.x, corner.y, next.x, next.y, radius)
  }

  @pen.close_path()
  @fill(color)
}

// Fills the whole view between two heights, shading from one color up to another.
pub fn Brush.wash(self, camera: Camera, bottom: F64, top: F64, low: Str, high: Str) {
  shade = @pen.create_linear_gradient(0, bottom, 0, top)
  shade.add_color_stop(0, low)
  shade.add_color_stop(1, high)
  @pen.fill_style = shade
  @pen.fill_rect(camera.left - 1.0, bottom, camera.right - camera.left + 2.0, top - bottom)
}

// Text is centered on `center`, and is squeezed if it would be wider than `room`.
pub fn Brush.text(self, color: Str, words: Str, center: Vector, size: F64, room: F64 = 100.0) {
  @at(center, 0.0, () => {
    @pen.scale(1.0 / text_scale, -1.0 / text_scale)
    @pen.font = "700 {size * text_scale}px {typeface}"
    @pen.text_align = :center
    @pen.text_baseline = :middle
    @pen.fill_style = color
    @pen.fill_text(words, 0, 0, room * text_scale)
  })
}

pub fn Brush.fill(self, color: Str) {
  @pen.fill_style = color
  @pen.fill()
}

pub fn Brush.stroke(self, color: Str, width: F64) {
  @pen.stroke_style = color
  @pen.line_width = width
  @pen.stroke()
}

fn Brush.trace(self, points: [Vector]) {
  @pen.begin_path()
  for point in points { @pen.line_to(point.x, point.y) }
}

// A number from 0 to 1 that looks random, but is the same for the same seed in every frame.
pub fn scatter(seed: F64) -> F64 { ((seed * 12.9898 + 4.1).sin() * 43758.5453).floor_mod(1.0) }
