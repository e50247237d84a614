// Which part of a street the canvas shows.
import ../rules/game { jets_of }
import ../rules/street { Street, meters }
import ../rules/vector { Vector, xy }

// On a screen that would make the street smaller than this, the camera shows only part of it.
const least_pixels_a_meter = 19.0

// The camera keeps this much sky above the car, and in a plan above the highest that a jet could
// be.
const headroom = 3.2
const label_room = 1.4

// A plan keeps this many pixels at the left of the street for its scale of heights.
pub const ruler_pixels = 38.0

// A marker that's brought into view has this many meters between its middle and the edge.
const marker_margin = 3.2

pub data Camera {
  // Pixels for each meter.
  scale: F64,
  left: F64,
  right: F64,
  bottom: F64,
  top: F64,
  // How many meters of the view the scale of heights takes up, at its left. Only a plan has one.
  ruler_width: F64 = 0.0,
}

// The view while driving, which follows the car. `size` is the canvas's, in pixels.
pub fn Camera.new(street: Street, size: Vector, car: Vector) -> Camera {
  sky = car.y + headroom
  framed(street, size, scale_for(street, size, sky), sky, car.x)
}

// The view of a plan that's scrolled to `middle`, or as near to that as the street's ends allow.
pub fn Camera.for_plan(street: Street, size: Vector, car: Vector, middle: F64) -> Camera {
  // All the water comes through the first pipe, and loses some height there.
  highest_jet = meters(street.supply - street.pipes[0].loss)
  sky = max(car.y + headroom, highest_jet + label_room)
  usual = scale_for(street, size, sky)

  // A street that would fit without the ruler is made to fit beside it.
  room = size - xy(ruler_pixels, 0.0)
  scale = if usual <= size.x / street.width { min(usual, room.x / street.width) } else { usual }
  beside = framed(street, room, scale, sky, middle)
  ruler_width = ruler_pixels / scale
  Camera { ..beside, left: beside.left - ruler_width, ruler_width }
}

// The workshop's view, which scrolls as a plan's does.
pub fn Camera.for_workshop(street: Street, size: Vector, middle: F64) -> Camera {
  sky = (jets_of(street, street.network()).map(jet => jet.top).max() else 0.0) + headroom
  whole = Street { ..street, width: extent(street) }
  framed(whole, size, scale_for(whole, size, sky), sky, middle)
}

// How far the workshop's view goes, so that what has been left outside the street can be fetched.
pub fn extent(street: Street) -> F64 {
  places = street.pipes.map(pipe => pipe.x)
    + street.obstacles.map(obstacle => obstacle.block.right)
    + [street.pump_x, street.duck.x]
  furthest = places.max() else 0.0
  if furthest > street.width { furthest + marker_margin } else { street.width }
}

fn tallest(street: Street) -> F64 {
  var top = max(max(street.garage.top + 5.0, street.duck.y + 2.0), 11.0)
  for obstacle in street.obstacles { top = max(top, obstacle.block.top + 5.0) }
  top
}

fn cutaway_depth(street: Street) -> F64 {
  (street.pipes.map(pipe => pipe.depth).max() else 0.0) + 1.6
}

// To see higher, the camera draws back, since rising would lose the markers and the pipes.
fn scale_for(street: Street, size: Vector, sky: F64) -> F64 {
  across = max(size.x / street.width, least_pixels_a_meter)
  min(across, size.y / (max(tallest(street), sky) + cutaway_depth(street)))
}

fn framed(street: Street, size: Vector, scale: F64, sky: F64, middle: F64) -> Camera {
  shown = size / scale
  spare = street.width - shown.x
  left = if spare > 0.0 { (middle - shown.x / 2.0).clamp(0.0, spare) } else { spare / 2.0 }

  // Most of any spare height goes to the sky.
  depth = cutaway_depth(street)
  resting = -depth - (shown.y - tallest(street) - depth) * 0.2
  bottom = max(resting, sky - shown.y)
  Camera { scale, left, right: left + shown.x, bottom, top: bottom + shown.y }
}

// Where a plan's ruler ends, and the street begins to show.
pub fn Camera.ruler_edge(self) -> F64 { max(@left + @ruler_width, 0.0) }

// Where the view is scrolled to.
pub fn Camera.middle(self) -> F64 { (@left + @ruler_width + @right) / 2.0 }

// The least that the view has to be scrolled to show what's at `x`, as its new middle.
pub fn Camera.middle_to_show(self, x: F64) -> F64 {
  reach = max(@right - @middle() - marker_margin, 0.0)
  @middle().clamp(x - reach, x + reach)
}

pub fn Camera.to_pixels(self, point: Vector) -> Vector {
  xy(point.x - @left, @top - point.y) * @scale
}

pub fn Camera.to_street(self, pixel: Vector) -> Vector {
  xy(@left + pixel.x / @scale, @top - pixel.y / @scale)
}
