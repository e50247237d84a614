// Which part of a street the canvas shows.
import ../rules/street { Street, meters }
import ../rules/vector { Vector, xy }

// On a screen that would make the street smaller than this, the camera follows the car instead.
const least_pixels_a_meter = 19.0

// The camera keeps this much sky above the car, or in a plan above the highest that a jet could be.
const headroom = 3.2
const label_room = 1.2

pub data Camera {
  // Pixels for each meter.
  scale: F64,
  left: F64,
  right: F64,
  bottom: F64,
  top: F64,
}

// `size` is the canvas's, in pixels. With no `follow`, the whole street is shown, however small.
pub fn Camera.new(street: Street, size: Vector, follow: Vector?) -> Camera {
  tallest = max(street.garage.top + 5.0, 11.0)
  cutaway_depth = (street.runs.map(run => run.depth).max() else 0.0) + 1.6
  to_fit = size.x / street.width
  across = if follow is none { to_fit } else { max(to_fit, least_pixels_a_meter) }

  // To see higher, the camera draws back, since rising would lose the markers and the pipes.
  sky = if follow is some(car) { car.y + headroom } else { meters(street.supply) + label_room }
  scale = min(across, size.y / (max(tallest, sky) + cutaway_depth))
  shown = size / scale

  spare = street.width - shown.x
  left = if follow is some(car) and spare > 0.0 {
    (car.x - shown.x / 2.0).clamp(0.0, spare)
  } else {
    spare / 2.0
  }

  // Most of any spare height goes to the sky.
  resting = -cutaway_depth - (shown.y - tallest - cutaway_depth) * 0.2
  bottom = max(resting, sky - shown.y)
  Camera { scale, left, right: left + shown.x, bottom, top: bottom + shown.y }
}

pub fn Camera.to_pixels(self, point: Vector) -> Vector {
  xy(point.x - @left, @top - point.y) * @scale
}

pub fn Camera.to_street(self, pixel: Vector) -> Vector {
  xy(@left + pixel.x / @scale, @top - pixel.y / @scale)
}
