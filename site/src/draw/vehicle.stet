// The car and its driver, whose body is drawn from the outline that the water hits.
import ../rules/car { Car, axles, body, wheel_radius }
import ../rules/vector { xy }
import ./area { Area, holding }
import ./brush { Brush, ink, scatter, white }

const paint = "#ee3b3b"
const glass = "#d5f2ff"
const skin = "#f2b78c"
const windows = [xy(-1.38, 0.18), xy(1.28, 0.18), xy(0.48, 0.8), xy(-0.78, 0.8)]

pub fn draw(brush: Brush, car: Car, is_wet: Bool, time: F64) {
  brush.at(car.position, car.angle, () => {
    if car.is_sunroof_open and is_wet { draw_spout(brush, time) }
    draw_sunroof(brush, car.is_sunroof_open)
    draw_body(brush)
    draw_driver(brush, car.lean, is_falling: car.velocity.y < -5.0)
    draw_door(brush)
    for axle in axles { brush.at(axle, -car.wheel_angle, () => draw_wheel(brush)) }
  })
}

// All that's drawn of the car, with its bumpers, its wheels and any open sunroof.
pub fn area_of(car: Car) -> Area {
  top = if car.is_sunroof_open { 1.9 } else { 1.1 }
  holding(
    [xy(-1.7, -0.9), xy(1.7, -0.9), xy(1.7, top), xy(-1.7, top)].map(point => car.place(point))
  )
}

fn draw_body(brush: Brush) {
  brush.rounded_polygon(paint, body, 0.35)
  brush.stroke(ink, 0.09)
  brush.rounded_polygon(glass, windows, 0.1)
}

fn draw_driver(brush: Brush, lean: F64, is_falling: Bool) {
  brush.at(xy(-0.15 + lean * 0.25, 0.0), -lean * 0.55, () => {
    brush.oval("#2f8f83", xy(0.0, 0.1), 0.32, 0.22)
    brush.disc(skin, xy(0.0, 0.47), 0.25)
    brush.disc(skin, xy(0.25, 0.44), 0.07)
    brush.disc(ink, xy(0.12, 0.52), if is_falling { 0.06 } else { 0.035 })
    if is_falling { brush.disc(ink, xy(0.1, 0.33), 0.07) }

    // The hat is left behind for a moment in a fall.
    brim = if is_falling { 0.8 } else { 0.62 }
    brush.box(ink, -0.19, brim, 0.38, 0.2, radius: 0.08)
    brush.line(ink, 0.06, [xy(-0.3, brim), xy(0.32, brim)])
  })
}

// The door is drawn after the driver, whose shoulders are behind it.
fn draw_door(brush: Brush) {
  brush.box(paint, -1.2, -0.35, 2.1, 0.53)
  brush.line("#ffffff99", 0.06, [xy(-1.35, 0.1), xy(1.1, 0.1)])
  brush.line(ink, 0.06, [xy(-0.4, -0.06), xy(-0.2, -0.06)])
  brush.oval("#ffe680", xy(1.44, -0.05), 0.11, 0.14)
  brush.oval("#ffb13d", xy(-1.5, -0.1), 0.07, 0.12)
  for x in [-1.68, 1.33] {
    brush.box("#e4e8f2", x, -0.52, 0.35, 0.17, radius: 0.08)
    brush.stroke(ink, 0.05)
  }
}

fn draw_sunroof(brush: Brush, is_open: Bool) {
  brush.at(xy(-0.65, 0.98), if is_open { 1.9 } else { 0.0 }, () => {
    brush.box("#fdf3e0", 0.0, -0.06, 0.9, 0.15, radius: 0.07)
    brush.stroke(ink, 0.06)
  })
}

fn draw_spout(brush: Brush, time: F64) {
  brush.box("#7fe0ffcc", -0.45, 0.9, 0.6, 1.1, radius: 0.25)
  for drop in 0..14 {
    seed = F64(drop)
    age = (time * 2.0 + scatter(seed)).floor_mod(1.0)
    center = xy(-0.15 + (scatter(seed + 0.5) - 0.5) * 2.0 * age, 1.5 + 2.6 * age * (1.0 - age))
    brush.disc(white, center, 0.24 - 0.16 * age)
  }
}

fn draw_wheel(brush: Brush) {
  brush.disc(ink, xy(0.0, 0.0), wheel_radius)
  brush.disc("#f4f6fb", xy(0.0, 0.0), wheel_radius * 0.6)
  for tip in [xy(0.2, 0.0), xy(0.0, 0.2)] { brush.line("#7c86a3", 0.07, [tip, -tip]) }
}
