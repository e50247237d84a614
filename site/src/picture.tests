// Reads and presses points of the street on the canvas, whether driving, planning or building.
import test_tabs { BrowserTab, TestColor, css }
import ./draw/camera { Camera }
import ./rules/game { Game }
import ./rules/street { Street }
import ./rules/vector { Vector, xy }

// The tests have their own colors, so that a slip in one of the page's is noticed.
pub const open_color = TestColor { r: 127, g: 224, b: 255, a: 255 }
pub const blocked_color = TestColor { r: 255, g: 165, b: 61, a: 255 }
pub const shut_color = TestColor { r: 255, g: 128, b: 128, a: 255 }
pub const plug_color = TestColor { r: 201, g: 121, b: 31, a: 255 }
pub const full_pipe = TestColor { r: 31, g: 159, b: 224, a: 255 }
pub const empty_pipe = TestColor { r: 44, g: 40, b: 56, a: 255 }
pub const car_paint = TestColor { r: 238, g: 59, b: 59, a: 255 }
pub const garage_wall = TestColor { r: 233, g: 226, b: 212, a: 255 }

// This is the color of the duck, of a plan's figures and of the sign to the garage.
pub const yellow = TestColor { r: 255, g: 210, b: 63, a: 255 }

pub data Picture {
  tab: BrowserTab,
  street: Street,
  // Where the view should now be scrolled to. With none, it has to show the whole street.
  middle: F64? = none,
}

// The view that the tab should now have, if the car is no higher than where it starts.
pub fn Picture.camera(self) -> Camera {
  box = @tab.bounding_box(css("canvas"))
  (size, middle) = (xy(box.width, box.height), @middle else 0.0)
  car = xy(middle, Game(@street).car.position.y)
  camera = if @tab.count(css(".workshop")) > 0 {
    Camera.for_workshop(@street, size, middle)
  } else if @tab.is_visible("Drive on") {
    Camera.for_plan(@street, size, car, middle)
  } else {
    Camera(@street, size, car)
  }

  if @middle is none { expect camera.right > @street.width - 1e-9 }
  camera
}

pub fn Picture.pixel_of(self, point: Vector) -> Vector { @camera().to_pixels(point) }

pub fn Picture.color_of_pixel(self, pixel: Vector) -> TestColor {
  @tab.color_at(css("canvas"), pixel.x, pixel.y)
}

// The canvas shows a change only after its next frame, so wait for that first.
pub fn Picture.color_at(self, point: Vector) -> TestColor { @color_of_pixel(@pixel_of(point)) }

pub type Hand = finger | mouse

pub fn Picture.press(self, hand: Hand, point: Vector) {
  Vector { x, y } = @pixel_of(point)
  if hand == :finger {
    @tab.finger_down(css("canvas"), x, y)
  } else {
    @tab.point_at(css("canvas"), x, y)
    @tab.pointer_down()
  }
}

pub fn Picture.move_to(self, hand: Hand, point: Vector) {
  Vector { x, y } = @pixel_of(point)
  if hand == :finger {
    @tab.finger_move(css("canvas"), x, y)
  } else {
    @tab.point_at(css("canvas"), x, y)
  }
}

pub fn Picture.lift(self, hand: Hand) {
  if hand == :finger { @tab.finger_up() } else { @tab.pointer_up() }
}

// Presses on the first point, moves to each of the others, and lets go.
pub fn Picture.stroke(self, hand: Hand, points: [Vector]) {
  @press(hand, points[0])
  for point in points[1..] { @move_to(hand, point) }
  @lift(hand)
}

// Whether the sign is at the foot of the canvas's right edge, with its point to the right.
pub fn points_to_garage(tab: BrowserTab) -> Bool {
  box = tab.bounding_box(css("canvas"))
  [(12.0, 19.0, true), (12.0, 9.0, false), (73.0, 9.0, true)].all(((across, up, is_yellow)) => {
    (tab.color_at(css("canvas"), box.width - across, box.height - up) == yellow) == is_yellow
  })
}
