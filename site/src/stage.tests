// These read the canvas itself. They use the streets at night, where only water is bright.
import math
import test_tabs { BoundingBox, BrowserTab, TestColor, css, wait }
import ./helpers { go_to, hold, marker_texts, open_game, points_to_garage }
import ./reader { capitals, read_line }
import ./rules/car { Car, Controls }
import ./rules/game { Game }
import ./rules/streets { streets }
import ./rules/water { Jet }

with test_tabs

const eggshell_row = 6
const dry_hill = 5
const waterworks_tower = 7

// The window has to be wide enough that the view doesn't follow the car.
fn pixel_of(tab: BrowserTab, street: Int, x: F64, y: F64) -> Vector {
  box = tab.bounding_box(css("canvas"))
  size = xy(box.width, box.height)
  camera = if tab.is_visible("Drive on") {
    Camera.for_plan(streets[street], size, Vector {}, 0.0)
  } else {
    Camera(streets[street], size, Vector {})
  }

  expect camera.right > streets[street].width - 1e-9
  camera.to_pixels(xy(x, y))
}

fn open_dry_hill() -> BrowserTab {
  tab = open_game()
  tab.resize(1000, 740)
  go_to(tab, "6. Dry Hill")
  tab
}

fn color_of(tab: BrowserTab, street: Int, x: F64, y: F64) -> TestColor {
  pixel = pixel_of(tab, street, x, y)
  tab.color_at(css("canvas"), pixel.x, pixel.y)
}

fn is_water(tab: BrowserTab, x: F64, y: F64) -> Bool { color_of(tab, eggshell_row, x, y).b > 220 }

fn jet_ends_at(tab: BrowserTab, x: F64, top: F64) -> Bool {
  is_water(tab, x, 1.0) and is_water(tab, x, top - 0.3) and not is_water(tab, x, top + 0.3)
}

const open_color = TestColor { r: 127, g: 224, b: 255, a: 255 }
const empty_color = TestColor { r: 44, g: 40, b: 56, a: 255 }
const plug_color = TestColor { r: 201, g: 121, b: 31, a: 255 }
const shut_color = TestColor { r: 255, g: 128, b: 128, a: 255 }
const blocked_color = TestColor { r: 255, g: 165, b: 61, a: 255 }

test "jets are drawn as high as their markers say, before and after a plug" {
  set_time_limit(120s)
  tab = open_game()
  go_to(tab, "7. Eggshell Row")
  expect marker_texts(tab)[2] == "C open, 8.2 m" and marker_texts(tab)[8] == "I open, 10.0 m"
  expect jet_ends_at(tab, 12.0, 8.2) and jet_ends_at(tab, 33.0, 10.0)
  expect not is_water(tab, 15.5, 2.0)
  expect color_of(tab, eggshell_row, 3.6, -0.9) == open_color
  expect color_of(tab, eggshell_row, 5.0, -0.3) != plug_color

  hold(tab, "down", 7s)
  expect marker_texts(tab)[2] == "C open, 9.9 m" and marker_texts(tab)[8] == "I open, 11.1 m"
  expect jet_ends_at(tab, 12.0, 9.9) and jet_ends_at(tab, 33.0, 11.1)
  expect not is_water(tab, 5.0, 4.5)
  expect color_of(tab, eggshell_row, 3.52, -1.08) == blocked_color
  expect color_of(tab, eggshell_row, 5.0, -0.3) == plug_color
}

test "a jet is drawn up to the car that it hits, and no further" {
  tab = open_game()
  go_to(tab, "7. Eggshell Row")
  hold(tab, "down", 2s)
  expect is_water(tab, 5.0, 1.0) and not is_water(tab, 5.0, 7.5)
}

test "a jet on a terrace is drawn from the terrace, as high as its marker says" {
  tab = open_game()
  tab.resize(1100, 720)
  go_to(tab, "8. Waterworks Tower")
  hold(tab, "right", 800ms)
  wait(1500ms)
  expect marker_texts(tab)[0] == "A open, 2.7 m"
  for (y, is_wet) in [(2.5, true), (4.4, true), (5.1, false), (6.2, false)] {
    expect (color_of(tab, waterworks_tower, 4.0, y).b > 220) == is_wet
  }
}

test "a pipe is drawn full as far as a shut valve, and empty beyond it" {
  tab = open_dry_hill()
  expect color_of(tab, dry_hill, 6.0, -4.4) == TestColor { r: 31, g: 159, b: 224, a: 255 }
  expect color_of(tab, dry_hill, 6.0, -6.3) == empty_color

  // The gate lies across its pipe.
  expect color_of(tab, dry_hill, 3.0, -4.1) == shut_color
  expect color_of(tab, dry_hill, 3.3, -4.4) != shut_color
}

test "a hole that's cut off has an empty riser and no jet, and keeps its marker" {
  tab = open_dry_hill()
  expect color_of(tab, dry_hill, 9.5, -2.3).b > 220 and color_of(tab, dry_hill, 9.5, 1.5).b > 220
  for (x, road) in [(27.0, 3.0), (33.0, 3.0), (39.0, 5.0)] {
    for y in [-5.0, -4.5, -4.0] { expect color_of(tab, dry_hill, x, y) == empty_color }
    expect color_of(tab, dry_hill, x, road + 1.5).b < 220
    expect color_of(tab, dry_hill, x - 1.4, road - 0.9) == open_color
    expect heading_width(tab, dry_hill, x, road) > 1.0
  }
}

// How wide the first line of letters is on the marker of a hole at `x`, in meters.
fn heading_width(tab: BrowserTab, street: Int, x: F64, road: F64) -> F64 {
  inked = List.filled_by(59, step => step).filter(step => {
    color_of(tab, street, x - 1.45 + F64(step) * 0.05, road - 1.1).g < 110
  })

  F64((inked.last() else 0) - (inked.first() else 0)) * 0.05
}

test "a marker's letters grow from OPEN to BLOCKED with its hole, and not with a plan" {
  set_time_limit(120s)
  tab = open_game()
  go_to(tab, "7. Eggshell Row")
  open_width = heading_width(tab, eggshell_row, 5.0, 0.0)
  expect open_width > 1.0

  tab.press("p")
  wait(200ms)
  click_at(tab, 5.0, -1.3)
  expect has_label_at(tab, 33.0, 11.1)
  expect heading_width(tab, eggshell_row, 5.0, 0.0).is_near(open_width, 0.15)
  expect color_of(tab, eggshell_row, 3.6, -0.9).b > 200

  tab.press("p")
  hold(tab, "down", 7s)
  expect heading_width(tab, eggshell_row, 5.0, 0.0) > open_width + 0.4
}

// What the first line of marker A says, on Puddle Lane. The window is large only while that's read.
fn first_heading(tab: BrowserTab) -> Text {
  tab.resize(1800, 1000)
  wait(200ms)
  box = tab.bounding_box(css("canvas"))
  camera = Camera(streets[0], xy(box.width, box.height), Vector {})
  heading = read_line(tab, camera, xy(7.0, -1.08), xy(3.0, 0.56), capitals)
  tab.resize(900, 600)
  heading
}

test "a marker reads A OPEN from left to right, and A BLOCKED once the car has settled on it" {
  set_time_limit(120s)
  tab = open_game()
  expect first_heading(tab) == "A OPEN"
  hold(tab, "down", 3s)
  expect first_heading(tab) == "A BLOCKED"
}

fn click_at(tab: BrowserTab, x: F64, y: F64) {
  pixel = pixel_of(tab, eggshell_row, x, y)
  tab.point_at(css("canvas"), pixel.x, pixel.y)
  tab.pointer_down()
  tab.pointer_up()
  wait(200ms)
}

// A planned jet has a yellow label just above its top.
fn has_label_at(tab: BrowserTab, x: F64, top: F64) -> Bool {
  color_of(tab, eggshell_row, x - 1.12, top + 0.7) == TestColor { r: 255, g: 210, b: 63, a: 255 }
}

test "a click on a marker plans a change, which the blueprint shows" {
  tab = open_game()
  go_to(tab, "7. Eggshell Row")
  click_at(tab, 5.0, -1.3)
  tab.press("p")
  wait(200ms)
  expect has_label_at(tab, 33.0, 10.0) and not has_label_at(tab, 33.0, 11.1)

  click_at(tab, 5.0, -1.3)
  expect tab.texts(css(".choice[aria-pressed=true] b")) == ["Block A"]
  expect has_label_at(tab, 33.0, 11.1) and not has_label_at(tab, 33.0, 10.0)
  expect marker_texts(tab)[0] == "A open, 8.0 m"
}

test "the car is drawn where the rules put it, and tilted the same way" {
  var game = Game(streets[eggshell_row])
  for _ in 0..240 { _ = game.tick(Controls {}) }
  for _ in 0..60 { _ = game.tick(Controls { lean: :right }) }

  tab = open_game()
  go_to(tab, "7. Eggshell Row")
  wait(1700ms)
  hold(tab, "right", 500ms)
  for x in [-1.15, 1.15] {
    panel = game.car.place(xy(x, -0.05))
    color = color_of(tab, eggshell_row, panel.x, panel.y)
    expect color.r > 180 and color.b < 130
  }
}

// Whether the plan's scale has a figure at this height, just outside the street's left end.
fn has_figure_at(tab: BrowserTab, meters: Int) -> Bool {
  box = tab.bounding_box(css("canvas"))
  camera = Camera.for_plan(streets[eggshell_row], xy(box.width, box.height), Vector {}, 0.0)
  end = camera.to_pixels(xy(0.0, F64(meters)))
  List
    .filled_by(30, step => end.x - 4.0 - F64(step))
    .any(x => { tab.color_at(css("canvas"), x, end.y).r > 120 })
}

test "a plan's scale of heights can be read in a window of any shape" {
  set_time_limit(120s)
  tab = open_game()
  (width, height) = each((1366, 650), (1900, 600), (1000, 740), (800, 1000))
  tab.resize(width, height)
  go_to(tab, "7. Eggshell Row")
  tab.press("p")
  wait(200ms)
  expect has_figure_at(tab, 5) and has_figure_at(tab, 10) and not has_figure_at(tab, 7)
}

test "on a phone that's on its side, no pad covers the marker under the car" {
  tab = open_game()
  go_to(tab, "7. Eggshell Row")
  tab.resize(640, 300)
  canvas = tab.bounding_box(css("canvas"))
  camera = Camera(streets[eggshell_row], xy(canvas.width, canvas.height), xy(5.0, 7.5))
  corner = xy(canvas.x, canvas.y) + camera.to_pixels(xy(3.4, -0.65))
  marker = BoundingBox {
    x: corner.x,
    y: corner.y,
    width: 3.2 * camera.scale,
    height: 1.4 * camera.scale,
  }

  expect not tab.bounding_boxes(css(".pad")).any(pad => pad.overlaps(marker))
}

// A large view of Eggshell Row, and the car as it floats there against the night sky.
fn open_close_up() -> (BrowserTab, Car) {
  var game = Game(streets[eggshell_row])
  for _ in 0..240 { _ = game.tick(Controls {}) }

  tab = open_game()
  go_to(tab, "7. Eggshell Row")
  wait(1500ms)
  tab.resize(1760, 1100)
  wait(200ms)
  (tab, game.car)
}

// Paint, glass and lamps all have more red in them than the night does.
fn is_bodywork(tab: BrowserTab, point: Vector) -> Bool {
  color_of(tab, eggshell_row, point.x, point.y).r > 150
}

test "water that hits an overturned car's bonnet hits something that's drawn" {
  set_time_limit(120s)
  overturned = Car { position: xy(1.1, 5.0), angle: math.pi }
  jet = Jet { pipe: 0, x: 0.0, base: 0.0, top: 4.6 }
  expect water.find_hits(overturned.outline(), [jet]).any(hit => hit.point.x == 0.0)

  // This is where on the car the very top of that jet is.
  (tab, car) = open_close_up()
  expect is_bodywork(tab, car.place(xy(1.1, 0.4)))
}

test "all the way round, the car is drawn out to the outline that water hits, and no further" {
  set_time_limit(120s)
  (tab, car) = open_close_up()
  outline = car.outline()
  for at, corner in outline {
    edge = outline[(at + 1) % outline.size] - corner
    inward = edge.perpendicular() / edge.length()

    // The wheels cover most of the floor, and there's foam below it.
    is_floor = inward.y > 0.9
    for share in if is_floor { [0.4, 0.45, 0.5, 0.55, 0.6] } else { [0.1, 0.35, 0.5, 0.7, 0.9] } {
      point = corner + edge * share
      expect is_bodywork(tab, point + inward * 0.12)
      expect is_floor or not is_bodywork(tab, point - inward * 0.22)
    }
  }
}

test "a sign points to the garage until that's in view" {
  set_time_limit(120s)
  tab = open_game()
  expect not points_to_garage(tab)
  tab.resize(390, 844)

  // The phone shows 10.3 m on each side of the car, and the garage is 14 m from B and 8.5 m from C.
  for is_out_of_view in [true, false] {
    hold(tab, "right", 800ms)
    wait(2s)
    expect points_to_garage(tab) == is_out_of_view
  }
}
