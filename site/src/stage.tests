// These read the canvas itself. They use the streets at night, where only water is bright.
import math
import test_tabs { BoundingBox, BrowserTab, css, wait }
import ./helpers { go_to, hold, marker_texts, open_game }
import ./picture {
  Picture, blocked_color, empty_pipe, full_pipe, open_color, plug_color, points_to_garage,
  shut_color, yellow,
}
import ./reader { capitals, read_line }
import ./rules/car { Car, Controls }
import ./rules/game { Game }
import ./rules/streets { streets }
import ./rules/water { Jet }

with test_tabs

const eggshell_row = 6
const dry_hill = 5
const waterworks_tower = 7

fn open_street(number: Int, width: Int = 900, height: Int = 600) -> Picture {
  (tab, street) = (open_game(), streets[number])
  tab.resize(width, height)
  go_to(tab, "{number + 1}. {street.name}")
  Picture { tab, street }
}

fn is_water(shown: Picture, x: F64, y: F64) -> Bool { shown.color_at(xy(x, y)).b > 220 }

fn jet_ends_at(shown: Picture, x: F64, top: F64) -> Bool {
  is_water(shown, x, 1.0) and is_water(shown, x, top - 0.3) and not is_water(shown, x, top + 0.3)
}

test "jets are drawn as high as their markers say, before and after a plug" {
  set_time_limit(120s)
  shown = open_street(eggshell_row)
  tab = shown.tab
  expect marker_texts(tab)[2] == "C open, 8.2 m" and marker_texts(tab)[8] == "I open, 10.0 m"
  expect jet_ends_at(shown, 12.0, 8.2) and jet_ends_at(shown, 33.0, 10.0)
  expect not is_water(shown, 15.5, 2.0)
  expect shown.color_at(xy(3.6, -0.9)) == open_color
  expect shown.color_at(xy(5.0, -0.3)) != plug_color

  hold(tab, "down", 7s)
  expect marker_texts(tab)[2] == "C open, 9.9 m" and marker_texts(tab)[8] == "I open, 11.1 m"
  expect jet_ends_at(shown, 12.0, 9.9) and jet_ends_at(shown, 33.0, 11.1)
  expect not is_water(shown, 5.0, 4.5)
  expect shown.color_at(xy(3.52, -1.08)) == blocked_color
  expect shown.color_at(xy(5.0, -0.3)) == plug_color
}

test "a jet is drawn up to the car that it hits, and no further" {
  shown = open_street(eggshell_row)
  hold(shown.tab, "down", 2s)
  expect is_water(shown, 5.0, 1.0) and not is_water(shown, 5.0, 7.5)
}

test "a jet on a terrace is drawn from the terrace, as high as its marker says" {
  shown = open_street(waterworks_tower, width: 1100, height: 720)
  tab = shown.tab
  hold(tab, "right", 800ms)
  wait(1500ms)
  expect marker_texts(tab)[0] == "A open, 2.7 m"
  for (y, is_wet) in [(2.5, true), (4.4, true), (5.1, false), (6.2, false)] {
    expect is_water(shown, 4.0, y) == is_wet
  }
}

test "a pipe is drawn full as far as a shut valve, and empty beyond it" {
  shown = open_street(dry_hill, width: 1000, height: 740)
  expect shown.color_at(xy(6.0, -4.4)) == full_pipe
  expect shown.color_at(xy(6.0, -6.3)) == empty_pipe

  // The gate lies across its pipe.
  expect shown.color_at(xy(3.0, -4.1)) == shut_color
  expect shown.color_at(xy(3.3, -4.4)) != shut_color
}

test "a hole that's cut off has an empty riser and no jet, and keeps its marker" {
  shown = open_street(dry_hill, width: 1000, height: 740)
  expect is_water(shown, 9.5, -2.3) and is_water(shown, 9.5, 1.5)
  for (x, road) in [(27.0, 3.0), (33.0, 3.0), (39.0, 5.0)] {
    for y in [-5.0, -4.5, -4.0] { expect shown.color_at(xy(x, y)) == empty_pipe }
    expect shown.color_at(xy(x, road + 1.5)).b < 220
    expect shown.color_at(xy(x - 1.4, road - 0.9)) == open_color
    expect heading_width(shown, x, road) > 1.0
  }
}

// How wide the first line of letters is on the marker of a hole at `x`, in meters.
fn heading_width(shown: Picture, x: F64, road: F64) -> F64 {
  inked = List.filled_by(59, step => step).filter(step => {
    shown.color_at(xy(x - 1.45 + F64(step) * 0.05, road - 1.1)).g < 110
  })

  F64((inked.last() else 0) - (inked.first() else 0)) * 0.05
}

test "a marker's letters grow from OPEN to BLOCKED with its hole, and not with a plan" {
  set_time_limit(120s)
  shown = open_street(eggshell_row)
  tab = shown.tab
  open_width = heading_width(shown, 5.0, 0.0)
  expect open_width > 1.0

  tab.press("p")
  wait(200ms)
  click_at(shown, 5.0, -1.3)
  expect has_label_at(shown, 33.0, 11.1)
  expect heading_width(shown, 5.0, 0.0).is_near(open_width, 0.15)
  expect shown.color_at(xy(3.6, -0.9)).b > 200

  tab.press("p")
  hold(tab, "down", 7s)
  expect heading_width(shown, 5.0, 0.0) > open_width + 0.4
}

// What the first line of marker A says, on Puddle Lane. The window is large only while that's read.
fn first_heading(tab: BrowserTab) -> Text {
  tab.resize(1800, 1000)
  wait(200ms)
  heading = read_line(Picture { tab, street: streets[0] }, xy(7.0, -1.08), xy(3.0, 0.56), capitals)
  tab.resize(900, 600)
  heading
}

test "a marker reads A OPEN from left to right, and A BLOCKED once the car has settled on it" {
  set_time_limit(120s)
  tab = open_game()
  expect first_heading(tab) == "A OPEN"
  hold(tab, "down", 3s)
  expect first_heading(tab) == "A BLOCKED"
}

fn click_at(shown: Picture, x: F64, y: F64) {
  shown.stroke(:mouse, [xy(x, y)])
  wait(200ms)
}

// A planned jet has a yellow label just above its top.
fn has_label_at(shown: Picture, x: F64, top: F64) -> Bool {
  shown.color_at(xy(x - 1.12, top + 0.7)) == yellow
}

test "a click on a marker plans a change, which the blueprint shows" {
  shown = open_street(eggshell_row)
  tab = shown.tab
  click_at(shown, 5.0, -1.3)
  tab.press("p")
  wait(200ms)
  expect has_label_at(shown, 33.0, 10.0) and not has_label_at(shown, 33.0, 11.1)

  click_at(shown, 5.0, -1.3)
  expect tab.texts(css(".choice[aria-pressed=true] b")) == ["Block A"]
  expect has_label_at(shown, 33.0, 11.1) and not has_label_at(shown, 33.0, 10.0)
  expect marker_texts(tab)[0] == "A open, 8.0 m"
}

test "the car is drawn where the rules put it, and tilted the same way" {
  var game = Game(streets[eggshell_row])
  for _ in 0..240 { _ = game.tick(Controls {}) }
  for _ in 0..60 { _ = game.tick(Controls { lean: :right }) }

  shown = open_street(eggshell_row)
  wait(1700ms)
  hold(shown.tab, "right", 500ms)
  for x in [-1.15, 1.15] {
    panel = game.car.place(xy(x, -0.05))
    color = shown.color_at(panel)
    expect color.r > 180 and color.b < 130
  }
}

// Whether the plan's scale has a figure at this height, just outside the street's left end.
fn has_figure_at(shown: Picture, meters: Int) -> Bool {
  end = shown.pixel_of(xy(0.0, F64(meters)))
  List
    .filled_by(30, step => end - xy(4.0 + F64(step), 0.0))
    .any(it => shown.color_of_pixel(it).r > 120)
}

test "a plan's scale of heights can be read in a window of any shape" {
  set_time_limit(120s)
  (width, height) = each((1366, 650), (1900, 600), (1000, 740), (800, 1000))
  shown = Picture { ..open_street(eggshell_row, width: width, height: height), middle: 0.0 }
  shown.tab.press("p")
  wait(200ms)
  expect has_figure_at(shown, 5) and has_figure_at(shown, 10) and not has_figure_at(shown, 7)
}

test "on a phone that's on its side, no pad covers the marker under the car" {
  shown = Picture { ..open_street(eggshell_row), middle: 5.0 }
  tab = shown.tab
  tab.resize(640, 300)
  (canvas, camera) = (tab.bounding_box(css("canvas")), shown.camera())
  corner = xy(canvas.x, canvas.y) + camera.to_pixels(xy(3.4, -0.65))
  marker = BoundingBox {
    x: corner.x,
    y: corner.y,
    width: 3.2 * camera.scale,
    height: 1.4 * camera.scale,
  }

  expect not tab.bounding_boxes(css(".pad")).any(pad => pad.overlaps(marker))
}

// A large view of Eggshell Row, and the car as it floats there against the night sky.
fn open_close_up() -> (Picture, Car) {
  var game = Game(streets[eggshell_row])
  for _ in 0..240 { _ = game.tick(Controls {}) }

  shown = open_street(eggshell_row)
  wait(1500ms)
  shown.tab.resize(1760, 1100)
  wait(200ms)
  (shown, game.car)
}

// Paint, glass and lamps all have more red in them than the night does.
fn is_bodywork(shown: Picture, point: Vector) -> Bool { shown.color_at(point).r > 150 }

test "water that hits an overturned car's bonnet hits something that's drawn" {
  set_time_limit(120s)
  overturned = Car { position: xy(1.1, 5.0), angle: math.pi }
  jet = Jet { pipe: 0, x: 0.0, base: 0.0, top: 4.6 }
  expect water.find_hits(overturned.outline(), [jet]).any(hit => hit.point.x == 0.0)

  // This is where on the car the very top of that jet is.
  (shown, car) = open_close_up()
  expect is_bodywork(shown, car.place(xy(1.1, 0.4)))
}

test "all the way round, the car is drawn out to the outline that water hits, and no further" {
  set_time_limit(120s)
  (shown, car) = open_close_up()
  outline = car.outline()
  for at, corner in outline {
    edge = outline[(at + 1) % outline.size] - corner
    inward = edge.perpendicular() / edge.length()

    // The wheels cover most of the floor, and there's foam below it.
    is_floor = inward.y > 0.9
    for share in if is_floor { [0.4, 0.45, 0.5, 0.55, 0.6] } else { [0.1, 0.35, 0.5, 0.7, 0.9] } {
      point = corner + edge * share
      expect is_bodywork(shown, point + inward * 0.12)
      expect is_floor or not is_bodywork(shown, point - inward * 0.22)
    }
  }
}

test "a sign points to the garage until that's in view" {
  set_time_limit(120s)
  tab = open_game()
  expect not points_to_garage(tab)
  tab.resize(390, 844)

  // The phone shows 10.3 m on each side of the car, and the garage is 14 m from B and 8.5 m from C.
  for is_out_of_view in [true, false] {
    hold(tab, "right", 800ms)
    wait(2s)
    expect points_to_garage(tab) == is_out_of_view
  }
}
