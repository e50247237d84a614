// These read the canvas itself. They use the streets at night, where only water is bright.
import test_tabs { BrowserTab, TestColor, css, wait }
import ./helpers { go_to, hold, marker_texts, open_game }
import ./rules/car { Controls }
import ./rules/game { Game }
import ./rules/streets { streets }

with test_tabs

const eggshell_row = 6
const dry_hill = 5

// The window is wide enough to show all of these streets.
fn pixel_of(tab: BrowserTab, street: Int, x: F64, y: F64) -> Vector {
  box = tab.bounding_box(css("canvas"))
  Camera(streets[street], xy(box.width, box.height), none).to_pixels(xy(x, y))
}

fn color_of(tab: BrowserTab, street: Int, x: F64, y: F64) -> TestColor {
  pixel = pixel_of(tab, street, x, y)
  tab.color_at(css("canvas"), pixel.x, pixel.y)
}

fn is_water(tab: BrowserTab, x: F64, y: F64) -> Bool { color_of(tab, eggshell_row, x, y).b > 220 }

fn jet_ends_at(tab: BrowserTab, x: F64, top: F64) -> Bool {
  is_water(tab, x, 1.0) and is_water(tab, x, top - 0.3) and not is_water(tab, x, top + 0.3)
}

const open_color = TestColor { r: 127, g: 224, b: 255, a: 255 }
const blocked_color = TestColor { r: 255, g: 165, b: 61, a: 255 }

test "jets are drawn as high as their markers say, before and after a plug" {
  set_time_limit(120s)
  tab = open_game()
  go_to(tab, "7. Eggshell Row")
  expect marker_texts(tab)[2] == "C open, 8.2 m" and marker_texts(tab)[8] == "I open, 10.0 m"
  expect jet_ends_at(tab, 12.0, 8.2) and jet_ends_at(tab, 33.0, 10.0)
  expect not is_water(tab, 15.5, 2.0)
  expect color_of(tab, eggshell_row, 3.6, -0.9) == open_color

  hold(tab, "down", 7s)
  expect marker_texts(tab)[2] == "C open, 9.9 m" and marker_texts(tab)[8] == "I open, 11.1 m"
  expect jet_ends_at(tab, 12.0, 9.9) and jet_ends_at(tab, 33.0, 11.1)
  expect not is_water(tab, 5.0, 4.5)
  expect color_of(tab, eggshell_row, 3.52, -1.08) == blocked_color
}

test "a jet is drawn up to the car that it hits, and no further" {
  tab = open_game()
  go_to(tab, "7. Eggshell Row")
  hold(tab, "down", 2s)
  expect is_water(tab, 5.0, 1.0) and not is_water(tab, 5.0, 7.5)
}

test "a pipe is drawn full as far as a shut valve, and empty beyond it" {
  tab = open_game()
  go_to(tab, "6. Dry Hill")
  expect color_of(tab, dry_hill, 6.0, -4.4) == TestColor { r: 31, g: 159, b: 224, a: 255 }
  expect color_of(tab, dry_hill, 6.0, -6.3) == TestColor { r: 44, g: 40, b: 56, a: 255 }
}

fn click_at(tab: BrowserTab, x: F64, y: F64) {
  pixel = pixel_of(tab, eggshell_row, x, y)
  tab.point_at(css("canvas"), pixel.x, pixel.y)
  tab.pointer_down()
  tab.pointer_up()
  wait(200ms)
}

// A planned jet has a yellow label just above its top.
fn has_label_at(tab: BrowserTab, x: F64, top: F64) -> Bool {
  color_of(tab, eggshell_row, x - 1.12, top + 0.7) == TestColor { r: 255, g: 210, b: 63, a: 255 }
}

test "a click on a marker plans a change, which the blueprint shows" {
  tab = open_game()
  go_to(tab, "7. Eggshell Row")
  click_at(tab, 5.0, -1.3)
  tab.press("p")
  wait(200ms)
  expect has_label_at(tab, 33.0, 10.0) and not has_label_at(tab, 33.0, 11.1)

  click_at(tab, 5.0, -1.3)
  expect tab.texts(css(".choice[aria-pressed=true] b")) == ["Block A"]
  expect has_label_at(tab, 33.0, 11.1) and not has_label_at(tab, 33.0, 10.0)
  expect marker_texts(tab)[0] == "A open, 8.0 m"
}

test "the car is drawn where the rules put it, and tilted the same way" {
  var game = Game(streets[eggshell_row])
  for _ in 0..240 { _ = game.tick(Controls {}) }
  for _ in 0..60 { _ = game.tick(Controls { lean: :right }) }

  tab = open_game()
  go_to(tab, "7. Eggshell Row")
  wait(1700ms)
  hold(tab, "right", 500ms)
  for x in [-1.15, 1.15] {
    panel = game.car.place(xy(x, -0.05))
    color = color_of(tab, eggshell_row, panel.x, panel.y)
    expect color.r > 180 and color.b < 130
  }
}
