// These read the plan off the canvas.
import test_tabs { TestColor, css, role, wait }
import ./helpers { choose, clock, go_to, hold, marker_texts, open_game }
import ./picture { Hand, Picture, car_paint, garage_wall, open_color, yellow }
import ./reader { measures, read_line }
import ./rules/game { Game, jets_of }
import ./rules/plan
import ./rules/streets { streets }
import ./rules/vector { Vector, xy }

with test_tabs

const puddle_lane = 0
const market_day = 2
const waterworks_tower = 7

fn open_plan(number: Int, width: Int, height: Int, pixel_ratio: F64 = 1.0) -> Picture {
  (tab, street) = (open_game(), streets[number])
  go_to(tab, "{number + 1}. {street.name}")
  tab.press("p")
  tab.resize(width, height, pixel_ratio: pixel_ratio)
  wait(200ms)
  Picture { tab, street, middle: Game(street).car.position.x }
}

fn pick(shown: Picture, changes: [Str]) {
  for change in changes { choose(shown.tab, change) }
  wait(200ms)
}

// How a jet looks, a little above its hole. The paper behind it is dark blue.
fn look_of(shown: Picture, pipe: Int) -> Text {
  green = shown.color_at(shown.street.mouth(pipe) + xy(0.0, 0.6)).g
  if green > 170 { "bright" } else if green < 130 { "faint" } else { "in between" }
}

test "the jets that a valve would stop are faint while it's picked, and their markers stay" {
  set_time_limit(120s)
  shown = open_plan(waterworks_tower, 1280, 800)
  pick(shown, ["Shut valve 1", "Burst F"])
  for pipe in 3..=7 { expect look_of(shown, pipe) == "faint" }
  expect marker_texts(shown.tab)[4] == "E open, 7.0 m"
  expect shown.color_at(xy(28.6, -1.3)) == open_color

  pick(shown, ["Shut valve 1"])
  for pipe in 3..=7 { expect look_of(shown, pipe) == "bright" }
}

test "as each change is picked in turn, a jet is faint just if the plan would stop it" {
  set_time_limit(120s)
  shown = open_plan(each(0..streets.size), 1100, 720)
  (street, network) = (shown.street, shown.street.network())
  var changes = Set<Int>()
  for _, pipe in reverse street.landmarks() {
    pick(shown, ["{plan.verb_for(network.fittings[pipe])} {street.label(pipe)}"])
    changes.add(pipe)
    kept = jets_of(street, plan.sketch(network, changes))
    for jet in jets_of(street, network) {
      is_kept = kept.any(other => other.pipe == jet.pipe)
      expect look_of(shown, jet.pipe) == if is_kept { "bright" } else { "faint" }
    }
  }
}

// The heights at which a color is seen, straight up from the road at `x`.
fn heights_of(shown: Picture, color: TestColor, x: F64) -> List<F64> {
  camera = shown.camera()
  foot = camera.to_pixels(xy(x, 0.0))
  List
    .filled_by(foot.y.to_int_clamped(), row => xy(foot.x, F64(row) + 0.5))
    .filter(pixel => shown.color_of_pixel(pixel) == color)
    .map(pixel => camera.to_street(pixel).y)
}

// What's written on the yellow label that's in line with the jet at `x`.
fn figure_at(shown: Picture, x: F64) -> Text {
  heights = heights_of(shown, yellow, x + 1.16)
  middle = heights.get(heights.size / 2) else return "no label"
  read_line(shown, xy(x, middle), xy(2.3, 0.6), measures)
}

test "the banner is clear of a high jet's figure" {
  set_time_limit(120s)
  shown = open_plan(market_day, 1366, 650, pixel_ratio: 2.0)
  pick(shown, ["Block A", "Block B", "Block C", "Block E"])
  camera = shown.camera()
  expect camera.ruler_edge() == 0.0 and camera.right >= 48.0

  banner = shown.tab.bounding_box(role(:status))
  figure_top = shown.tab.bounding_box(css("canvas")).y + camera.to_pixels(xy(26.0, 15.5)).y
  expect banner.y + banner.height <= figure_top
  expect figure_at(shown, 26.0) == "14.3 m"
}

test "the duck, the whole car and all four figures can be seen on Puddle Lane" {
  set_time_limit(180s)
  shown = open_plan(puddle_lane, 1280, 800)
  expect [7.0, 12.5, 18.0, 23.5].map(x => figure_at(shown, x))
    == ["4.4 m", "5.1 m", "6.1 m", "7.3 m"]

  beak = TestColor { r: 255, g: 122, b: 51, a: 255 }
  expect not heights_of(shown, beak, 17.4).is_empty()

  sunroof = TestColor { r: 253, g: 243, b: 224, a: 255 }
  face = TestColor { r: 242, g: 183, b: 140, a: 255 }
  for color in [sunroof, face, car_paint] { expect not heights_of(shown, color, 6.8).is_empty() }
}

// How many pixels wide the first open hole's marker is, along this height.
fn marker_width(shown: Picture, y: F64) -> Int {
  row = shown.pixel_of(xy(0.0, y)).y
  columns =
    List.filled_by(150, x => x).filter(x => shown.color_of_pixel(xy(F64(x), row)) == open_color)

  (columns.last() else 0) - (columns.first() else 0)
}

test "on an upright phone, a plan's markers are large enough to read" {
  expect marker_width(open_plan(waterworks_tower, 390, 844), 0.65) >= 50
}

test "a plan shows the whole street if driving does, and otherwise is about as large as driving" {
  set_time_limit(120s)
  shown = open_plan(each(0..streets.size), 900, 600)
  (tab, street) = (shown.tab, shown.street)
  windows = [(360, 640), (390, 844), (768, 1024), (750, 485), (640, 300), (930, 430), (1030, 900)]
  for (width, height) in windows {
    tab.resize(width, height)
    planning = shown.camera()
    tab.press("p")
    driving = shown.camera()
    tab.press("p")
    if driving.right - driving.left > street.width - 1e-9 {
      expect planning.ruler_edge() < 1e-9 and planning.right > street.width - 1e-9
    } else {
      expect 0.8 < planning.scale / driving.scale <= 1.0
    }
  }
}

// Presses on a point of the street, moves this many pixels to the right, and lets go.
fn swipe(shown: Picture, hand: Hand, point: Vector, pixels: F64) {
  shown.stroke(hand, [point, point + xy(pixels / shown.camera().scale, 0.0)])
  wait(200ms)
}

// The same, where that should scroll the plan.
fn drag(edit shown: Picture, hand: Hand, point: Vector, pixels: F64) {
  swipe(shown, hand, point, pixels)
  shown.middle = shown.camera().middle() - pixels / shown.camera().scale
}

fn picks(shown: Picture) -> List<Text> { shown.tab.texts(css(".choice[aria-pressed=true] b")) }

// Whether there's anything white in this many pixels to the right of a point.
fn has_white_from(shown: Picture, point: Vector, pixels: Int) -> Bool {
  from = shown.pixel_of(point)
  List
    .filled_by(pixels, step => from.x + F64(step))
    .any(x => shown.color_of_pixel(xy(x, from.y)).r > 170)
}

fn shows_scale_and_roof_line(shown: Picture) -> Bool {
  camera = shown.camera()
  [5.0, 10.0, 15.0].all(y => has_white_from(shown, xy(camera.left, y), 38))
    and not has_white_from(shown, xy(camera.left, 7.0), 37)
    and has_white_from(shown, xy(camera.ruler_edge(), shown.street.garage.top), 20)
}

test "on a phone, a drag scrolls the plan to the street's ends and picks nothing, and a tap picks" {
  set_time_limit(120s)
  hand = each(Hand.finger, :mouse)
  var shown = open_plan(waterworks_tower, 390, 844)
  expect not heights_of(shown, car_paint, 4.0).is_empty()
  before = shown.tab.screen()

  // Marker B comes along with the finger.
  drag(edit shown, hand, xy(10.0, -1.35), -100.0)
  expect shown.color_at(xy(8.55, -1.35)) == open_color and shows_scale_and_roof_line(shown)
  for _ in 0..3 {
    drag(edit shown, hand, xy(shown.camera().right - 1.0, 3.0), -300.0)
  }

  expect shown.camera().right.is_near(54.0, 1e-9) and shows_scale_and_roof_line(shown)
  expect shown.color_at(xy(46.2, 3.0)) == garage_wall and shown.color_at(xy(45.7, 3.0)).r < 100
  expect shown.tab.screen() == before and clock(shown.tab) == "0.0 s"

  // The left of the valve's marker is behind the scale.
  swipe(shown, hand, xy(34.8, 6.15), 0.0)
  swipe(shown, hand, xy(43.0, -1.1), 2.0)
  expect picks(shown) == ["Burst F"]
  expect shown.tab.has_text(role(:status), "would be 7.7 m short of the roof.")

  // What was dragged past the end doesn't have to be dragged back.
  drag(edit shown, hand, xy(40.0, 3.0), 60.0)
  expect shown.color_at(xy(46.2, 3.0)) == garage_wall and shown.color_at(xy(45.7, 3.0)).r < 100
  for _ in 0..3 {
    drag(edit shown, hand, xy(shown.camera().left + 3.0, 3.0), 300.0)
  }

  expect marker_width(shown, 0.65) >= 50 and picks(shown) == ["Burst F"]
}

test "on a phone, picking a change by its button brings its marker into view" {
  set_time_limit(120s)
  var shown = open_plan(waterworks_tower, 390, 844, pixel_ratio: 2.0)
  pick(shown, ["Shut valve 1"])
  shown.middle = shown.camera().middle_to_show(36.0)
  expect [34.55, 37.45].all(x => shown.color_at(xy(x, 6.15)).g > 215)

  pick(shown, ["Burst F"])
  shown.middle = shown.camera().middle_to_show(43.0)
  expect [41.55, 44.45].all(x => shown.color_at(xy(x, -1.3)).r > 210)
  expect figure_at(shown, 43.0) == "16.8 m" and look_of(shown, 3) == "faint"
  expect shown.tab.has_text(role(:status), "would clear the roof by 2.3 m.")
}

test "each plan opens at the car, and looking around one leaves the game as it would have been" {
  set_time_limit(120s)
  var endings = List<Text>()
  for looks_around in [false, true] {
    var shown = open_plan(puddle_lane, 390, 844)
    shown.tab.press("p")
    hold(shown.tab, "right", 800ms)
    wait(2s)
    shown.tab.press("p")
    shown.middle = 12.5
    if looks_around {
      drag(edit shown, :finger, xy(12.5, -1.35), -150.0)
      shown.tab.press("p")
      shown.tab.press("p")
      shown.middle = 12.5
    }

    wait(200ms)
    expect not heights_of(shown, car_paint, 12.5).is_empty()
    shown.tab.press("p")
    hold(shown.tab, "right", 800ms)
    wait(2s)
    endings.push(shown.tab.screen())
    shown.tab.close()
  }

  expect endings[0] == endings[1] and endings[0].contains("The car is on jet C.")
}

test "two fingers on a marker pick nothing, and nor does a touch that's interrupted" {
  shown = open_plan(waterworks_tower, 390, 844)
  marker = shown.pixel_of(xy(10.0, -1.35))
  shown.press(:finger, xy(10.0, -1.35))
  if each(false, true) {
    shown.tab.cancel_touch()
  } else {
    shown.tab.finger_down(css("canvas"), marker.x + 15.0, marker.y, finger: 2)
    shown.tab.finger_up(finger: 2)
    shown.tab.finger_up()
  }

  expect picks(shown).is_empty()
  swipe(shown, :finger, xy(10.0, -1.35), 0.0)
  expect picks(shown) == ["Block B"]
}

// Whether there's a white sign at the foot of the plan's left edge, and of its right.
fn signs(shown: Picture) -> (Bool, Bool) {
  camera = shown.camera()
  (inset, y) = (12.0 / camera.scale, camera.bottom + 15.0 / camera.scale)
  white = TestColor { r: 255, g: 255, b: 255, a: 255 }
  (left, right) = (xy(camera.ruler_edge() + inset, y), xy(camera.right - inset, y))
  (shown.color_at(left) == white, shown.color_at(right) == white)
}

test "each edge of a plan shows whether there's more street that way" {
  set_time_limit(120s)
  var shown = open_plan(puddle_lane, 390, 844)
  expect signs(shown) == (false, true)
  drag(edit shown, :finger, xy(17.0, 3.0), -100.0)
  expect signs(shown) == (true, true)
  drag(edit shown, :finger, xy(22.0, 3.0), -300.0)
  expect signs(shown) == (true, false)
  shown.tab.resize(900, 600)
  wait(200ms)
  expect signs(shown) == (false, false)
}
