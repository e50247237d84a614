// These read the plan off the canvas.
import test_tabs { BrowserTab, TestColor, css, role, wait }
import ./draw/camera { Camera }
import ./helpers { choose, clock, go_to, hold, marker_texts, open_game }
import ./reader { measures, read_line }
import ./rules/game { Game, jets_of }
import ./rules/plan
import ./rules/street { Street }
import ./rules/streets { streets }
import ./rules/vector { Vector, xy }

with test_tabs

const puddle_lane = 0
const market_day = 2
const waterworks_tower = 7

const open_color = TestColor { r: 127, g: 224, b: 255, a: 255 }
const car_paint = TestColor { r: 238, g: 59, b: 59, a: 255 }
const garage_wall = TestColor { r: 233, g: 226, b: 212, a: 255 }

// A tab whose plan is open, and where that should now be scrolled to.
data Plan { tab: BrowserTab, street: Street, middle: F64 }

fn open_plan(number: Int, width: Int, height: Int, pixel_ratio: F64 = 1.0) -> Plan {
  (tab, street) = (open_game(), streets[number])
  go_to(tab, "{number + 1}. {street.name}")
  tab.press("p")
  tab.resize(width, height, pixel_ratio: pixel_ratio)
  wait(200ms)
  Plan { tab, street, middle: Game(street).car.position.x }
}

fn Plan.pick(self, changes: [Str]) {
  for change in changes { choose(@tab, change) }
  wait(200ms)
}

fn Plan.camera(self) -> Camera {
  box = @tab.bounding_box(css("canvas"))
  Camera.for_plan(@street, xy(box.width, box.height), Game(@street).car.position, @middle)
}

fn Plan.color_at(self, point: Vector) -> TestColor {
  pixel = @camera().to_pixels(point)
  @tab.color_at(css("canvas"), pixel.x, pixel.y)
}

// How a jet looks, a little above its hole. The paper behind it is dark blue.
fn Plan.look_of(self, pipe: Int) -> Text {
  green = @color_at(@street.mouth(pipe) + xy(0.0, 0.6)).g
  if green > 170 { "bright" } else if green < 130 { "faint" } else { "in between" }
}

test "the jets that a valve would stop are faint while it's picked, and their markers stay" {
  set_time_limit(120s)
  shown = open_plan(waterworks_tower, 1280, 800)
  shown.pick(["Shut valve 1", "Burst F"])
  for pipe in 3..=7 { expect shown.look_of(pipe) == "faint" }
  expect marker_texts(shown.tab)[4] == "E open, 7.0 m"
  expect shown.color_at(xy(28.6, -1.3)) == open_color

  shown.pick(["Shut valve 1"])
  for pipe in 3..=7 { expect shown.look_of(pipe) == "bright" }
}

test "as each change is picked in turn, a jet is faint just if the plan would stop it" {
  set_time_limit(120s)
  shown = open_plan(each(0..streets.size), 1100, 720)
  (street, network) = (shown.street, shown.street.network())
  var changes = Set<Int>()
  for _, pipe in reverse street.landmarks() {
    shown.pick(["{plan.verb_for(network.fittings[pipe])} {street.label(pipe)}"])
    changes.add(pipe)
    kept = jets_of(street, plan.sketch(network, changes))
    for jet in jets_of(street, network) {
      is_kept = kept.any(other => other.pipe == jet.pipe)
      expect shown.look_of(jet.pipe) == if is_kept { "bright" } else { "faint" }
    }
  }
}

// The heights at which a color is seen, straight up from the road at `x`.
fn Plan.heights_of(self, color: TestColor, x: F64) -> List<F64> {
  camera = @camera()
  foot = camera.to_pixels(xy(x, 0.0))
  List
    .filled_by(foot.y.to_int_clamped(), row => xy(foot.x, F64(row) + 0.5))
    .filter(pixel => @tab.color_at(css("canvas"), pixel.x, pixel.y) == color)
    .map(pixel => camera.to_street(pixel).y)
}

// What's written on the yellow label that's in line with the jet at `x`.
fn Plan.figure_at(self, x: F64) -> Text {
  heights = @heights_of(TestColor { r: 255, g: 210, b: 63, a: 255 }, x + 1.16)
  middle = heights.get(heights.size / 2) else return "no label"
  read_line(@tab, @camera(), xy(x, middle), xy(2.3, 0.6), measures)
}

test "the banner is clear of a high jet's figure" {
  set_time_limit(120s)
  shown = open_plan(market_day, 1366, 650, pixel_ratio: 2.0)
  shown.pick(["Block A", "Block B", "Block C", "Block E"])
  camera = shown.camera()
  expect camera.ruler_edge() == 0.0 and camera.right >= 48.0

  banner = shown.tab.bounding_box(role(:status))
  figure_top = shown.tab.bounding_box(css("canvas")).y + camera.to_pixels(xy(26.0, 15.5)).y
  expect banner.y + banner.height <= figure_top
  expect shown.figure_at(26.0) == "14.3 m"
}

test "the duck, the whole car and all four figures can be seen on Puddle Lane" {
  set_time_limit(180s)
  shown = open_plan(puddle_lane, 1280, 800)
  expect [7.0, 12.5, 18.0, 23.5].map(x => shown.figure_at(x))
    == ["4.4 m", "5.1 m", "6.1 m", "7.3 m"]

  beak = TestColor { r: 255, g: 122, b: 51, a: 255 }
  expect not shown.heights_of(beak, 17.4).is_empty()

  sunroof = TestColor { r: 253, g: 243, b: 224, a: 255 }
  face = TestColor { r: 242, g: 183, b: 140, a: 255 }
  for color in [sunroof, face, car_paint] { expect not shown.heights_of(color, 6.8).is_empty() }
}

// How many pixels wide the first open hole's marker is, along this height.
fn Plan.marker_width(self, y: F64) -> Int {
  row = @camera().to_pixels(xy(0.0, y)).y
  columns = List
    .filled_by(150, x => x)
    .filter(x => { @tab.color_at(css("canvas"), F64(x), row) == open_color })

  (columns.last() else 0) - (columns.first() else 0)
}

test "on an upright phone, a plan's markers are large enough to read" {
  expect open_plan(waterworks_tower, 390, 844).marker_width(0.65) >= 50
}

test "a plan shows the whole street if driving does, and otherwise is about as large as driving" {
  set_time_limit(120s)
  shown = open_plan(each(0..streets.size), 900, 600)
  (tab, street) = (shown.tab, shown.street)
  windows = [(360, 640), (390, 844), (768, 1024), (750, 485), (640, 300), (930, 430), (1030, 900)]
  for (width, height) in windows {
    tab.resize(width, height)
    planning = shown.camera()
    tab.press("p")
    box = tab.bounding_box(css("canvas"))
    driving = Camera(street, xy(box.width, box.height), Game(street).car.position)
    tab.press("p")
    if driving.right - driving.left > street.width - 1e-9 {
      expect planning.ruler_edge() < 1e-9 and planning.right > street.width - 1e-9
    } else {
      expect 0.8 < planning.scale / driving.scale <= 1.0
    }
  }
}

type Hand = finger | mouse

// Presses on a point of the street, moves this many pixels to the right, and lets go.
fn Plan.stroke(self, hand: Hand, point: Vector, pixels: F64) {
  from = @camera().to_pixels(point)
  if hand == :finger {
    @tab.finger_down(css("canvas"), from.x, from.y)
    @tab.finger_move(css("canvas"), from.x + pixels, from.y)
    @tab.finger_up()
  } else {
    @tab.point_at(css("canvas"), from.x, from.y)
    @tab.pointer_down()
    @tab.point_at(css("canvas"), from.x + pixels, from.y)
    @tab.pointer_up()
  }

  wait(200ms)
}

fn Plan.drag(edit self, hand: Hand, point: Vector, pixels: F64) {
  @stroke(hand, point, pixels)
  @middle = @camera().middle() - pixels / @camera().scale
}

fn Plan.picks(self) -> List<Text> { @tab.texts(css(".choice[aria-pressed=true] b")) }

// Whether there's anything white in this many pixels to the right of a point.
fn Plan.has_white_from(self, point: Vector, pixels: Int) -> Bool {
  from = @camera().to_pixels(point)
  List
    .filled_by(pixels, step => from.x + F64(step))
    .any(x => { @tab.color_at(css("canvas"), x, from.y).r > 170 })
}

fn Plan.shows_scale_and_roof_line(self) -> Bool {
  camera = @camera()
  [5.0, 10.0, 15.0].all(y => @has_white_from(xy(camera.left, y), 38))
    and not @has_white_from(xy(camera.left, 7.0), 37)
    and @has_white_from(xy(camera.ruler_edge(), @street.garage.top), 20)
}

test "on a phone, a drag scrolls the plan to the street's ends and picks nothing, and a tap picks" {
  set_time_limit(120s)
  hand = each(Hand.finger, :mouse)
  var shown = open_plan(waterworks_tower, 390, 844)
  expect not shown.heights_of(car_paint, 4.0).is_empty()
  before = shown.tab.screen()

  // Marker B comes along with the finger.
  shown.drag(hand, xy(10.0, -1.35), -100.0)
  expect shown.color_at(xy(8.55, -1.35)) == open_color and shown.shows_scale_and_roof_line()
  for _ in 0..3 {
    shown.drag(hand, xy(shown.camera().right - 1.0, 3.0), -300.0)
  }

  expect shown.camera().right.is_near(54.0, 1e-9) and shown.shows_scale_and_roof_line()
  expect shown.color_at(xy(46.2, 3.0)) == garage_wall and shown.color_at(xy(45.7, 3.0)).r < 100
  expect shown.tab.screen() == before and clock(shown.tab) == "0.0 s"

  // The left of the valve's marker is behind the scale.
  shown.stroke(hand, xy(34.8, 6.15), 0.0)
  shown.stroke(hand, xy(43.0, -1.1), 2.0)
  expect shown.picks() == ["Burst F"]
  expect shown.tab.has_text(role(:status), "would be 7.7 m short of the roof.")

  // What was dragged past the end doesn't have to be dragged back.
  shown.drag(hand, xy(40.0, 3.0), 60.0)
  expect shown.color_at(xy(46.2, 3.0)) == garage_wall and shown.color_at(xy(45.7, 3.0)).r < 100
  for _ in 0..3 { shown.drag(hand, xy(shown.camera().left + 3.0, 3.0), 300.0) }
  expect shown.marker_width(0.65) >= 50 and shown.picks() == ["Burst F"]
}

test "on a phone, picking a change by its button brings its marker into view" {
  set_time_limit(120s)
  var shown = open_plan(waterworks_tower, 390, 844, pixel_ratio: 2.0)
  shown.pick(["Shut valve 1"])
  shown.middle = shown.camera().middle_to_show(36.0)
  expect [34.55, 37.45].all(x => shown.color_at(xy(x, 6.15)).g > 215)

  shown.pick(["Burst F"])
  shown.middle = shown.camera().middle_to_show(43.0)
  expect [41.55, 44.45].all(x => shown.color_at(xy(x, -1.3)).r > 210)
  expect shown.figure_at(43.0) == "16.8 m" and shown.look_of(3) == "faint"
  expect shown.tab.has_text(role(:status), "would clear the roof by 2.3 m.")
}

test "each plan opens at the car, and looking around one leaves the game as it would have been" {
  set_time_limit(120s)
  var endings = List<Text>()
  for looks_around in [false, true] {
    var shown = open_plan(puddle_lane, 390, 844)
    shown.tab.press("p")
    hold(shown.tab, "right", 800ms)
    wait(2s)
    shown.tab.press("p")
    shown.middle = 12.5
    if looks_around {
      shown.drag(:finger, xy(12.5, -1.35), -150.0)
      shown.tab.press("p")
      shown.tab.press("p")
      shown.middle = 12.5
    }

    wait(200ms)
    expect not shown.heights_of(car_paint, 12.5).is_empty()
    shown.tab.press("p")
    hold(shown.tab, "right", 800ms)
    wait(2s)
    endings.push(shown.tab.screen())
    shown.tab.close()
  }

  expect endings[0] == endings[1] and endings[0].contains("The car is on jet C.")
}

test "two fingers on a marker pick nothing, and nor does a touch that's interrupted" {
  shown = open_plan(waterworks_tower, 390, 844)
  marker = shown.camera().to_pixels(xy(10.0, -1.35))
  shown.tab.finger_down(css("canvas"), marker.x, marker.y)
  if each(false, true) {
    shown.tab.cancel_touch()
  } else {
    shown.tab.finger_down(css("canvas"), marker.x + 15.0, marker.y, finger: 2)
    shown.tab.finger_up(finger: 2)
    shown.tab.finger_up()
  }

  expect shown.picks().is_empty()
  shown.stroke(:finger, xy(10.0, -1.35), 0.0)
  expect shown.picks() == ["Block B"]
}

// Whether there's a white sign at the foot of the plan's left edge, and of its right.
fn Plan.signs(self) -> (Bool, Bool) {
  camera = @camera()
  (inset, y) = (12.0 / camera.scale, camera.bottom + 15.0 / camera.scale)
  white = TestColor { r: 255, g: 255, b: 255, a: 255 }
  (left, right) = (xy(camera.ruler_edge() + inset, y), xy(camera.right - inset, y))
  (@color_at(left) == white, @color_at(right) == white)
}

test "each edge of a plan shows whether there's more street that way" {
  set_time_limit(120s)
  var shown = open_plan(puddle_lane, 390, 844)
  expect shown.signs() == (false, true)
  shown.drag(:finger, xy(17.0, 3.0), -100.0)
  expect shown.signs() == (true, true)
  shown.drag(:finger, xy(22.0, 3.0), -300.0)
  expect shown.signs() == (true, false)
  shown.tab.resize(900, 600)
  wait(200ms)
  expect shown.signs() == (false, false)
}
