// These read the plan off the canvas.
import test_tabs { BrowserTab, TestColor, css, role, wait }
import ./draw/camera { Camera }
import ./helpers { choose, go_to, marker_texts, open_game }
import ./reader { measures, read_line }
import ./rules/game { Game, jets_of }
import ./rules/plan
import ./rules/street { Street }
import ./rules/streets { streets }
import ./rules/vector { Vector, xy }

with test_tabs

const puddle_lane = 0
const market_day = 2
const waterworks_tower = 7

const open_color = TestColor { r: 127, g: 224, b: 255, a: 255 }

// A tab whose plan is open.
data Plan { tab: BrowserTab, street: Street }

fn open_plan(number: Int, width: Int, height: Int, pixel_ratio: F64 = 1.0) -> Plan {
  (tab, street) = (open_game(), streets[number])
  go_to(tab, "{number + 1}. {street.name}")
  tab.press("p")
  tab.resize(width, height, pixel_ratio: pixel_ratio)
  wait(200ms)
  Plan { tab, street }
}

fn Plan.pick(self, changes: [Str]) {
  for change in changes { choose(@tab, change) }
  wait(200ms)
}

fn Plan.camera(self) -> Camera {
  box = @tab.bounding_box(css("canvas"))
  Camera(@street, xy(box.width, box.height), none)
}

fn Plan.color_at(self, point: Vector) -> TestColor {
  pixel = @camera().to_pixels(point)
  @tab.color_at(css("canvas"), pixel.x, pixel.y)
}

// How a jet looks, a little above its hole. The paper behind it is dark blue.
fn Plan.look_of(self, pipe: Int) -> Text {
  green = @color_at(@street.mouth(pipe) + xy(0.0, 0.6)).g
  if green > 170 { "bright" } else if green < 130 { "faint" } else { "in between" }
}

test "the jets that a valve would stop are faint while it's picked, and their markers stay" {
  set_time_limit(120s)
  shown = open_plan(waterworks_tower, 1280, 800)
  shown.pick(["Shut valve 1", "Burst F"])
  for pipe in 3..=7 { expect shown.look_of(pipe) == "faint" }
  expect marker_texts(shown.tab)[4] == "E open, 7.0 m"
  expect shown.color_at(xy(28.6, -1.3)) == open_color

  shown.pick(["Shut valve 1"])
  for pipe in 3..=7 { expect shown.look_of(pipe) == "bright" }
}

test "as each change is picked in turn, a jet is faint just if the plan would stop it" {
  set_time_limit(120s)
  shown = open_plan(each(0..streets.size), 1100, 720)
  (street, network) = (shown.street, shown.street.network())
  var changes = Set<Int>()
  for _, pipe in reverse street.landmarks() {
    shown.pick(["{plan.verb_for(network.fittings[pipe])} {street.label(pipe)}"])
    changes.add(pipe)
    kept = jets_of(street, plan.sketch(network, changes))
    for jet in jets_of(street, network) {
      is_kept = kept.any(other => other.pipe == jet.pipe)
      expect shown.look_of(jet.pipe) == if is_kept { "bright" } else { "faint" }
    }
  }
}

// The heights at which a color is seen, straight up from the road at `x`.
fn Plan.heights_of(self, color: TestColor, x: F64) -> List<F64> {
  camera = @camera()
  List.filled_by((camera.top * 20.0).to_int_clamped(), step => F64(step) / 20.0).filter(y => {
    pixel = camera.to_pixels(xy(x, y))
    @tab.color_at(css("canvas"), pixel.x, pixel.y) == color
  })
}

// What's written on the yellow label that's in line with the jet at `x`.
fn Plan.figure_at(self, x: F64) -> Text {
  heights = @heights_of(TestColor { r: 255, g: 210, b: 63, a: 255 }, x + 1.16)
  middle = heights.get(heights.size / 2) else return "no label"
  read_line(@tab, @camera(), xy(x, middle), xy(2.3, 0.6), measures)
}

test "the banner is clear of a high jet's figure" {
  set_time_limit(120s)
  shown = open_plan(market_day, 1366, 650, pixel_ratio: 2.0)
  shown.pick(["Block A", "Block B", "Block C", "Block E"])
  camera = shown.camera()
  expect camera.left <= 0.0 and camera.right >= 48.0

  banner = shown.tab.bounding_box(role(:status))
  figure_top = shown.tab.bounding_box(css("canvas")).y + camera.to_pixels(xy(26.0, 15.5)).y
  expect banner.y + banner.height <= figure_top
  expect shown.figure_at(26.0) == "14.3 m"
}

test "the duck, the whole car and all four figures can be seen on Puddle Lane" {
  set_time_limit(180s)
  shown = open_plan(puddle_lane, 1280, 800)
  expect [7.0, 12.5, 18.0, 23.5].map(x => shown.figure_at(x))
    == ["4.4 m", "5.1 m", "6.1 m", "7.3 m"]

  beak = TestColor { r: 255, g: 122, b: 51, a: 255 }
  expect not shown.heights_of(beak, 17.4).is_empty()

  sunroof = TestColor { r: 253, g: 243, b: 224, a: 255 }
  face = TestColor { r: 242, g: 183, b: 140, a: 255 }
  door = TestColor { r: 238, g: 59, b: 59, a: 255 }
  for color in [sunroof, face, door] { expect not shown.heights_of(color, 6.8).is_empty() }
}

// How many pixels wide the first open hole's marker is, along this height.
fn Plan.marker_width(self, y: F64) -> Int {
  row = @camera().to_pixels(xy(0.0, y)).y
  columns = List
    .filled_by(150, x => x)
    .filter(x => { @tab.color_at(css("canvas"), F64(x), row) == open_color })

  (columns.last() else 0) - (columns.first() else 0)
}

test "on an upright phone, a plan's markers are large enough to read" {
  expect open_plan(waterworks_tower, 390, 844).marker_width(0.65) >= 50
}

test "a plan shows the whole street if driving does, and otherwise is about as large as driving" {
  set_time_limit(120s)
  shown = open_plan(each(0..streets.size), 900, 600)
  (tab, street) = (shown.tab, shown.street)
  windows = [(360, 640), (390, 844), (768, 1024), (750, 485), (640, 300), (930, 430), (1030, 900)]
  for (width, height) in windows {
    tab.resize(width, height)
    planning = shown.camera()
    tab.press("p")
    box = tab.bounding_box(css("canvas"))
    driving = Camera(street, xy(box.width, box.height), Game(street).car.position)
    tab.press("p")
    if driving.right - driving.left > street.width - 1e-9 {
      expect planning.left <= 0.0 and planning.right > street.width - 1e-9
    } else {
      expect 0.8 < planning.scale / driving.scale <= 1.0
    }
  }
}
