// These read the plan off the canvas.
import test_tabs { BrowserTab, TestColor, css, role, wait }
import ./draw/camera { Camera }
import ./helpers { choose, go_to, marker_texts, open_game }
import ./rules/game { jets_of }
import ./rules/plan
import ./rules/street { Street }
import ./rules/streets { streets }
import ./rules/vector { Vector, xy }

with test_tabs

const market_day = 2
const waterworks_tower = 7

// A tab whose plan is open.
data Plan { tab: BrowserTab, street: Street }

fn open_plan(number: Int, width: Int, height: Int) -> Plan {
  (tab, street) = (open_game(), streets[number])
  go_to(tab, "{number + 1}. {street.name}")
  tab.press("p")
  tab.resize(width, height)
  wait(200ms)
  Plan { tab, street }
}

fn Plan.pick(self, changes: [Str]) {
  for change in changes { choose(@tab, change) }
  wait(200ms)
}

fn Plan.camera(self) -> Camera {
  box = @tab.bounding_box(css("canvas"))
  Camera(@street, xy(box.width, box.height), none)
}

fn Plan.color_at(self, point: Vector) -> TestColor {
  pixel = @camera().to_pixels(point)
  @tab.color_at(css("canvas"), pixel.x, pixel.y)
}

// How a jet looks, a little above its hole. The paper behind it is dark blue.
fn Plan.look_of(self, pipe: Int) -> Text {
  green = @color_at(@street.mouth(pipe) + xy(0.0, 0.6)).g
  if green > 170 { "bright" } else if green < 130 { "faint" } else { "in between" }
}

test "the jets that a valve would stop are faint while it's picked, and their markers stay" {
  set_time_limit(120s)
  shown = open_plan(waterworks_tower, 1280, 800)
  shown.pick(["Shut valve 1", "Burst F"])
  for pipe in 3..=7 { expect shown.look_of(pipe) == "faint" }
  expect marker_texts(shown.tab)[4] == "E open, 7.0 m"
  expect shown.color_at(xy(28.6, -1.3)) == TestColor { r: 127, g: 224, b: 255, a: 255 }

  shown.pick(["Shut valve 1"])
  for pipe in 3..=7 { expect shown.look_of(pipe) == "bright" }
}

test "as each change is picked in turn, a jet is faint just if the plan would stop it" {
  set_time_limit(120s)
  shown = open_plan(each(0..streets.size), 1100, 720)
  (street, network) = (shown.street, shown.street.network())
  var changes = Set<Int>()
  for _, pipe in reverse street.landmarks() {
    shown.pick(["{plan.verb_for(network.fittings[pipe])} {street.label(pipe)}"])
    changes.add(pipe)
    kept = jets_of(street, plan.sketch(network, changes))
    for jet in jets_of(street, network) {
      is_kept = kept.any(other => other.pipe == jet.pipe)
      expect shown.look_of(jet.pipe) == if is_kept { "bright" } else { "faint" }
    }
  }
}

test "the banner is clear of a high jet's figure" {
  shown = open_plan(market_day, 1366, 650)
  shown.pick(["Block A", "Block B", "Block C", "Block E"])
  camera = shown.camera()
  expect camera.left <= 0.0 and camera.right >= 48.0

  banner = shown.tab.bounding_box(role(:status))
  figure_top = shown.tab.bounding_box(css("canvas")).y + camera.to_pixels(xy(26.0, 15.5)).y
  expect banner.y + banner.height <= figure_top
}
