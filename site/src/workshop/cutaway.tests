import json
import test_tabs { BrowserTab, TestColor, css, wait }
import ../helpers {
  enter, fault_texts, first_markers, marker_texts, open_part, open_second_workshop, open_workshop,
  pick, pick_pipe, set_supply, value_in,
}
import ../reader { capitals, read_line }
import ../rules/edits { after }
import ../rules/shelf { Kept, Shelf }
import ../rules/streets { streets }

with test_tabs

const garage_wall = TestColor { r: 233, g: 226, b: 212, a: 255 }
const duck_yellow = TestColor { r: 255, g: 210, b: 63, a: 255 }

// A copy of Puddle Lane in the workshop, and where that should now be scrolled to.
data Scene { tab: BrowserTab, middle: F64 = 0.0 }

fn open_scene(width: Int, height: Int) -> Scene {
  tab = open_workshop()
  tab.resize(width, height)
  wait(200ms)
  Scene { tab }
}

fn Scene.camera(self) -> Camera {
  box = @tab.bounding_box(css("canvas"))
  Camera.for_workshop(streets[0], xy(box.width, box.height), @middle)
}

fn Scene.color_at(self, x: F64, y: F64) -> TestColor {
  wait(200ms)
  pixel = @camera().to_pixels(xy(x, y))
  @tab.color_at(css("canvas"), pixel.x, pixel.y)
}

// Puts a finger on the first point and slides it to each of the others, and leaves it down.
fn Scene.slide(self, points: [Vector]) {
  for at, pixel in points.map(point => @camera().to_pixels(point)) {
    if at == 0 {
      @tab.finger_down(css("canvas"), pixel.x, pixel.y)
    } else {
      @tab.finger_move(css("canvas"), pixel.x, pixel.y)
    }
  }
}

// The same with the mouse.
fn Scene.pull(self, points: [Vector]) {
  for at, pixel in points.map(point => @camera().to_pixels(point)) {
    @tab.point_at(css("canvas"), pixel.x, pixel.y)
    if at == 0 { @tab.pointer_down() }
  }
}

test "on a phone, a finger drags the duck 3 m, and one Undo puts it back" {
  scene = open_scene(390, 844)
  scene.slide([xy(18.0, 6.9), xy(16.5, 7.5), xy(15.0, 6.9)])
  scene.tab.finger_up()
  expect value_in(scene.tab, "Place") == "15" and value_in(scene.tab, "Height") == "6.9"
  expect scene.color_at(14.75, 6.75) == duck_yellow and scene.color_at(17.75, 6.75) != duck_yellow
  scene.tab.click("Undo")
  expect value_in(scene.tab, "Place") == "18" and scene.tab.is_disabled("Undo")
  expect scene.color_at(17.75, 6.75) == duck_yellow
}

test "a drag on the sky, or the wheel, scrolls to the garage and edits nothing" {
  var scene = open_scene(390, 844)
  before = scene.tab.screen()
  if each(true, false) {
    scene.slide([xy(19.0, 13.0), xy(1.0, 13.0)])
    scene.tab.finger_up()
  } else {
    scene.tab.scroll_by(css("canvas"), 0.0, 400.0)
  }

  scene.middle = 36.0
  expect scene.color_at(26.7, 3.0) == garage_wall and scene.color_at(26.2, 3.0) != garage_wall
  expect scene.tab.screen() == before
}

test "the markers and faults follow a pipe's end while it's dragged, and that's one edit" {
  scene = open_scene(1280, 800)
  tab = scene.tab
  scene.pull([xy(12.5, -3.2), xy(10.4, -3.2)])
  expect fault_texts(tab) == ["A and B are under 3.5 m apart."]
  pixel = scene.camera().to_pixels(xy(3.0, -4.0))
  tab.point_at(css("canvas"), pixel.x, pixel.y)
  expect marker_texts(tab)[..2] == ["A open, 5.1 m", "B open, 4.4 m"] and tab.is_disabled("Undo")
  tab.pointer_up()
  expect value_in(tab, "Place") == "3" and value_in(tab, "Depth") == "4"
  tab.press("ctrl+z")
  expect marker_texts(tab) == first_markers and tab.is_disabled("Undo")
}

test "the supply and an obstacle are dragged, and the obstacle's corner sizes it" {
  scene = open_scene(1280, 800)
  tab = scene.tab
  open_part(tab, "Obstacles")
  tab.click("Add a hedge")
  enter(tab, "Left side", "1")
  for (from, to, field, value) in [
    (xy(32.5, -3.2), xy(29.0, -1.0), "Place", "29"),
    (xy(2.0, 0.8), xy(2.5, 0.8), "Left side", "1.5"),
    (xy(3.5, 1.6), xy(4.5, 3.0), "Width", "3"),
  ] {
    scene.pull([from, to])
    tab.pointer_up()
    expect value_in(tab, field) == value
  }

  expect value_in(tab, "Height") == "3"
}

test "a tap, or a drag that's interrupted, pinched or taken back to its start, edits nothing" {
  scene = open_scene(390, 844)
  tab = scene.tab
  ending = each("tap", "interrupted", "pinched", "back")
  marker = xy(12.5, -1.35)
  scene.slide(match ending {
    "tap" => [marker][..]
    "back" => [marker, xy(15.0, -1.35), marker]
    else => [marker, xy(15.0, -1.35)]
  })

  if ending == "pinched" {
    tab.finger_down(css("canvas"), 30.0, 30.0, finger: 2)
    tab.finger_up(finger: 2)
  }

  if ending == "interrupted" { tab.cancel_touch() } else { tab.finger_up() }
  expect value_in(tab, "Place") == "12.5" and tab.is_disabled("Undo")
}

test "what's typed for one pipe stays with it when a finger picks another" {
  scene = open_scene(390, 844)
  scene.slide([xy(7.0, -3.2)])
  scene.tab.finger_up()
  scene.tab.type(test_tabs.role(:field, "Loss"), "1.7")
  scene.slide([xy(12.5, -3.2)])
  scene.tab.finger_up()
  expect value_in(scene.tab, "Loss") == "0.5" and marker_texts(scene.tab)[0] == "A open, 3.4 m"
}

test "the canvas shows a jet and a marker as each edit leaves them" {
  set_time_limit(120s)
  scene = open_scene(1800, 1100)
  tab = scene.tab
  pick(tab, "Time of day", "night")
  expect scene.color_at(12.5, 4.8).b > 220 and scene.color_at(12.5, 5.4).b < 220
  set_supply(tab, "9.9")
  expect scene.color_at(12.5, 3.8).b > 220 and scene.color_at(12.5, 4.4).b < 220
  tab.click("Undo")

  pick_pipe(tab, "A")
  pick(tab, "End", "blocked hole")
  expect scene.color_at(7.0, 2.0).b < 220
  expect read_line(tab, scene.camera(), xy(7.0, -1.08), xy(3.0, 0.56), capitals) == "A BLOCKED"
}

// Moves the mouse to each point, without pressing it, and then lets go.
fn Scene.let_go_at(self, points: [Vector]) {
  for pixel in points.map(point => @camera().to_pixels(point)) {
    @tab.point_at(css("canvas"), pixel.x, pixel.y)
  }

  @tab.pointer_up()
}

fn Scene.is_showing(self) -> Bool {
  not @tab.screen().contains("Something went wrong.")
    and @tab.is_visible("Test drive")
    and @color_at(17.75, 6.75) == duck_yellow
}

test "a new hedge or pipe that's taken away while the mouse is down on it is let go" {
  set_time_limit(120s)
  scene = open_scene(900, 600)
  tab = scene.tab
  ending = each("undo hedge", "undo pipe", "remove hedge elsewhere")
  open_part(tab, if ending == "undo pipe" { "Pipes" } else { "Obstacles" })
  tab.click(if ending == "undo pipe" { "Add a pipe from here" } else { "Add a hedge" })
  held = if ending == "undo pipe" { xy(3.5, -1.35) } else { xy(4.0, 0.6) }
  expect value_in(tab, if ending == "undo pipe" { "Place" } else { "Left side" })
    == if ending == "undo pipe" { "3.5" } else { "3" }

  scene.pull([held])
  if ending == "remove hedge elsewhere" {
    other = open_second_workshop()
    open_part(other, "Obstacles")
    other.click("Remove")
  } else {
    tab.press("ctrl+z")
  }

  scene.let_go_at([held + xy(20.0 / scene.camera().scale, 0.0)])
  expect scene.is_showing() and tab.is_disabled("Undo") and marker_texts(tab) == first_markers
  open_part(tab, "Obstacles")
  expect tab.is_visible("There are no obstacles yet.")
}

test "Undo lets go of the duck, though it takes back something else" {
  scene = open_scene(900, 600)
  tab = scene.tab
  set_supply(tab, "12")
  scene.pull([xy(18.0, 6.9)])
  tab.press("ctrl+z")
  scene.let_go_at([xy(15.0, 6.9)])
  open_part(tab, "Supply")
  expect value_in(tab, "Supply") == "10.9"
  open_part(tab, "Duck")
  expect value_in(tab, "Place") == "18"
}

test "a drag that follows a typed value at once moves what it's on, and both count" {
  scene = open_scene(900, 600)
  tab = scene.tab
  tab.type(test_tabs.role(:field, "Par"), "20")
  if each(true, false) {
    scene.pull([xy(18.0, 6.9), xy(15.0, 6.9)])
    tab.pointer_up()
  } else {
    scene.slide([xy(18.0, 6.9), xy(15.0, 6.9)])
    tab.finger_up()
  }

  expect value_in(tab, "Place") == "15"
  open_part(tab, "Street")
  expect value_in(tab, "Par") == "20"
}

fn Scene.saved(self) -> Shelf {
  json.try_decode<Shelf>(@tab.stored(:local, "streets") else "") else panic("nothing is saved")
}

fn Scene.save_elsewhere(self, shelf: Shelf) { @tab.store(:local, "streets", json.encode(shelf)) }

type Interruption = undo | edit_here | edit_elsewhere | edit_and_undo_elsewhere | other_street

fn Scene.interrupt(self, interruption: Interruption) {
  was = @saved()
  var changed = copy was
  changed.put(Kept { id: 1, layout: after(was.streets[0].layout, [:remove_obstacle(0)]) })
  match interruption {
    :undo => @tab.press("ctrl+z")
    :edit_here => {
      @tab.press_in(test_tabs.role(:tab, "Obstacles"), "enter")
      @tab.press_in("Remove", "enter")
    }
    :edit_elsewhere => @save_elsewhere(changed)
    :edit_and_undo_elsewhere => for shelf in [changed, was] { @save_elsewhere(shelf) }
    :other_street => {
      var longer = copy was
      _ = longer.add(was.streets[0].layout)
      @save_elsewhere(longer)
    }
  }
}

test "whatever is held, moved or not, the rest of a drag counts just if the street hasn't changed" {
  set_time_limit(240s)
  scene = open_scene(900, 600)
  (tab, bare) = (scene.tab, scene.saved())
  interruption = Interruption.all[each(0..Interruption.all.size)]
  street = after(bare.streets[0].layout, [:add_obstacle(:hedge, 400)]).street()
  grips: List<Grip> = [:end(2), :marker(2), :body(0), :corner(0), :duck]
  for turn, grip in grips + grips {
    scene.save_elsewhere(bare)
    open_part(tab, "Obstacles")
    tab.click("Add a hedge")
    held = area_of(street, grip).center() - xy(0.0, 0.2)
    scene.pull(if turn < grips.size { [held][..] } else { [held, held + xy(1.0, 0.0)] })
    scene.interrupt(interruption)
    interrupted = scene.saved()
    scene.let_go_at([held + xy(2.0, 0.0)])
    expect (scene.saved() == interrupted) == (interruption != :other_street)
    expect tab.is_visible("Test drive")
  }
}
