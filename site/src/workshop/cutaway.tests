import test_tabs { BrowserTab, css, role, wait }
import ../helpers {
  enter, fault_texts, first_markers, marker_texts, open_part, open_second_workshop, open_workshop,
  pick, pick_pipe, set_supply, store_shelf, stored_shelf, title, value_in,
}
import ../picture { Hand, Picture, garage_wall, yellow }
import ../reader { capitals, read_line }
import ../rules/edits { after }
import ../rules/shelf { Kept }
import ../rules/streets { streets }

with test_tabs

const duck = xy(18.0, 6.9)
const left_of_duck = xy(15.0, 6.9)

// A copy of Puddle Lane in the workshop.
fn open_cutaway(width: Int, height: Int) -> Picture {
  tab = open_workshop()
  tab.resize(width, height)
  wait(200ms)
  Picture { tab, street: streets[0], middle: 0.0 }
}

test "on a phone, a finger drags the duck 3 m, and one Undo puts it back" {
  shown = open_cutaway(390, 844)
  shown.stroke(:finger, [duck, xy(16.5, 7.5), left_of_duck])
  expect value_in(shown.tab, "Place") == "15" and value_in(shown.tab, "Height") == "6.9"
  wait(200ms)
  expect shown.color_at(xy(14.75, 6.75)) == yellow and shown.color_at(xy(17.75, 6.75)) != yellow
  shown.tab.click("Undo")
  expect value_in(shown.tab, "Place") == "18" and shown.tab.is_disabled("Undo")
  wait(200ms)
  expect shown.color_at(xy(17.75, 6.75)) == yellow
}

test "a drag on the sky, or the wheel, scrolls to the garage and edits nothing" {
  var shown = open_cutaway(390, 844)
  before = shown.tab.screen()
  if each(true, false) {
    shown.stroke(:finger, [xy(19.0, 13.0), xy(1.0, 13.0)])
  } else {
    shown.tab.scroll_by(css("canvas"), 0.0, 400.0)
  }

  shown.middle = 36.0
  wait(200ms)
  expect shown.color_at(xy(26.7, 3.0)) == garage_wall
    and shown.color_at(xy(26.2, 3.0)) != garage_wall
  expect shown.tab.screen() == before
}

test "the markers and faults follow a pipe's end while it's dragged, and that's one edit" {
  shown = open_cutaway(1280, 800)
  tab = shown.tab
  shown.press(:mouse, xy(12.5, -3.2))
  shown.move_to(:mouse, xy(10.4, -3.2))
  expect fault_texts(tab) == ["A and B are under 3.5 m apart."]
  shown.move_to(:mouse, xy(3.0, -4.0))
  expect marker_texts(tab)[..2] == ["A open, 5.1 m", "B open, 4.4 m"] and tab.is_disabled("Undo")
  shown.lift(:mouse)
  expect value_in(tab, "Place") == "3" and value_in(tab, "Depth") == "4"
  tab.press("ctrl+z")
  expect marker_texts(tab) == first_markers and tab.is_disabled("Undo")
}

test "the supply and an obstacle are dragged, and the obstacle's corner sizes it" {
  shown = open_cutaway(1280, 800)
  tab = shown.tab
  open_part(tab, "Obstacles")
  tab.click("Add a hedge")
  enter(tab, "Left side", "1")
  for (from, to, field, value) in [
    (xy(32.5, -3.2), xy(29.0, -1.0), "Place", "29"),
    (xy(2.0, 0.8), xy(2.5, 0.8), "Left side", "1.5"),
    (xy(3.5, 1.6), xy(4.5, 3.0), "Width", "3"),
  ] {
    shown.stroke(:mouse, [from, to])
    expect value_in(tab, field) == value
  }

  expect value_in(tab, "Height") == "3"
}

test "a tap, or a drag that's interrupted, pinched or taken back to its start, edits nothing" {
  shown = open_cutaway(390, 844)
  tab = shown.tab
  ending = each("tap", "interrupted", "pinched", "back")
  marker = xy(12.5, -1.35)
  shown.press(:finger, marker)
  if ending != "tap" { shown.move_to(:finger, xy(15.0, -1.35)) }
  if ending == "back" { shown.move_to(:finger, marker) }
  if ending == "pinched" {
    tab.finger_down(css("canvas"), 30.0, 30.0, finger: 2)
    tab.finger_up(finger: 2)
  }

  if ending == "interrupted" { tab.cancel_touch() } else { shown.lift(:finger) }
  expect value_in(tab, "Place") == "12.5" and tab.is_disabled("Undo")
}

test "what's typed for one pipe stays with it when a finger picks another" {
  shown = open_cutaway(390, 844)
  shown.stroke(:finger, [xy(7.0, -3.2)])
  shown.tab.type(role(:field, "Loss"), "1.7")
  shown.stroke(:finger, [xy(12.5, -3.2)])
  expect value_in(shown.tab, "Loss") == "0.5" and marker_texts(shown.tab)[0] == "A open, 3.4 m"
}

test "the canvas shows a jet and a marker as each edit leaves them" {
  set_time_limit(120s)
  shown = open_cutaway(1800, 1100)
  tab = shown.tab
  pick(tab, "Time of day", "night")
  wait(200ms)
  expect shown.color_at(xy(12.5, 4.8)).b > 220 and shown.color_at(xy(12.5, 5.4)).b < 220
  set_supply(tab, "9.9")
  wait(200ms)
  expect shown.color_at(xy(12.5, 3.8)).b > 220 and shown.color_at(xy(12.5, 4.4)).b < 220
  tab.click("Undo")

  pick_pipe(tab, "A")
  pick(tab, "End", "blocked hole")
  wait(200ms)
  expect shown.color_at(xy(7.0, 2.0)).b < 220
  expect read_line(shown, xy(7.0, -1.08), xy(3.0, 0.56), capitals) == "A BLOCKED"
}

fn let_go_at(shown: Picture, point: Vector) {
  shown.move_to(:mouse, point)
  shown.lift(:mouse)
}

fn is_showing(shown: Picture) -> Bool {
  wait(200ms)
  not shown.tab.screen().contains("Something went wrong.")
    and shown.tab.is_visible("Test drive")
    and shown.color_at(xy(17.75, 6.75)) == yellow
}

test "a new hedge or pipe that's taken away while the mouse is down on it is let go" {
  set_time_limit(120s)
  shown = open_cutaway(900, 600)
  tab = shown.tab
  ending = each("undo hedge", "undo pipe", "remove hedge elsewhere")
  open_part(tab, if ending == "undo pipe" { "Pipes" } else { "Obstacles" })
  tab.click(if ending == "undo pipe" { "Add a pipe from here" } else { "Add a hedge" })
  held = if ending == "undo pipe" { xy(3.5, -1.35) } else { xy(4.0, 0.6) }
  expect value_in(tab, if ending == "undo pipe" { "Place" } else { "Left side" })
    == if ending == "undo pipe" { "3.5" } else { "3" }

  shown.press(:mouse, held)
  if ending == "remove hedge elsewhere" {
    other = open_second_workshop()
    open_part(other, "Obstacles")
    other.click("Remove")
  } else {
    tab.press("ctrl+z")
  }

  let_go_at(shown, held + xy(20.0 / shown.camera().scale, 0.0))
  expect is_showing(shown) and tab.is_disabled("Undo") and marker_texts(tab) == first_markers
  open_part(tab, "Obstacles")
  expect tab.is_visible("There are no obstacles yet.")
}

test "Undo lets go of the duck, though it takes back something else" {
  shown = open_cutaway(900, 600)
  tab = shown.tab
  set_supply(tab, "12")
  shown.press(:mouse, duck)
  tab.press("ctrl+z")
  let_go_at(shown, left_of_duck)
  open_part(tab, "Supply")
  expect value_in(tab, "Supply") == "10.9"
  expect place_of_duck(tab) == "18"
}

test "a drag that follows a typed value at once moves what it's on, and both count" {
  shown = open_cutaway(900, 600)
  tab = shown.tab
  tab.type(role(:field, "Par"), "20")
  shown.stroke(each(Hand.mouse, :finger), [duck, left_of_duck])
  expect value_in(tab, "Place") == "15"
  open_part(tab, "Street")
  expect value_in(tab, "Par") == "20"
}

fn place_of_duck(tab: BrowserTab) -> Text {
  open_part(tab, "Duck")
  value_in(tab, "Place")
}

test "Ctrl+Z with nothing to undo doesn't end a drag" {
  shown = open_cutaway(900, 600)
  shown.press(:mouse, duck)
  shown.tab.press("ctrl+z")
  let_go_at(shown, left_of_duck)
  expect value_in(shown.tab, "Place") == "15" and shown.tab.is_enabled("Undo")
}

test "a typed name and the drag that follows it at once are a step of Undo each" {
  shown = open_cutaway(900, 600)
  tab = shown.tab
  tab.type(role(:field, "Name"), "Drip Road")
  shown.stroke(:mouse, [duck, left_of_duck])
  expect title(tab) == "Drip Road" and place_of_duck(tab) == "15"
  tab.click("Undo")
  expect title(tab) == "Drip Road" and place_of_duck(tab) == "18"
  tab.click("Undo")
  expect title(tab) == "Puddle Lane" and tab.is_disabled("Undo")
}

test "a drag that follows a refused value at once still counts, and is the only step of Undo" {
  shown = open_cutaway(900, 600)
  tab = shown.tab
  tab.type(role(:field, "Par"), "150")
  shown.stroke(:mouse, [duck, left_of_duck])
  expect tab.is_visible("Par has to be 5–120 s, in whole seconds.") and place_of_duck(tab) == "15"
  open_part(tab, "Street")
  expect value_in(tab, "Par") == "15"
  tab.click("Undo")
  expect tab.is_disabled("Undo")
}

test "on a phone, the view scrolls to a duck that's outside the street, and a finger drags it" {
  tab = open_cutaway(390, 844).tab
  open_part(tab, "Duck")
  enter(tab, "Place", "50")
  expect fault_texts(tab) == ["The duck lies outside the street."]

  shown = Picture { tab, street: Street { ..streets[0], duck: xy(50.0, 6.9) }, middle: 50.0 }
  wait(200ms)
  expect shown.camera().right.is_near(53.2, 1e-9) and shown.color_at(xy(49.75, 6.75)) == yellow
  shown.stroke(:finger, [xy(50.0, 6.9), xy(47.0, 6.9)])
  expect value_in(tab, "Place") == "47"
}

type Interruption = undo | edit_here | edit_elsewhere | edit_and_undo_elsewhere | other_street

fn interrupt(tab: BrowserTab, interruption: Interruption) {
  was = stored_shelf(tab)
  var changed = copy was
  changed.put(Kept { id: 1, layout: after(was.streets[0].layout, [:remove_obstacle(0)]) })
  match interruption {
    :undo => tab.press("ctrl+z")
    :edit_here => {
      tab.press_in(role(:tab, "Obstacles"), "enter")
      tab.press_in("Remove", "enter")
    }
    :edit_elsewhere => store_shelf(tab, changed)
    :edit_and_undo_elsewhere => for shelf in [changed, was] { store_shelf(tab, shelf) }
    :other_street => {
      var longer = copy was
      _ = longer.add(was.streets[0].layout)
      store_shelf(tab, longer)
    }
  }
}

test "whatever is held, moved or not, the rest of a drag counts just if the street hasn't changed" {
  set_time_limit(240s)
  shown = open_cutaway(900, 600)
  (tab, bare) = (shown.tab, stored_shelf(shown.tab))
  interruption = Interruption.all[each(0..Interruption.all.size)]
  street = after(bare.streets[0].layout, [:add_obstacle(:hedge, 400)]).street()
  grips: List<Grip> = [:end(2), :marker(2), :body(0), :corner(0), :duck]
  for turn, grip in grips + grips {
    store_shelf(tab, bare)
    open_part(tab, "Obstacles")
    tab.click("Add a hedge")
    held = area_of(street, grip).center() - xy(0.0, 0.2)
    shown.press(:mouse, held)
    if turn >= grips.size { shown.move_to(:mouse, held + xy(1.0, 0.0)) }
    interrupt(tab, interruption)
    interrupted = stored_shelf(tab)
    let_go_at(shown, held + xy(2.0, 0.0))
    expect (stored_shelf(tab) == interrupted) == (interruption != :other_street)
    expect tab.is_visible("Test drive")
  }
}
