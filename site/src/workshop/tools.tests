import test_tabs { BrowserTab, css }
import ../helpers {
  edit_from_list, enter, fault_texts, first_markers, marker_texts, open_part, open_workshop, pick,
  pick_pipe, set_supply, value_in,
}

with test_tabs

fn undo_everything(tab: BrowserTab) {
  while tab.is_enabled("Undo") { tab.click("Undo") }
}

test "a pipe that's added from A's becomes A, and the car keeps its jet" {
  tab = open_workshop()
  set_supply(tab, "12.9")
  pick_pipe(tab, "A")
  tab.click("Add a pipe from here")
  enter(tab, "Place", "3")
  enter(tab, "Loss", "0.3")
  expect marker_texts(tab)
    == ["A open, 3.6 m", "B open, 3.9 m", "C open, 5.3 m", "D open, 6.8 m", "E open, 8.4 m"]
  expect tab.is_enabled("Start here")
  pick_pipe(tab, "B")
  expect value_in(tab, "Place") == "7" and tab.is_disabled("Start here")
  undo_everything(tab)
  expect marker_texts(tab) == first_markers
}

test "a hole comes out on top of a terrace, until that's removed" {
  tab = open_workshop()
  open_part(tab, "Obstacles")
  tab.click("Add a terrace")
  for (field, text) in [("Left side", "15.5"), ("Width", "5"), ("Height", "2")] {
    enter(tab, field, text)
  }

  expect marker_texts(tab)[2] == "C open, 4.1 m" and fault_texts(tab).is_empty()
  tab.click("Remove")
  expect marker_texts(tab) == first_markers and tab.is_visible("There are no obstacles yet.")
}

test "a shut valve cuts off the starting jet, and another can be chosen" {
  tab = open_workshop()
  pick_pipe(tab, "B")
  pick(tab, "End", "shut valve")
  expect marker_texts(tab) == ["A open, cut off", "1 valve shut", "B open, 8.7 m", "C open, 9.1 m"]
  expect fault_texts(tab) == ["The starting jet, A, is under 2 m high, at 0 m."]
  pick_pipe(tab, "B")
  tab.click("Start here")
  expect fault_texts(tab).is_empty()
}

test "removing B's pipe takes A's and the start, and one Undo brings them back" {
  tab = open_workshop()
  pick_pipe(tab, "D")
  expect tab.is_disabled("Remove")
  pick_pipe(tab, "B")
  tab.click("Remove")
  expect marker_texts(tab) == ["A open, 8.7 m", "B open, 9.1 m"]
  expect fault_texts(tab) == ["There's no starting jet."]
  tab.click("Undo")
  expect marker_texts(tab) == first_markers and fault_texts(tab).is_empty()
}

test "a fault names its markers" {
  (pipe, fine, faulty, fault) = each(
    ("B", "10.5", "10.4", "A and B are under 3.5 m apart."),
    ("D", "24.5", "24.6", "D is under 2 m from the garage."),
    ("A", "2", "1.9", "A is under 2 m from the street's end."),
  )

  tab = open_workshop()
  pick_pipe(tab, pipe)
  enter(tab, "Place", fine)
  expect fault_texts(tab).is_empty()
  enter(tab, "Place", faulty)
  expect fault_texts(tab) == [fault]
}

test "a starting jet of 2 m is fine, and a street with a lower one is kept all the same" {
  tab = open_workshop()
  set_supply(tab, "8.5")
  expect marker_texts(tab)[0] == "A open, 2.0 m" and tab.is_enabled("Test drive")
  set_supply(tab, "8.4")
  tab.reload()
  edit_from_list(tab, "Puddle Lane")
  expect fault_texts(tab) == ["The starting jet, A, is under 2 m high, at 1.9 m."]
  expect tab.is_disabled("Test drive")
  tab.click("Streets")
  expect tab.is_disabled("Drive Puddle Lane") and tab.is_visible("1 fault")
}

test "faults name obstacles, valves, joints, the supply and the duck too" {
  tab = open_workshop()
  pick_pipe(tab, "C")
  pick(tab, "End", "open valve")
  pick_pipe(tab, "C")
  pick(tab, "End", "joint")
  enter(tab, "Place", "31")
  open_part(tab, "Duck")
  enter(tab, "Place", "33")
  open_part(tab, "Obstacles")
  for (look, left) in [("van", "19"), ("hedge", "18.5")] {
    tab.click("Add a {look}")
    enter(tab, "Left side", left)
  }

  open_part(tab, "Street")
  enter(tab, "Width", "30")
  expect fault_texts(tab) == [
    "The joint at 31 m lies outside the street.",
    "Valve 1 is under 2 m from a side of the van at 19 m.",
    "Valve 1 is under 2 m from a side of the hedge at 18.5 m.",
    "The van at 19 m overlaps the hedge at 18.5 m.",
    "The van at 19 m overlaps the garage.",
    "The supply lies outside the street.",
    "The duck lies outside the street.",
  ]
}

test "nothing more can be added to twelve pipes or six obstacles" {
  set_time_limit(120s)
  tab = open_workshop()
  open_part(tab, "Pipes")
  for _ in 0..8 { tab.click("Add a pipe from here") }
  expect marker_texts(tab).size == 12 and tab.is_disabled("Add a pipe from here")
  open_part(tab, "Obstacles")
  for _ in 0..6 { tab.click("Add a hedge") }
  expect tab.is_disabled("Add a van")
}

test "on any screen, every part's fields fit, and choosing one doesn't move the street" {
  set_time_limit(120s)
  tab = open_workshop()
  open_part(tab, "Obstacles")
  tab.click("Add a shop")
  for (width, height) in [
    (320, 568), (360, 640), (390, 844), (844, 390), (1024, 700), (1101, 700), (1366, 650),
  ] {
    tab.resize(width, height)
    street = tab.bounding_box(css("canvas"))
    expect street.height > F64(height) / 3.0
    for part in Section.all {
      open_part(tab, part.label)
      expect tab.bounding_box(css("canvas")) == street
      expect not tab.overflows_horizontally(css("html, .tools, .tools > *, .fields label"))
      notes = tab.bounding_box(css(".notes"))
      for box in tab.bounding_boxes(css(".tools :is(button, input, select)")) {
        expect box.y + box.height <= F64(height) and not box.overlaps(notes)
      }
    }
  }
}
