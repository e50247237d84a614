// Driving a built street.
import test_tabs { css, role, wait }
import ./helpers {
  clock, earn_three_stars, edit_from_list, enter, first_markers, go_to, hold, marker_texts,
  open_game, open_workshop, pick, pick_pipe, score, set_supply, store_shelf, title, your_streets,
}
import ./picture { points_to_garage }
import ./rules/link { largest_parcel }
import ./rules/shelf { Shelf }

with test_tabs

test "a test drive's verdict is about a jet within 5 m of the garage" {
  (place, verdict) = each(
    ("21.5", "The jet beside the garage would clear the roof by 2.0 m. That'll do."),
    ("21.4", "There'd be no jet beside the garage."),
  )

  tab = open_workshop()
  pick_pipe(tab, "D")
  pick(tab, "End", "joint")
  pick_pipe(tab, "C")
  enter(tab, "Place", place)
  tab.click("Test drive")
  expect tab.texts(css(".tip")) == ["Rescue the duck, and park on the roof."]
  tab.press("p")
  expect tab.texts(css(".banner span")) == [verdict]
}

test "driving never changes what was built, and a restart stays on that street" {
  set_time_limit(120s)
  tab = open_workshop()
  enter(tab, "Par", "20")
  tab.resize(390, 844)
  tab.click("Test drive")
  wait(200ms)
  expect points_to_garage(tab)
  hold(tab, "down", 3s)
  expect marker_texts(tab)[0] == "A blocked"
  if each(false, true) {
    tab.press("r")
    expect tab.is_visible("par 20 s") and clock(tab) == "0.0 s"
  } else {
    tab.click("Workshop")
    expect tab.is_enabled("Undo")
  }

  expect marker_texts(tab) == first_markers
}

test "a built street's stars are its own, last through a new look, and come back with Undo" {
  set_time_limit(120s)
  tab = open_workshop()
  enter(tab, "Name", "Drip Road, 5 pm?")
  enter(tab, "Name", "Puddle Lane")
  expect score(tab) == (0, "Not parked yet")
  earn_three_stars(tab)
  earned = score(tab)
  expect earned.0 == 3 and earned.1.starts_with("Best 1") and tab.is_enabled("Copy link")
  tab.click("Streets")
  expect tab.is_visible("0 of 24 stars")
  expect tab.texts(css(".tile small")) == List<Text>.filled(8, "Not parked yet") + [earned.1]
  tab.click("Close")

  pick(tab, "Time of day", "night")
  expect score(tab) == earned and tab.is_enabled("Copy link")
  set_supply(tab, "11")
  expect score(tab) == (0, "Not parked yet") and tab.is_disabled("Copy link")

  // The last of these takes back a name from before the stars were earned.
  for _ in 0..3 {
    tab.click("Undo")
    expect score(tab) == earned and tab.is_enabled("Copy link")
  }

  tab.reload()
  edit_from_list(tab, "Drip Road, 5 pm?")
  expect score(tab) == earned and tab.is_enabled("Copy link")
}

test "a street can be driven from the list, and deleting it goes back to the eight" {
  tab = open_workshop()
  enter(tab, "Name", "Drip Road")
  go_to(tab, "3. Market Day")
  tab.click("Streets")
  tab.click("Drive Drip Road")
  expect title(tab) == "Drip Road" and marker_texts(tab) == first_markers
  tab.click("Streets")
  expect tab.texts(css(".tile[aria-current=true] b")) == ["Drip Road"]
  tab.click("Delete Drip Road")
  tab.click("Delete")
  expect your_streets(tab).is_empty()
  expect tab.texts(css(".tile[aria-current=true] b")) == ["1. Puddle Lane"]
}

test "a built street's bar fits any screen, with the longest name and par" {
  tab = open_workshop()
  enter(tab, "Name", "W".repeat(24))
  enter(tab, "Par", "120")
  tab.click("Test drive")
  for (width, height) in [(320, 568), (390, 844), (640, 300), (780, 600), (1110, 700)] {
    tab.resize(width, height)
    expect not tab.overflows_horizontally(css("html, .bar, .bar hgroup"))
    expect tab.bounding_box("Help").y == tab.bounding_box("Plan").y
  }
}

test "the largest street can be driven and planned on a phone, with no button over it" {
  set_time_limit(120s)
  var shelf = Shelf()
  _ = shelf.add(largest_parcel().layout)
  tab = open_game()
  store_shelf(tab, shelf)
  tab.click("Streets")
  tab.click("Drive Puddle Lane")
  tab.press("p")
  for (width, height) in [(360, 640), (390, 844), (740, 360)] {
    tab.resize(width, height)
    wait(200ms)
    street = tab.bounding_box(css("canvas"))
    expect street.height > F64(height) / 2.0 and tab.count(css(".choice")) == 12
    expect not tab.bounding_boxes(css("button")).any(button => button.overlaps(street))
  }
}
