import test_tabs { BrowserTab, css, wait }
import ../helpers {
  build_copy, enter, first_markers, go_to, marker_texts, open_game, open_part, open_second_workshop,
  open_workshop, pick_pipe, set_supply, title, value_in,
}

with test_tabs

test "the jets follow the supply, a value out of range is refused, and Undo goes back" {
  tab = open_workshop()
  expect marker_texts(tab) == first_markers and tab.is_disabled("Undo")
  set_supply(tab, "12.9")
  raised: List<Text> = ["A open, 6.4 m", "B open, 7.1 m", "C open, 8.1 m", "D open, 9.3 m"]
  expect marker_texts(tab) == raised
  enter(tab, "Supply", "26")
  expect tab.is_visible("Supply has to be 5–25 m.")
  expect marker_texts(tab) == raised and value_in(tab, "Supply") == "12.9"

  // Neither a refusal nor the same value again is a step.
  enter(tab, "Supply", "12.90")
  tab.click("Undo")
  expect marker_texts(tab) == first_markers and tab.is_disabled("Undo")
}

test "each of the street's own fields refuses a value with its limits" {
  tab = open_workshop()
  for (field, typed, kept, message) in [
    ("Width", "61", "36", "Width has to be 30–60 m."),
    ("Garage", "2.9", "5", "The garage has to be 3–16 m high."),
    ("Par", "150", "15", "Par has to be 5–120 s, in whole seconds."),
    ("Name", "The Long and Winding Road", "Puddle Lane", "A name has to be 1–24 characters."),
  ] {
    enter(tab, field, typed)
    expect tab.is_visible(message) and value_in(tab, field) == kept and tab.is_disabled("Undo")
  }
}

test "no key that's typed in a name restarts, mutes, or opens the plan or the help" {
  tab = open_workshop()
  enter(tab, "Name", "Drip Road, 5 pm?")
  expect title(tab) == "Drip Road, 5 pm?"
  expect tab.is_visible("Mute") and not tab.is_visible("How to play")

  // Outside a field, there's still no game to restart or to plan.
  for key in ["r", "p", "m"] { tab.press_in("Undo", key) }
  expect value_in(tab, "Name") == "Drip Road, 5 pm?" and tab.is_visible("Unmute")
}

test "a copy is of the current street, even one in the workshop, and has its own Undo" {
  tab = open_game()
  go_to(tab, "6. Dry Hill")
  readings = marker_texts(tab)
  build_copy(tab)
  expect marker_texts(tab) == readings and value_in(tab, "Name") == "Dry Hill"
  enter(tab, "Par", "60")
  build_copy(tab)
  expect value_in(tab, "Par") == "60" and tab.is_disabled("Undo")
}

fn open_section(tab: BrowserTab) -> Text {
  tab.texts(css("[role=tab][aria-selected=true]")).join("")
}

test "what's selected lasts through a test drive only if the street has been edited" {
  is_edited = each(true, false)
  tab = open_workshop()
  if is_edited { enter(tab, "Name", "One") }
  pick_pipe(tab, "C")
  tab.click("Test drive")
  tab.click("Workshop")
  expect open_section(tab) == if is_edited { "Pipes" } else { "Street" }
  if is_edited {
    expect value_in(tab, "Place") == "18" and tab.is_enabled("Undo")
  }

  build_copy(tab)
  expect open_section(tab) == "Street" and tab.is_disabled("Undo")
}

test "Undo never takes back another tab's edit, and a street that it deletes leaves the workshop" {
  tab = open_workshop()
  enter(tab, "Par", "20")
  other = open_second_workshop()
  enter(other, "Width", "40")
  wait(200ms)
  expect value_in(tab, "Width") == "40" and tab.is_disabled("Undo")
  enter(tab, "Par", "30")
  tab.click("Undo")
  expect value_in(other, "Par") == "20" and value_in(other, "Width") == "40"
  expect tab.is_disabled("Undo")

  other.click("Streets")
  other.click("Delete Puddle Lane")
  other.click("Delete")
  wait(200ms)
  expect tab.is_visible("1. Puddle Lane")
}

test "a street can still be built when storage is full" {
  tab = open_game()
  tab.set_storage_full(true)
  build_copy(tab)
  enter(tab, "Par", "20")
  enter(tab, "Width", "40")
  expect value_in(tab, "Par") == "20" and value_in(tab, "Width") == "40"
}

test "random clicking and typing in the workshop breaks nothing" {
  set_time_limit(120s)
  tab = open_workshop()
  open_part(tab, each("Street", "Pipes", "Obstacles"))
  tab.run_random_steps(30)
}
