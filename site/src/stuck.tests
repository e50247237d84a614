// What a car that's stuck on a built street is told.
import test_tabs { BrowserTab, css, wait }
import ./helpers {
  clock, enter, finish_first_street, hold, open_game, open_part, open_workshop, start_test_drive,
  whereabouts,
}

with test_tabs

const usual = "Rescue the duck, and park on the roof."
const stuck = "Stuck? Restart the street (R)."

fn tip(tab: BrowserTab) -> Text { tab.texts(css(".tip")).join("") }

fn add_obstacle(tab: BrowserTab, look: Str, left: Str) {
  open_part(tab, "Obstacles")
  tab.click("Add a {look}")
  enter(tab, "Left side", left)
}

test "a car that's tipped against a hedge is only asked if it's stuck after 10 s, and drives out" {
  set_time_limit(120s)
  tab = open_workshop()
  add_obstacle(tab, "hedge", "3")
  tab.click("Test drive")
  hold(tab, "left", 1s)
  wait(5s)
  expect not tip(tab).lower_ascii().contains("restart")
  wait(7s)
  expect tip(tab).ends_with(". {stuck}")
  hold(tab, "right", 3500ms)
  expect whereabouts(tab) == "The car is on jet A." and tip(tab) == usual
}

test "a car that's walled in on a terrace is told to restart, with or without a slit beside it" {
  set_time_limit(120s)
  dry = "High and dry! No jet can reach you here, so restart the street (R)."
  (width, at_first, at_last) = each(("43.5", usual, "{usual} {stuck}"), ("43", dry, dry))
  tab = open_workshop()
  enter(tab, "Width", width)
  add_obstacle(tab, "hedge", "25.5")
  enter(tab, "Height", "5")
  add_obstacle(tab, "terrace", "27.5")
  tab.click("Test drive")
  tab.resize(400, 400)
  finish_first_street(tab, 2500ms)
  expect tip(tab) == at_first
  wait(10s)
  expect tip(tab) == at_last
}

test "a car that stands dry on the road is asked on a copy, and not on the street itself" {
  set_time_limit(120s)
  is_copy = each(true, false)
  tab = if is_copy { start_test_drive() } else { open_game() }
  tab.resize(400, 400)
  hold(tab, "down", 3s)

  // The clock stands still in a plan.
  tab.press("p")
  wait(5s)
  tab.press("p")
  wait(6s)
  expect not tip(tab).contains("Stuck?")
  wait(4s)
  expect tip(tab).ends_with(stuck) == is_copy
}

test "R clears the question and Shift with R doesn't, and a car that hasn't moved is never asked" {
  set_time_limit(120s)
  tab = start_test_drive()
  hold(tab, "down", 3s)
  wait(10s)
  time = clock(tab)
  tab.press("shift+r")
  expect tip(tab).ends_with(stuck) and clock(tab) == time
  tab.press("r")
  expect tip(tab) == usual and clock(tab) == "0.0 s"
  wait(15s)
  expect tip(tab) == usual and clock(tab) == "0.0 s"
}
