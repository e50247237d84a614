// Changing a built street's par, and what that does to its stars and its links.
import json
import test_tabs { BrowserTab, css }
import ./helpers {
  copied_address, earn_three_stars, edit_from_list, enter, finish_first_street,
  finish_under_the_duck, open_as_friend, open_game, open_part, open_second_workshop, open_workshop,
  score, set_supply, start_test_drive, store_shelf, value_in, your_streets,
}
import ./rules/link { largest_parcel }
import ./rules/shelf { Shelf }

with test_tabs

// A copy of Puddle Lane after the quick run, as it was saved and sent while par still cleared
// stars.
const old_shelf = [
  `{"streets":[{"id":1,"layout":{"name":"Puddle Lane","hour":"morning","course":{"width":3600,`,
  `"supply":1090,"pump_x":3250,"garage_width":950,"garage_height":500,"par":15,"duck_x":1800,`,
  `"duck_height":690,"pipes":[{"from":0,"x":2350,"depth":320,"loss":90,"end":{"hole":"open"}},`,
  `{"from":0,"x":1800,"depth":320,"loss":40,"end":{"hole":"open"}},`,
  `{"from":1,"x":1250,"depth":320,"loss":50,"end":{"hole":"open"}},`,
  `{"from":2,"x":700,"depth":320,"loss":70,"end":{"hole":"open"}}],"obstacles":[],"start":3}},`,
  `"best":{"ticks":1528,"has_duck":true},"run":{"holds":[{"keys":14,"ticks":96},`,
  `{"keys":8,"ticks":300},{"keys":14,"ticks":96},{"keys":8,"ticks":300},{"keys":14,"ticks":96},`,
  `{"keys":8,"ticks":300},{"keys":14,"ticks":96},{"keys":8,"ticks":244}]}}],"next_id":2}`,
].join("")

const old_link = [
  "/#ggdkPraBt3CoAtt9h_EYYA4ZLAEIGGAOGSwBCBhgDhksAQgYYA4Y9AiD3zAMmqDES1B1ZGRsZSBMYW5lwBD9i7Ib3SWv",
  "JvErC0rFV_RhPm3ig7rvmPtgGbIMGbYDpAW4FSQfn2AunIutAMGN5cCXFxlAARhaGS4JAMGN5cCXFxlAARgoGQgHAcGN5cCX",
  "FxlAARgyGeIEAsGN5cCXFxlAARhGGbwCGfQBGbICAw8ZCAcZQgQZEA4",
].join("")

// The workshop's stars and best time, and whether Copy link is on.
fn standing(tab: BrowserTab) -> (Int, Text, Bool) {
  (stars, best) = score(tab)
  (stars, best, tab.is_enabled("Copy link"))
}

// This parks with the duck, and misses a par of 15 s.
fn drive_slowly(tab: BrowserTab) {
  tab.click("Test drive")
  finish_first_street(tab, 4s)
  tab.click("Edit street")
}

const slow = "Best 17.3 s"
const quick = "Best 12.8 s"

test "raising par to cover a run gives the third star and a link, even after a reload" {
  set_time_limit(120s)
  tab = open_workshop()
  drive_slowly(tab)
  expect standing(tab) == (2, slow, false)
  tab.reload()
  edit_from_list(tab, "Puddle Lane")
  enter(tab, "Par", "17")
  expect standing(tab) == (2, slow, false)
  enter(tab, "Par", "18")
  expect standing(tab) == (3, slow, true) and tab.count(css(".why")) == 0

  friend = open_as_friend(copied_address(tab))
  expect friend.is_visible("par 18 s")
  friend.click("Workshop")
  expect score(friend) == (0, "Not parked yet")
}

test "stars, the best time and the link last through changes of par and their undoing" {
  set_time_limit(120s)
  tab = open_workshop()
  earn_three_stars(tab)
  for par in ["13", "120", "121"] {
    enter(tab, "Par", par)
    expect standing(tab) == (3, quick, true)
  }

  expect tab.is_visible("Par has to be 5–120 s, in whole seconds.")
  tab.click("Streets")
  expect tab.is_visible("0 of 24 stars") and tab.count(css(".yours .met")) == 3
  tab.click("Close")
  for par in ["13", "15"] {
    tab.click("Undo")
    expect value_in(tab, "Par") == par and standing(tab) == (3, quick, true)
  }

  // A link with this par wouldn't open.
  enter(tab, "Par", "12")
  expect standing(tab) == (2, quick, false) and tab.count(css(".why")) == 1
  tab.click("Streets")
  expect tab.count(css(".yours .met")) == 2 and tab.is_disabled("Copy link")
  tab.click("Close")
  enter(tab, "Par", "13")
  expect standing(tab) == (3, quick, true)
}

test "without the duck, par moves the third star and never gives a link" {
  set_time_limit(120s)
  tab = start_test_drive()
  finish_under_the_duck(tab)
  tab.click("Edit street")
  best = score(tab).1
  expect standing(tab) == (2, best, false) and best.starts_with("Best")
  enter(tab, "Par", "5")
  expect standing(tab) == (1, best, false)
  tab.click("Undo")
  expect standing(tab) == (2, best, false)
}

test "undoing a change of par keeps what has been earned since" {
  set_time_limit(120s)
  tab = open_workshop()
  enter(tab, "Par", "20")
  earn_three_stars(tab)
  tab.click("Undo")
  expect value_in(tab, "Par") == "15" and standing(tab) == (3, quick, true)
}

test "par doesn't bring back what another edit has cleared, and Undo does" {
  set_time_limit(120s)
  tab = open_workshop()
  drive_slowly(tab)
  set_supply(tab, "11")
  open_part(tab, "Street")
  enter(tab, "Par", "18")
  expect standing(tab) == (0, "Not parked yet", false)
  for _ in 0..2 { tab.click("Undo") }
  expect standing(tab) == (2, slow, false)
  enter(tab, "Par", "18")
  expect standing(tab) == (3, slow, true)
}

test "a drive counts though another tab has changed par since it began" {
  set_time_limit(120s)
  tab = start_test_drive()
  other = open_second_workshop()
  enter(other, "Par", "18")
  finish_first_street(tab, 4s)
  expect standing(other) == (3, slow, true)
}

test "a street that's sent again with a new par is kept once, with the friend's stars" {
  set_time_limit(120s)
  maker = open_workshop()
  earn_three_stars(maker)
  first = copied_address(maker)
  enter(maker, "Par", "13")
  second = copied_address(maker)
  enter(maker, "Name", "Drip Road")
  third = copied_address(maker)
  maker.close()

  tab = open_as_friend(first)
  tab.press("r")
  finish_first_street(tab, 2500ms)
  tab.visit(second)
  expect tab.is_visible("par 15 s") and tab.count(css(".result")) == 0
  expect not tab.screen().contains("Par is now")
  tab.click("Streets")
  expect your_streets(tab) == ["Puddle Lane"] and tab.count(css(".yours .met")) == 3
  expect tab.texts(css(".yours small")) == [quick]

  tab.visit(third)
  expect tab.is_visible("par 13 s")
  tab.click("Streets")
  expect your_streets(tab) == ["Puddle Lane", "Drip Road"] and tab.count(css(".yours .met")) == 3
  expect tab.texts(css(".yours small")) == [quick, "Not parked yet"]
}

test "a link never starts a kept street at a par that no run has made" {
  tab = open_game()
  tab.store(:local, "streets", old_shelf)
  edit_from_list(tab, "Puddle Lane")
  enter(tab, "Par", "5")
  tab.visit(old_link)
  expect tab.is_visible("par 15 s")
  expect tab.is_visible("Par is now the link's 15 s, since no run with the duck has made 5 s.")
  tab.click("Workshop")
  expect value_in(tab, "Par") == "15" and standing(tab) == (3, quick, true)
}

test "a street and a link from an earlier version still work" {
  tab = open_game()
  tab.store(:local, "streets", old_shelf)
  edit_from_list(tab, "Puddle Lane")
  expect standing(tab) == (3, quick, true) and copied_address(tab) == old_link
  for (par, stars) in [("20", 3), ("12", 2), ("13", 3)] {
    enter(tab, "Par", par)
    expect standing(tab) == (stars, quick, stars == 3)
  }

  friend = open_as_friend(old_link)
  friend.click("Workshop")
  expect standing(friend) == (0, "Not parked yet", true)
}

test "with twenty of the largest streets and the longest run, par is changed and a link is found" {
  set_time_limit(120s)
  var shelf = json.decode<Shelf>(old_shelf)
  largest = largest_parcel()
  for _ in 0..18 { _ = shelf.add(largest.layout) }
  _ = shelf.add(largest.layout, run: largest.run)
  tab = open_game()
  store_shelf(tab, shelf)
  for (row, expected) in [("last", (0, "Not parked yet", false)), ("first", (3, quick, true))] {
    tab.click("Streets")
    tab.click(css(".yours li:{row}-child button", text: "Edit"))
    enter(tab, "Par", "120")
    expect standing(tab) == expected
  }

  tab.visit(old_link)
  expect tab.is_visible("par 120 s") and tab.is_visible("Workshop")
}
