import test_tabs { css, wait }
import ./helpers {
  build_copy, clock, enter, finish_first_street, go_to, open_game, open_workshop, store_shelf,
  title, value_in, whereabouts, your_streets,
}
import ./rules/shelf { shelf_of }

with test_tabs

test "a street is saved as it's edited, and is deleted only after a question" {
  tab = open_workshop()
  enter(tab, "Name", "Drip Road")
  enter(tab, "Width", "40.5")
  tab.reload()
  build_copy(tab)
  tab.click("Streets")
  expect your_streets(tab) == ["Drip Road", "Puddle Lane"]
  tab.click("Delete Puddle Lane")
  expect tab.is_visible("Delete Puddle Lane?")
  tab.click("Cancel")
  expect your_streets(tab).size == 2
  tab.click("Delete Puddle Lane")
  tab.click("Delete")
  expect your_streets(tab) == ["Drip Road"]
  tab.click("Edit Drip Road")
  expect value_in(tab, "Width") == "40.5"
}

test "deleting the street that's in the workshop goes to the first of the eight that's unfinished" {
  set_time_limit(120s)
  tab = open_game()
  finish_first_street(tab, 2500ms)
  go_to(tab, "6. Dry Hill")
  build_copy(tab)
  tab.click("Streets")
  tab.click("Delete Dry Hill")
  tab.click("Delete")
  expect tab.is_visible("Your streets") and your_streets(tab).is_empty()
  expect tab.texts(css(".tile[aria-current=true] b")) == ["2. Plughole Parade"]
  tab.click("Close")
  wait(300ms)
  expect title(tab) == "2. Plughole Parade" and clock(tab) == "0.0 s"
  expect whereabouts(tab) == "The car is on jet A."
}

test "with twenty streets, the page says that there's no room" {
  tab = open_game()
  store_shelf(tab, shelf_of(19))
  build_copy(tab)
  tab.click("Streets")
  expect your_streets(tab).size == 20 and tab.is_disabled("Build a street")
  expect tab.has_text(css(".yours"), "There's no room for more than 20 streets.")
}
