import test_tabs { css }
import ./helpers {
  build_copy, enter, open_game, open_workshop, store_shelf, value_in, your_streets,
}
import ./rules/shelf { shelf_of }

with test_tabs

test "a street is saved as it's edited, and is deleted only after a question" {
  tab = open_workshop()
  enter(tab, "Name", "Drip Road")
  enter(tab, "Width", "40.5")
  tab.reload()
  build_copy(tab)
  tab.click("Streets")
  expect your_streets(tab) == ["Drip Road", "Puddle Lane"]
  tab.click("Delete Puddle Lane")
  expect tab.is_visible("Delete Puddle Lane?")
  tab.click("Cancel")
  expect your_streets(tab).size == 2
  tab.click("Delete Puddle Lane")
  tab.click("Delete")
  expect your_streets(tab) == ["Drip Road"]
  tab.click("Edit Drip Road")
  expect value_in(tab, "Width") == "40.5"
}

test "with twenty streets, the page says that there's no room" {
  tab = open_game()
  store_shelf(tab, shelf_of(19))
  build_copy(tab)
  tab.click("Streets")
  expect your_streets(tab).size == 20 and tab.is_disabled("Build a street")
  expect tab.has_text(css(".yours"), "There's no room for more than 20 streets.")
}
