// Driving a built street while another tab changes it.
import random
import test_tabs { BrowserTab, css }
import ./helpers {
  enter, fault_texts, finish_first_street, marker_texts, open_second_workshop, open_workshop, score,
  set_supply, start_test_drive, store_shelf, stored_shelf, title,
}
import ./rules/edits { Edit, after, edited, random_edit }
import ./rules/faults { faults_in }
import ./rules/layout { readings }
import ./rules/shelf { Kept, Shelf }

with test_tabs

const changed_or_deleted = "This street has been changed or deleted, so this result isn't kept."

fn reasons(tab: BrowserTab) -> List<Text> { tab.texts(css(".result .why")) }

test "a restart is on the street as another tab has left it, or in the workshop if it has a fault" {
  set_time_limit(120s)
  tab = start_test_drive()
  other = open_second_workshop()
  set_supply(other, "11")
  tab.press("r")
  expect marker_texts(tab) == ["A open, 4.5 m", "B open, 5.2 m", "C open, 6.2 m", "D open, 7.4 m"]
  finish_first_street(tab, 2500ms)
  expect tab.count(css(".goals .met")) == 3 and score(other).0 == 3
  expect reasons(tab).is_empty() and tab.is_enabled("Copy link") and other.is_enabled("Copy link")

  set_supply(other, "5")
  tab.click("Try again")
  expect tab.is_disabled("Test drive") and fault_texts(tab) == fault_texts(other)
  expect fault_texts(tab).size == 1 and fault_texts(tab)[0].contains("starting jet")
}

test "an attempt goes by par as it now is, and its card says if another edit has cost the result" {
  set_time_limit(240s)
  tab = start_test_drive()
  other = open_second_workshop()
  enter(other, "Par", "18")
  expect tab.texts(css(".clock small")) == ["par 18 s"]
  finish_first_street(tab, 4s)
  expect tab.texts(css(".goals .met")) == ["On the roof", "Duck rescued", "17.3 s (par 18)"]
  expect reasons(tab).is_empty()

  tab.click("Try again")
  enter(other, "Width", "36.1")
  finish_first_street(tab, 2500ms)
  expect reasons(tab) == [changed_or_deleted] and score(other) == (0, "Not parked yet")
}

test "a name that's given in another tab costs no result, and shows from the next attempt on" {
  set_time_limit(120s)
  tab = start_test_drive()
  other = open_second_workshop()
  enter(other, "Name", "Drip Road")
  expect title(tab) == "Puddle Lane"
  finish_first_street(tab, 2500ms)
  expect tab.count(css(".goals .met")) == 3 and reasons(tab).is_empty()
  expect tab.is_enabled("Copy link") and score(other) == (3, "Best 12.8 s")
  tab.click("Try again")
  expect title(tab) == "Drip Road"
}

// What another tab would save after this edit to the first street.
fn edited_shelf(take shelf: Shelf, change: Edit) -> Shelf {
  shelf.put(Kept { id: 1, layout: after(shelf.streets[0].layout, [change]) })
  shelf
}

test "whatever has been saved elsewhere, a new attempt is on the street as it's saved" {
  set_time_limit(120s)
  tab = start_test_drive()
  var dice = random.new(1), shelf = stored_shelf(tab), faulty = 0
  for turn in 0..24 {
    was = copy shelf.streets[0].layout
    layout = edited(was, random_edit(edit dice, was.course)) catch _ { continue }
    shelf.put(Kept { id: 1, layout })

    // A tab that was frozen may not have heard.
    store_shelf(tab, shelf, is_heard: turn % 2 == 0)
    if turn % 3 == 0 { tab.click("Restart") } else { tab.press("r") }
    expect marker_texts(tab) == readings(layout)
    expect fault_texts(tab).size == faults_in(layout).size
    if not faults_in(layout).is_empty() {
      faulty += 1
      shelf.put(Kept { id: 1, layout: was })
      store_shelf(tab, shelf)
      tab.click("Test drive")
    }

    expect tab.texts(css(".clock small")) == ["par {shelf.streets[0].layout.course.par} s"]
  }

  expect faulty > 0
  shelf.remove(1)
  store_shelf(tab, shelf)
  tab.press("r")
  expect title(tab) == "1. Puddle Lane" and tab.is_visible("Your streets")
}

test "whatever is saved elsewhere, in a drive or after it, the result is kept or the card says not" {
  set_time_limit(120s)
  tab = start_test_drive()
  tab.resize(400, 400)
  untouched = stored_shelf(tab)
  meanwhile = each(
    edited_shelf(untouched, :rename("Drip Road")),
    edited_shelf(untouched, :set(:duck_height, 700)),
    Shelf(),
  )

  store_shelf(tab, meanwhile, is_heard: false)
  finish_first_street(tab, 2500ms)
  parked = stored_shelf(tab)
  expect_card_to_be_true(tab)

  // The last two are an edit that's typed back, which clears the stars, and Undo.
  var later = List<Shelf>()
  if not parked.streets.is_empty() {
    changes: List<Edit> = [:set(:par, 5), :set_hour(:night), :set(:supply, 1100), :add_pipe(0)]
    later = changes.map(change => edited_shelf(parked, change))
  }

  for shelf in later + [Shelf(), untouched, parked] {
    store_shelf(tab, shelf)
    expect_card_to_be_true(tab)
  }
}

// Only one drive has been made, so a best time can only be that drive's.
fn expect_card_to_be_true(tab: BrowserTab) {
  if stored_shelf(tab).get(1) is some(kept) and kept.best is not none {
    expect not reasons(tab).has(changed_or_deleted)
    expect tab.count(css(".goals .met")) == kept.stars()
  } else {
    expect reasons(tab) == [changed_or_deleted]
  }
}

test "with storage full, the street is driven as it was edited, and the card says what's lost" {
  set_time_limit(120s)
  tab = open_workshop()
  tab.set_storage_full(true)
  set_supply(tab, "11")
  tab.click("Test drive")
  tab.press("r")
  expect marker_texts(tab)[0] == "A open, 4.5 m"
  tab.resize(400, 400)

  // The usual notice isn't shown again while saves go on failing.
  tab.click("Dismiss")
  finish_first_street(tab, 2500ms)
  expect reasons(tab)
    == ["Your streets couldn't be saved on this device, so this result isn't kept."]
}
