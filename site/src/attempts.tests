// Driving a built street while another tab changes it.
import test_tabs { BrowserTab, css }
import ./helpers {
  enter, fault_texts, finish_first_street, marker_texts, open_second_workshop, open_workshop, score,
  set_supply,
}

with test_tabs

const changed_or_deleted = "This street has been changed or deleted, so this result isn't kept."

fn reasons(tab: BrowserTab) -> List<Text> { tab.texts(css(".result .why")) }

fn start_test_drive() -> BrowserTab {
  tab = open_workshop()
  tab.click("Test drive")
  tab
}

test "a restart is on the street as another tab has left it, or in the workshop if it has a fault" {
  set_time_limit(120s)
  tab = start_test_drive()
  other = open_second_workshop()
  set_supply(other, "11")
  tab.press("r")
  expect marker_texts(tab) == ["A open, 4.5 m", "B open, 5.2 m", "C open, 6.2 m", "D open, 7.4 m"]
  finish_first_street(tab, 2500ms)
  expect tab.count(css(".goals .met")) == 3 and score(other).0 == 3
  expect reasons(tab).is_empty() and tab.is_enabled("Copy link") and other.is_enabled("Copy link")

  set_supply(other, "5")
  tab.click("Try again")
  expect tab.is_disabled("Test drive") and fault_texts(tab) == fault_texts(other)
  expect fault_texts(tab).size == 1 and fault_texts(tab)[0].contains("starting jet")
}

test "an attempt goes by par as it now is, and its card says if another edit has cost the result" {
  set_time_limit(240s)
  tab = start_test_drive()
  other = open_second_workshop()
  enter(other, "Par", "18")
  expect tab.texts(css(".clock small")) == ["par 18 s"]
  finish_first_street(tab, 4s)
  expect tab.texts(css(".goals .met")) == ["On the roof", "Duck rescued", "17.3 s (par 18)"]
  expect reasons(tab).is_empty()

  tab.click("Try again")
  enter(other, "Width", "36.1")
  finish_first_street(tab, 2500ms)
  expect reasons(tab) == [changed_or_deleted] and score(other) == (0, "Not parked yet")
}
