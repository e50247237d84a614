import test_tabs { BrowserTab, css, role, wait }
import ./helpers { choose, clock, go_to, hold, marker_texts, open_game }

with test_tabs

fn outcomes(tab: BrowserTab) -> List<Text> { tab.texts(css(".choice small")) }

test "a plan predicts the jets, changes nothing, and comes true" {
  set_time_limit(120s)
  tab = open_game()
  go_to(tab, "2. Plughole Parade")
  tab.press("p")
  expect tab.has_text(role(:status), "would be 3.2 m short of the roof.")
  choose(tab, "Block A")
  expect outcomes(tab) == ["blocked", "7.2 m", "6.8 m"]
  choose(tab, "Block B")
  expect tab.has_text(role(:status), "would clear the roof by 1.6 m. That'll do.")
  choose(tab, "Block B")
  expect marker_texts(tab) == ["A open, 5.8 m", "B open, 5.0 m", "C open, 4.6 m"]

  tab.click("Drive on")
  hold(tab, "down", 4s)
  expect marker_texts(tab) == ["A blocked", "B open, 7.2 m", "C open, 6.8 m"]

  tab.click("Plan")
  expect tab.count(css(".choice[aria-pressed=true]")) == 0
  choose(tab, "Unplug A")
  expect outcomes(tab) == ["5.8 m", "5.0 m", "4.6 m"]
}

test "a plan can turn a valve and burst a crack" {
  tab = open_game()
  go_to(tab, "8. Waterworks Tower")
  tab.click("Plan")
  expect tab.has_text(role(:status), "There'd be no jet beside the garage.")
  choose(tab, "Shut valve 1")
  choose(tab, "Burst F")
  expect outcomes(tab)[4..] == ["cut off", "valve shut", "16.8 m"]
  expect tab.has_text(role(:status), "by 2.3 m.")
}

test "a jet on a hill is measured against the roof from where it ends" {
  tab = open_game()
  go_to(tab, "6. Dry Hill")
  tab.click("Plan")
  choose(tab, "Open valve 1")
  expect outcomes(tab)[5] == "3.7 m" and tab.has_text(role(:status), "3.2 m short")
}

test "planning stops the clock, and a restart ends the plan" {
  tab = open_game()
  hold(tab, "d", 300ms)
  tab.press("p")
  time = clock(tab)
  hold(tab, "down", 3s)
  expect clock(tab) == time and marker_texts(tab)[0] == "A open, 4.4 m"
  expect tab.is_visible("Drive on")
  tab.press("r")
  expect not tab.is_visible("Drive on") and tab.is_visible("Lean left")
}

test "marks on a long street don't follow the player to a short one" {
  tab = open_game()
  go_to(tab, "7. Eggshell Row")
  tab.press("p")
  choose(tab, "Block A")
  go_to(tab, "2. Plughole Parade")
  tab.press("p")
  expect outcomes(tab) == ["5.8 m", "5.0 m", "4.6 m"]
}

test "reading the help keeps the plan, and the game stays paused" {
  tab = open_game()
  hold(tab, "d", 300ms)
  tab.press("p")
  choose(tab, "Block A")
  time = clock(tab)
  tab.press("?")
  tab.press("escape")
  wait(1s)
  expect clock(tab) == time
  expect tab.texts(css(".choice[aria-pressed=true] b")) == ["Block A"]
}

test "opening any dialog and closing it again leaves the page as it was" {
  set_time_limit(120s)
  tab = open_game()
  hold(tab, "d", 300ms)
  if each(false, true) {
    tab.press("p")
    choose(tab, "Block B")
  }

  before = tab.screen()
  tab.click(each("Help", "Streets"))
  wait(500ms)
  if each(false, true) { tab.press("escape") } else { tab.click("Close") }
  expect tab.screen() == before
}

test "on any screen, all of the banner shows, beside the street, and a pick moves neither" {
  set_time_limit(120s)
  tab = open_game()
  go_to(tab, "8. Waterworks Tower")
  for (width, height) in [(320, 568), (390, 844), (568, 320), (760, 490), (844, 390), (1366, 650)] {
    tab.resize(width, height)
    tab.press("p")
    street = tab.bounding_box(css("canvas"))
    for change in ["Burst F", "Shut valve 1"] {
      choose(tab, change)
      banner = tab.bounding_box(role(:status))
      expect not banner.overlaps(street) and not tab.overflows_horizontally(role(:status))
      expect banner.x >= 0.0 and banner.x + banner.width <= F64(width)
      expect tab.bounding_box(css("canvas")) == street
    }

    tab.press("p")
  }
}
