// Steps and questions that the page tests share.
import json
import test_tabs { BrowserTab, css, open_tab, role, wait }
import ./rules/car { Controls }
import ./rules/shelf { Shelf }

// Every frame is really painted, so the tests use a small window and few frames. Tabs in one
// browser share its storage.
pub fn open_game(address: Str = "/", browser: Str = "tab") -> BrowserTab {
  tab = open_tab(address, browser: browser)
  tab.resize(900, 600)
  tab.set_frame_rate(10)
  wait(300ms)
  tab
}

pub fn open_as_friend(address: Str) -> BrowserTab { open_game(address: address, browser: "friend") }

pub fn hold(tab: BrowserTab, key: Str, time: Duration) {
  tab.key_down(key)
  wait(time)
  tab.key_up(key)
}

pub fn marker_texts(tab: BrowserTab) -> List<Text> { tab.texts(css("#markers li")) }

pub fn whereabouts(tab: BrowserTab) -> Text { tab.texts(css("#whereabouts")).join("") }

pub fn clock(tab: BrowserTab) -> Text { tab.texts(role(:timer)).join("") }

// The street's name, as the bar shows it.
pub fn title(tab: BrowserTab) -> Text { tab.texts(css(".bar hgroup p")).join("") }

pub fn go_to(tab: BrowserTab, street: Str) {
  tab.click("Streets")
  tab.click(css(".tile b", text: street))
  wait(300ms)
}

pub fn choose(tab: BrowserTab, change: Str) { tab.click(css(".choice b", text: change)) }

// Hops along Puddle Lane and onto its roof, waiting on each jet for `pause`.
pub fn finish_first_street(tab: BrowserTab, pause: Duration) {
  for _ in 0..4 {
    hold(tab, "right", 800ms)
    wait(pause)
  }
}

// Parks on Puddle Lane within par, by going along the road and under the duck.
pub fn finish_under_the_duck(tab: BrowserTab) {
  tab.key_down("down")
  hold(tab, "right", 5s)
  tab.key_up("down")
  hold(tab, "left", 300ms)
  wait(4s)
  hold(tab, "right", 800ms)
  wait(3s)
}

// Holds the keys for each of these controls in turn, for a tenth of a second each.
pub fn replay(tab: BrowserTab, log: [Controls]) {
  var held = List<Text>()
  for controls in log {
    keys = keys_for(controls)
    for key in held.filter(key => not keys.has(key)) { tab.key_up(key) }
    for key in keys.filter(key => not held.has(key)) { tab.key_down(key) }
    held = keys
    wait(100ms)
  }

  for key in held { tab.key_up(key) }
}

fn keys_for(controls: Controls) -> List<Text> {
  var keys = List<Text>()
  if controls.lean != :neither { keys.push(controls.lean.name) }
  if controls.wheels != :neither {
    keys.push(if controls.wheels == :left { "a" } else { "d" })
  }

  if controls.is_sunroof_open { keys.push("down") }
  keys
}

// Opens a fresh copy of the current street in the workshop.
pub fn build_copy(tab: BrowserTab) {
  tab.click("Streets")
  tab.click("Build a street")
}

pub fn open_workshop() -> BrowserTab {
  tab = open_game()
  build_copy(tab)
  tab
}

pub fn edit_from_list(tab: BrowserTab, name: Str) {
  tab.click("Streets")
  tab.click("Edit {name}")
}

// Opens Puddle Lane's copy in the workshop of a second tab.
pub fn open_second_workshop() -> BrowserTab {
  tab = open_game()
  edit_from_list(tab, "Puddle Lane")
  tab
}

// Starts a test drive on a fresh copy of Puddle Lane.
pub fn start_test_drive() -> BrowserTab {
  tab = open_workshop()
  tab.click("Test drive")
  tab
}

pub fn stored_shelf(tab: BrowserTab) -> Shelf {
  json.try_decode<Shelf>(tab.stored(:local, "streets") else "") else panic("nothing is saved")
}

// Saves the player's streets as another tab would.
pub fn store_shelf(tab: BrowserTab, shelf: Shelf, is_heard: Bool = true) {
  tab.store(:local, "streets", json.encode(shelf), is_heard: is_heard)
}

pub fn enter(tab: BrowserTab, field: Str, text: Str) {
  tab.type(role(:field, field), text)
  tab.press("enter")
}

pub fn value_in(tab: BrowserTab, field: Str) -> Text { tab.value(role(:field, field)) }

pub fn your_streets(tab: BrowserTab) -> List<Text> { tab.texts(css(".yours li b")) }

pub const first_markers: List<Text> = [
  "A open, 4.4 m", "B open, 5.1 m", "C open, 6.1 m", "D open, 7.3 m",
]

pub fn open_part(tab: BrowserTab, part: Str) { tab.click(role(:tab, part)) }

pub fn pick(tab: BrowserTab, field: Str, option: Str) { tab.type(role(:field, field), option) }

pub fn pick_pipe(tab: BrowserTab, name: Str) {
  open_part(tab, "Pipes")
  pick(tab, "Pipe", name)
}

pub fn set_supply(tab: BrowserTab, meters: Str) {
  open_part(tab, "Supply")
  enter(tab, "Supply", meters)
}

pub fn fault_texts(tab: BrowserTab) -> List<Text> { tab.texts(css(".faults li")) }

// The stars and the best time that the workshop shows.
pub fn score(tab: BrowserTab) -> (Int, Text) {
  (tab.count(css(".score .met")), tab.texts(css(".score small")).join(""))
}

// Earns all three stars on a street like Puddle Lane, and goes back to the workshop.
pub fn earn_three_stars(tab: BrowserTab) {
  tab.click("Test drive")
  finish_first_street(tab, 2500ms)
  tab.click("Edit street")
}

// Presses Copy link, and returns the link from its path on.
pub fn copied_address(tab: BrowserTab) -> Text {
  tab.click("Copy link")
  copied = tab.copied() else panic("nothing was copied")
  expect copied.starts_with("http") and copied.size < 2000
  "/#{copied.cut_text("/#").1 else panic("the link has no #")}"
}
