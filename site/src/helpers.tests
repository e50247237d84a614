// Steps and questions that the page tests share.
import test_tabs { BrowserTab, css, open_tab, role, wait }

// Every frame is really painted, so the tests use a small window and few frames.
pub fn open_game() -> BrowserTab {
  tab = open_tab("/")
  tab.resize(900, 600)
  tab.set_frame_rate(10)
  wait(300ms)
  tab
}

pub fn hold(tab: BrowserTab, key: Str, time: Duration) {
  tab.key_down(key)
  wait(time)
  tab.key_up(key)
}

pub fn marker_texts(tab: BrowserTab) -> List<Text> { tab.texts(css("#markers li")) }

pub fn whereabouts(tab: BrowserTab) -> Text { tab.texts(css("#whereabouts")).join("") }

pub fn clock(tab: BrowserTab) -> Text { tab.texts(role(:timer)).join("") }

pub fn go_to(tab: BrowserTab, street: Str) {
  tab.click("Streets")
  tab.click(css(".tile b", text: street))
  wait(300ms)
}

// Hops along Puddle Lane and onto its roof, waiting on each jet for `pause`.
pub fn finish_first_street(tab: BrowserTab, pause: Duration) {
  for _ in 0..4 {
    hold(tab, "right", 800ms)
    wait(pause)
  }
}
