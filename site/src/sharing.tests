import json
import test_tabs { BrowserTab, css, wait }
import ./helpers {
  copied_address, earn_three_stars, edit_from_list, enter, finish_first_street,
  finish_under_the_duck, first_markers, hold, marker_texts, open_as_friend, open_game,
  open_workshop, pick, score, start_test_drive, store_shelf, stored_shelf, title, value_in,
  whereabouts, your_streets,
}
import ./rules/edits
import ./rules/faults { faults_in }
import ./rules/link { largest_parcel, padded_parcel, parcel_of, spoiled }
import ./rules/shelf { shelf_of }

with test_tabs

test "a link starts its street for a friend, and is kept once, with no stars" {
  set_time_limit(120s)
  maker = open_workshop()
  earn_three_stars(maker)
  pick(maker, "Time of day", "night")
  address = copied_address(maker)
  maker.close()

  tab = open_as_friend(address)
  expect title(tab) == "Puddle Lane" and marker_texts(tab) == first_markers
  expect tab.color_at(css("canvas"), 5.0, 5.0).b < 100 and tab.address() == "/"
  tab.click("Workshop")
  expect score(tab) == (0, "Not parked yet") and value_in(tab, "Time of day") == "night"
  expect copied_address(tab) == address

  tab.visit(address)
  expect tab.is_visible("Lean right")
  tab.click("Streets")
  expect your_streets(tab) == ["Puddle Lane"] and tab.is_enabled("Copy link")
}

test "a link that doesn't work says so, saves nothing and leaves the game playable" {
  set_time_limit(120s)
  codes = spoiled(link.pack(parcel_of(0))) + ["%E0%A4%A", "☔"]
  tab = open_as_friend("/#{codes[each(0..codes.size)]}")
  expect tab.is_visible("This link doesn't work.") and tab.stored_keys(:local).is_empty()
  hold(tab, "right", 800ms)
  wait(2s)
  expect title(tab) == "1. Puddle Lane" and whereabouts(tab) == "The car is on jet B."
}

test "one that's pasted over the workshop leaves that as it was" {
  tab = open_workshop()
  enter(tab, "Par", "20")
  tab.visit("/#puddle")
  expect tab.is_visible("This link doesn't work.") and tab.is_enabled("Undo")
}

test "three stars from two runs give no link, and one run after a wait and a plan does" {
  set_time_limit(240s)
  tab = start_test_drive()
  finish_first_street(tab, 4s)
  expect tab.texts(css(".goals .met")) == ["On the roof", "Duck rescued"]

  tab.click("Try again")
  finish_under_the_duck(tab)
  tab.click("Edit street")
  expect score(tab).0 == 3 and tab.is_disabled("Copy link")
  expect tab.has_text(css(".why"), "all three stars have to come in one run")

  // The window is small for the wait, since every frame is painted.
  tab.click("Test drive")
  tab.resize(320, 300)
  wait(60s)
  hold(tab, "right", 800ms)
  tab.press("p")
  hold(tab, "left", 2s)
  tab.press("p")
  for _ in 0..3 {
    wait(2500ms)
    hold(tab, "right", 800ms)
  }

  wait(2500ms)
  tab.resize(900, 600)
  expect tab.count(css(".why")) == 0
  expect title(open_as_friend(copied_address(tab))) == "Puddle Lane"
}

test "with twenty kept, a link's street is driven, and nothing is dropped or earned" {
  set_time_limit(120s)
  tab = open_game()
  saved = json.encode(shelf_of(20))
  tab.store(:local, "streets", saved)
  parcel = parcel_of(0)
  renamed = Parcel { ..parcel, layout: edits.after(parcel.layout, [:rename("Drip Road")]) }
  tab.visit("/#{link.pack(renamed)}")
  expect tab.is_visible("There's no room in Your streets, so this one isn't kept.")
  tab.press("r")
  finish_first_street(tab, 2500ms)
  expect title(tab) == "Drip Road"
    and tab.texts(css(".result button")) == ["Try again", "See all streets"]
  expect tab.texts(css(".why")) == ["This street isn't in Your streets, so this result isn't kept."]
  expect tab.stored(:local, "streets") == saved and tab.stored(:local, "records") is none
}

test "a link that opens in a second tab loses nothing of the first tab's work" {
  tab = open_workshop()
  enter(tab, "Name", "Drip Road")
  other = open_game(address: "/#{link.pack(parcel_of(2))}")
  enter(tab, "Name", "Drop Road")
  tab.click("Undo")
  other.click("Streets")
  expect your_streets(other) == ["Drip Road", "Market Day"]
}

test "the largest link is driven to its end, and refused" {
  set_time_limit(120s)
  parcel = largest_parcel()
  expect faults_in(parcel.layout).is_empty() and link.is_short_enough(parcel.run)
  expect open_as_friend("/#{link.pack(parcel)}").is_visible("This link doesn't work.")
}

fn open_mine() -> BrowserTab {
  tab = open_workshop()
  enter(tab, "Name", "Mine")
  tab
}

test "a link of 800 KB doesn't work, and isn't kept" {
  set_time_limit(120s)
  tab = open_mine()
  code = link.pack(padded_parcel(300_000, 0))
  expect code.size > 800_000
  tab.visit("/#{code}")
  expect tab.is_visible("This link doesn't work.")
  tab.click("Streets")
  expect your_streets(tab) == ["Mine"]
}

// Opens nineteen links like this one, and then expects an edit to be saved. Returns how many of
// them were kept.
fn crowd_out(tab: BrowserTab, parcel: Parcel) -> Int {
  for number in 1..=19 {
    layout = edits.after(parcel.layout, [:rename("Link {number}")])
    tab.visit("/#{link.pack(Parcel { ..parcel, layout })}")
    expect title(tab) == "Link {number}" or tab.is_visible("This link doesn't work.")
    expect not tab.is_visible("Your changes couldn't be saved on this device.")
  }

  for width in ["36", "40"] {
    tab.reload()
    edit_from_list(tab, "Mine")
    expect value_in(tab, "Width") == width
    enter(tab, "Width", "40")
  }

  tab.click("Streets")
  your_streets(tab).size - 1
}

test "after nineteen links of 91 KB, or of 3,000 changes of keys, an edit is still saved" {
  set_time_limit(120s)
  (holds, kept) = each((34_018, 0), (3001, 19))
  expect crowd_out(open_mine(), padded_parcel(holds, 34_000)) == kept
}

test "runs that filled storage before there was a limit give up their room, and no street is lost" {
  set_time_limit(120s)
  tab = open_mine()
  var shelf = stored_shelf(tab)
  padded = padded_parcel(34_018, 34_000)
  for _ in 0..7 { _ = shelf.add(padded.layout, run: copy padded.run) }
  store_shelf(tab, shelf)
  tab.click("Streets")
  expect tab.count(css(".yours button:disabled")) == 8
  tab.click("Close")

  // The first of the seven takes this link's run in place of its own.
  tab.visit("/#{link.pack(padded_parcel(3001, 34_000))}")
  tab.reload()
  tab.click("Streets")
  expect your_streets(tab).size == 8 and tab.count(css(".yours button:disabled")) == 7
  expect tab.stored_keys(:local) == ["streets"]
  expect (tab.stored(:local, "streets") else "").size < 100_000
}
