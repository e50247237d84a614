import test_tabs { css, wait }
import ./helpers {
  clock, finish_first_street, finish_under_the_duck, go_to, hold, marker_texts, open_game, replay,
  whereabouts,
}
import ./rules/car { Controls }
import ./rules/game { Game }
import ./rules/pilot { drive_and_log, routes }
import ./words

with test_tabs

test "parking shows the result, saves it and leads to the next street" {
  set_time_limit(120s)
  tab = open_game()
  finish_first_street(tab, 2500ms)
  expect whereabouts(tab) == "The car is parked on the roof."
  time = clock(tab)
  expect tab.texts(css(".goals .met")) == ["On the roof", "Duck rescued", "{time} (par 15)"]
  wait(1s)
  expect clock(tab) == time

  tab.press("enter")
  expect tab.is_visible("2. Plughole Parade") and not tab.is_visible("Parked!")
  tab.reload()
  expect tab.is_visible("2. Plughole Parade")
  tab.click("Streets")
  expect tab.texts(css(".tile small"))[..2] == ["Best {time}", "Not parked yet"]
  expect tab.is_visible("3 of 24 stars")
}

test "the last street's result leads to the list, since there's no next street" {
  set_time_limit(240s)
  var game = Game(streets[7]), log = List<Controls>()
  expect drive_and_log(edit game, routes[7], edit log) is none

  tab = open_game()
  go_to(tab, "8. Waterworks Tower")
  tab.press("r")
  replay(tab, log)
  wait(300ms)
  expect marker_texts(tab) == [
    "A blocked, cut off", "B blocked, cut off", "C open, cut off", "D blocked, cut off",
    "E open, cut off", "1 valve shut", "F open, 16.8 m",
  ]
  expect tab.texts(css(".result h2")) == ["The best space in town!"]
  expect tab.texts(css(".result button")) == ["Try again", "See all streets"]
  time = clock(tab)
  expect time == words.clock(game.ticks)
  expect tab.texts(css(".goals .met")) == ["On the roof", "Duck rescued", "{time} (par 55)"]

  tab.press("enter")
  expect tab.is_visible("3 of 24 stars") and tab.texts(css(".tile small"))[7] == "Best {time}"
}

test "a slow finish misses the star for par" {
  set_time_limit(120s)
  tab = open_game()
  finish_first_street(tab, 5s)
  expect tab.texts(css(".goals .met")) == ["On the roof", "Duck rescued"]
  tab.click("Try again")
  expect whereabouts(tab) == "The car is on jet A."
}

test "the list shows each street's own stars" {
  tab = open_game()
  tab.store(:local, "records", `{"by_street":{"Market Day":{"ticks":9000,"has_duck":true}}}`)
  tab.click("Streets")
  expect tab.is_visible("2 of 24 stars") and tab.count(css(".tile .met")) == 2
  expect tab.count(css("li:nth-child(3) .met")) == 2
  expect tab.texts(css(".tile small"))[2] == "Best 75.0 s"
}

test "records that can't be read count as none" {
  tab = open_game()
  tab.store(:local, "records", "puddle")
  tab.reload()
  tab.click("Streets")
  expect tab.is_visible("0 of 24 stars")
}

test "the game can be finished when storage is full" {
  set_time_limit(120s)
  tab = open_game()
  tab.set_storage_full(true)
  finish_first_street(tab, 2500ms)
  tab.click("Next street")
  hold(tab, "down", 4s)
  expect marker_texts(tab) == ["A blocked", "B open, 7.2 m", "C open, 6.8 m"]
}

test "the list pauses the game, and forgets the keys that were held" {
  tab = open_game()
  tab.key_down("d")
  wait(500ms)
  tab.click("Streets")
  time = clock(tab)
  wait(2s)
  tab.press("escape")
  expect clock(tab) == time and tab.attribute("Spin right", "aria-pressed") == "false"
  wait(500ms)
  expect clock(tab) != time
}

test "any street can be chosen" {
  tab = open_game()
  go_to(tab, "6. Dry Hill")
  expect marker_texts(tab) == [
    "1 valve shut", "A open, 10.5 m", "B open, 11.7 m", "C open, cut off", "D open, cut off",
    "E open, cut off",
  ]
}

test "the help opens by its key, and lists the shortcuts" {
  tab = open_game()
  tab.press("?")
  expect tab.is_visible("How to play") and tab.is_visible("Start this street again")
  expect tab.has_text(css(".help"), "blocking or opening a hole there moves no jet")
  tab.click("Close")
  expect not tab.is_visible("How to play")
}

test "a driver who blocks the only way out is told to restart" {
  tab = open_game()
  go_to(tab, "5. Stopcock Square")
  expect tab.has_text(css(".tip"), "Settle on a valve")
  hold(tab, "down", 4s)
  expect tab.has_text(css(".tip"), "High and dry!")
  tab.click("Restart")
  expect tab.has_text(css(".tip"), "Settle on a valve")
}

test "driving along the road, under the duck, misses its star" {
  set_time_limit(120s)
  tab = open_game()
  finish_under_the_duck(tab)
  expect tab.is_visible("Duck missed")
  expect tab.texts(css(".goals .met")) == ["On the roof", "{clock(tab)} (par 15)"]
}

test "a driver who overshoots the bay is told the way back, and can park" {
  set_time_limit(120s)
  tab = open_game()
  hold(tab, "right", 8s)
  wait(2s)
  expect whereabouts(tab) == "The car is on its wheels."
  expect tab.texts(css(".tip")) == ["Nearly! Drive left (←), and stop under PARK HERE."]
  hold(tab, "left", 600ms)
  wait(2s)
  expect tab.is_visible("Parked!")
}
