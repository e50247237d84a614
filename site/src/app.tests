import test_tabs { css, wait }
import ./helpers { clock, first_markers, go_to, hold, marker_texts, open_game, whereabouts }

with test_tabs

test "the page opens with the car afloat, and the clock waits for the driver" {
  tab = open_game()
  wait(2s)
  expect tab.is_visible("1. Puddle Lane") and tab.is_visible("par 15 s")
  expect marker_texts(tab) == first_markers
  expect whereabouts(tab) == "The car is on jet A." and clock(tab) == "0.0 s"
}

test "a lean carries the car to the next jet" {
  tab = open_game()
  hold(tab, "right", 800ms)
  wait(2s)
  expect whereabouts(tab) == "The car is on jet B."
  expect clock(tab) is "2.8 s" | "2.9 s"
}

test "the sunroof sinks the car onto its hole, which raises the rest, and R starts again" {
  set_time_limit(120s)
  tab = open_game()
  hold(tab, each("down", "s"), 3s)
  expect marker_texts(tab) == ["A blocked", "B open, 6.9 m", "C open, 7.4 m", "D open, 8.2 m"]
  tab.press("r")
  expect marker_texts(tab) == first_markers and clock(tab) == "0.0 s"
}

fn is_lit(tab: test_tabs.BrowserTab, pad: Str) -> Bool {
  tab.attribute(pad, "aria-pressed") == "true"
}

test "two keys for one control hold it until both are let go" {
  tab = open_game()
  tab.key_down("s")
  hold(tab, "down", 100ms)
  expect is_lit(tab, "Open sunroof")
  tab.key_up("s")
  expect not is_lit(tab, "Open sunroof")
}

test "letting go of a key ends what it began, whatever Shift has done meanwhile" {
  starts_shifted = each(false, true)
  tab = open_game()
  if starts_shifted { tab.key_down("shift") }
  tab.key_down("d")
  if starts_shifted { tab.key_up("shift") } else { tab.key_down("shift") }
  expect is_lit(tab, "Spin right")
  tab.key_up("d")
  expect not is_lit(tab, "Spin right")
}

// A Mac never reports a key that's let go while ⌘ is down.
test "pressing ⌘ lets go of the keys" {
  tab = open_game()
  tab.key_down("d")
  expect is_lit(tab, "Spin right")
  tab.key_down("meta")
  expect not is_lit(tab, "Spin right")
}

test "leaning both ways at once does nothing" {
  tab = open_game()
  tab.key_down("left")
  hold(tab, "right", 1s)
  expect whereabouts(tab) == "The car is on jet A." and clock(tab) == "0.0 s"
}

test "leaving the window lets go of the keys" {
  tab = open_game()
  tab.key_down("d")
  expect is_lit(tab, "Spin right")
  tab.hide()
  tab.show()
  expect not is_lit(tab, "Spin right")
}

test "a pad works while it's held, and lets go wherever the pointer does" {
  tab = open_game()
  tab.point_at("Lean right", 10.0, 10.0)
  tab.pointer_down()
  wait(800ms)
  tab.point_at(css("canvas"), 10.0, 10.0)
  tab.pointer_up()
  wait(2s)
  expect whereabouts(tab) == "The car is on jet B."
}

test "two fingers hold two pads, until the touch is interrupted" {
  tab = open_game()
  tab.finger_down("Spin left", 10.0, 10.0)
  tab.finger_down("Open sunroof", 10.0, 10.0, finger: 2)
  expect is_lit(tab, "Spin left") and is_lit(tab, "Open sunroof")
  tab.cancel_touch()
  expect not is_lit(tab, "Spin left") and not is_lit(tab, "Open sunroof")
}

test "muting is remembered" {
  tab = open_game()
  tab.click("Mute")
  tab.reload()
  expect tab.is_visible("Unmute")
  tab.press("m")
  hold(tab, "down", 3s)
  expect tab.is_visible("Mute") and tab.browser_messages().is_empty()
}

test "the page fits a phone, whether driving or planning" {
  set_time_limit(120s)
  tab = open_game()
  go_to(tab, "8. Waterworks Tower")
  (width, height) = each((360, 700), (700, 360))
  tab.resize(width, height)
  for _ in 0..2 {
    for box in tab.bounding_boxes(css("button")) {
      expect box.x >= 0.0 and box.x + box.width <= F64(width) and box.y + box.height <= F64(height)
    }

    tab.press("p")
  }
}

test "random clicking and typing breaks nothing" {
  set_time_limit(120s)
  open_game().run_random_steps(40)
}

test "on the road, the wheels drive the way that they spin" {
  set_time_limit(120s)
  tab = open_game()
  hold(tab, "down", 3s)
  hold(tab, "d", 1200ms)
  wait(2s)
  expect whereabouts(tab) == "The car is on jet B."
}

test "time in another tab doesn't count" {
  tab = open_game()
  hold(tab, "d", 500ms)
  tab.hide()
  wait(60s)
  tab.show()
  wait(200ms)
  expect clock(tab) is "0.6 s" | "0.7 s" | "0.8 s"
}

test "a lean that's held while leaving the plan carries the car to the next jet" {
  tab = open_game()
  tab.press("p")
  tab.key_down("right")
  tab.press("p")
  wait(800ms)
  tab.key_up("right")
  wait(2s)
  expect whereabouts(tab) == "The car is on jet B."
}

// At each step, a key or a finger goes down or up, or the plan opens or closes.
test "whatever happens around a plan, a control is on just while it's held" {
  set_time_limit(120s)
  steps = each(
    "key plan plan",
    "plan key plan",
    "key plan key plan",
    "plan key key plan",
    "finger plan finger plan",
    "key finger plan finger plan",
  )

  tab = open_game()
  var is_key_down = false, is_finger_down = false
  for step in steps.split(' ') {
    if step == "plan" { tab.press("p") }
    if step == "key" {
      if is_key_down { tab.key_up("d") } else { tab.key_down("d") }
      is_key_down = not is_key_down
    }

    if step == "finger" {
      if is_finger_down { tab.finger_up() } else { tab.finger_down("Spin right", 10.0, 10.0) }
      is_finger_down = not is_finger_down
    }
  }

  expect is_lit(tab, "Spin right") == is_key_down
}

test "on any screen, no button covers the street, whether driving or planning" {
  set_time_limit(120s)
  tab = open_game()
  go_to(tab, "7. Eggshell Row")
  for (width, height) in [(360, 700), (640, 300), (740, 360), (930, 430), (1366, 650)] {
    tab.resize(width, height)
    for _ in 0..2 {
      street = tab.bounding_box(css("canvas"))
      expect street.height > F64(height) / 2.0
      expect not tab.bounding_boxes(css("button")).any(button => button.overlaps(street))
      tab.press("p")
    }
  }
}
