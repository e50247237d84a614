import ./game { ticks_a_second }
import ./pilot { drive_and_log, routes }
import ./streets { streets }

// The test driver's run along one of the eight streets, after a wait, and the game that it left.
pub fn piloted(number: Int, waiting_ticks: Int = 0) -> (Recording, Game) {
  var game = Game(streets[number]), run = Recording {}, log = List<Controls>()
  for _ in 0..waiting_ticks {
    _ = game.tick(Controls {})
    run.add_tick(Controls {})
  }

  expect drive_and_log(edit game, routes[number], edit log) is none
  for controls in log {
    for _ in 0..ticks_a_second / 10 { run.add_tick(controls) }
  }

  (run, game)
}

pub fn controls_in(hold: Hold) -> Controls { controls_for(hold.keys) }

test "a recording drives the very same run again, through plugs, valves and bursts" {
  number = each(0..streets.size)
  (run, game) = piloted(number, waiting_ticks: each(0, 37))
  expect game.is_parked and run.played_on(streets[number]) == game
}

test "ticks with the same controls are one hold" {
  var run = Recording {}
  for lean in [Side.neither, :neither, :left, :neither] { run.add_tick(Controls { lean }) }
  expect run.holds.map(hold => hold.ticks) == [2, 1, 1]
}

test "a run's time is the game's, whatever comes before the first move" (holds: List<(Keys, u8)>) {
  waiting = Hold { keys: keys_for(Controls {}), ticks: each(0, 37) }
  run = Recording {
    holds: [Hold { keys: 0, ticks: 0 }, waiting]
      + holds[..min(holds.size, 6)].map(((keys, ticks)) => Hold { keys, ticks }),
  }

  // The last street takes far longer than this to finish.
  expect run.timed_ticks() == run.played_on(streets[7]).ticks
}
