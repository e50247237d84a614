// What a driver did at each tick since a street started. The game has no chance in it, and its
// arithmetic is the same on every machine, so this is enough to drive the same run again.
import ./car { Controls, Side }
import ./game { Game, jets_of }
import ./street { Street }

// A number for each way to hold the controls, which keeps a link short.
pub type Keys = Int where 0 <= it < 18

fn keys_for(controls: Controls) -> Keys {
  claim controls_for(result) == controls

  Int(controls.lean) * 6 + Int(controls.wheels) * 2 + Int(controls.is_sunroof_open)
}

fn controls_for(keys: Keys) -> Controls {
  Controls {
    lean: Side.all[keys / 6],
    wheels: Side.all[keys / 2 % 3],
    is_sunroof_open: keys % 2 == 1,
  }
}

pub data Hold { keys: Keys, ticks: Size }

// The wait before the first move is here too, since the car bobs on its jet meanwhile.
pub data Recording { holds: List<Hold> = [] }

pub fn Recording.add_tick(edit self, controls: Controls) {
  keys = keys_for(controls)
  if @holds.last()?.keys != keys { @holds.push(Hold { keys, ticks: 0 }) }
  @holds[@holds.size - 1].ticks += 1
}

// The run's time by the game's clock, which starts at the first move. The page's recordings end as
// the car parks. One that was made to go on after that seems slower than it was, and never quicker.
pub fn Recording.timed_ticks(self) -> i128 {
  claim result == time_of(@holds)

  var ticks: i128 = 0
  for hold in @holds {
    if ticks > 0 or controls_for(hold.keys) != Controls {} { ticks += hold.ticks }
  }

  ticks
}

spec fn time_of(holds: [Hold]) -> Int {
  claim result >= 0

  last = holds.last() else return 0
  earlier = time_of(holds[..holds.size - 1])
  if earlier == 0 and controls_for(last.keys) == Controls {} { 0 } else { earlier + last.ticks }
}

// The game as this run leaves it.
pub fn Recording.played_on(self, street: Street) -> Game {
  claim identical(result.street, street)

  // The time that's read from a run is the game's own, whose clock stops when the car parks.
  claim has_counted(result, time_of(@holds))

  var game = Game(street)
  var network = game.network, jets = game.jets()
  for at, hold in @holds {
    invariant network == game.network and identical(jets, jets_of(game.street, game.network))

    spec earlier = time_of(@holds[..at])
    spec is_waiting = earlier == 0 and controls_for(hold.keys) == Controls {}
    for tick in 0..hold.ticks {
      invariant has_counted(game, if is_waiting { 0 } else { earlier + tick })

      _ = game.tick_among(jets, controls_for(hold.keys))
      if game.network != network { (network, jets) = (game.network, game.jets()) }
    }
  }

  game
}

spec fn has_counted(game: Game, ticks: Int) -> Bool {
  game.ticks == ticks or (game.is_parked and game.ticks < ticks)
}
