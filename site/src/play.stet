// The game that's being played, and the clock that moves it on.
import ./effects { Effect }
import ./input
import ./rules/game { Game, ticks_a_second }
import ./rules/streets { streets }

// A hidden tab gets no frames, so a long gap between two counts as a short one.
const longest_frame = 0.1

pub var street_number = 0
pub var game = Game(streets[0])
pub var decorations = List<Effect>()

// Seconds of animation, and how much of that the game has yet to catch up with.
pub var time = 0.0
var time_owed = 0.0

pub fn start(number: Int) {
  @street_number = number
  @game = Game(streets[number])
  @decorations.clear()
}

pub fn restart() { start(@street_number) }

pub fn advance(frame_seconds: F64) {
  seconds = min(frame_seconds, longest_frame)
  @time += seconds
  @time_owed += seconds
  effects.age(edit @decorations, seconds)

  jets_before = @game.jets()
  while @time_owed > 0.0 {
    @time_owed -= 1.0 / F64(ticks_a_second)
    for event in @game.tick(input.controls) { effects.add(edit @decorations, event, @game) }
  }

  @decorations.append(effects.changes(jets_before, @game.jets()))
}
