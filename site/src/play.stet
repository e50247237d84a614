// The game that's being played, and the clock that moves it on.
import ./effects { Effect }
import ./input
import ./progress
import ./rules/game { Event, Game, ticks_a_second }
import ./rules/streets { streets }
import ./sound

// A hidden tab gets no frames, so a long gap between two counts as a short one.
const longest_frame = 0.1

// The game only moves while the player is driving, with no dialog over it.
pub type Mode = driving | planning
pub type Dialog = streets | help

pub var mode = Mode.driving
pub var dialog: Dialog? = none
pub var street_number = progress.best.next_up(streets)
pub var game = Game(streets[@street_number])

// The id of the street that's in the workshop, which takes the game's place on the page.
pub var building: Int? = none
pub var decorations = List<Effect>()

// Seconds of animation, and how much of that the game has yet to catch up with.
pub var time = 0.0
var time_owed = 0.0

pub fn start(number: Int) {
  @street_number = number
  @game = Game(streets[number])
  @decorations.clear()
  @mode = :driving
  @dialog = none
  @building = none
}

pub fn build(id: Int) {
  restart()
  @building = id
}

// The plan takes the pads away, so they'd never hear a finger lift. Keys are still heard.
pub fn pause_or_resume() {
  @mode = if @mode == :planning { :driving } else { :planning }
  input.release_pads()
}

// A dialog keeps key presses to itself, so nothing that was held can be trusted afterward.
pub fn show(next: Dialog) {
  @dialog = next
  input.release_all()
}

pub fn close_dialog() { @dialog = none }

pub fn restart() { start(@street_number) }

pub fn advance(frame_seconds: F64) {
  seconds = min(frame_seconds, longest_frame)
  @time += seconds
  effects.age(edit @decorations, seconds)
  if @mode != :driving or @dialog is not none { return }

  @time_owed += seconds
  jets_before = @game.jets()
  while @time_owed > 0.0 {
    @time_owed -= 1.0 / F64(ticks_a_second)
    for event in @game.tick(input.controls) { react_to(event) }
  }

  @decorations.append(effects.changes(jets_before, @game.jets()))
  sound.set_rush(0.02 * F64(jets_before.size).sqrt() + 0.012 * F64(@game.hits().size))
}

fn react_to(event: Event) {
  effects.add(edit @decorations, event, @game)
  sound.announce(event)
  if event == :parked { progress.save(@game) }
}
