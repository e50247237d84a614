// The game that's being played, and the clock that moves it on.
import ./effects { Effect }
import ./input
import ./rules/game { Event, Game, ticks_a_second }
import ./rules/layout { Layout }
import ./rules/recording { Recording }
import ./rules/street { Street }
import ./rules/streets { streets }
import ./saved_records
import ./saved_shelf
import ./sound

// A hidden tab gets no frames, so a long gap between two counts as a short one.
const longest_frame = 0.1

// The game only moves while the player is driving, with no dialog over it.
pub type Mode = driving | planning
pub type Dialog = streets | help

// Where an attempt takes place. A layout is the street as it was when the attempt began.
pub type Venue =
  // One of the eight streets.
  | numbered(Int)
  // One of the player's own.
  | kept(id: Int, layout: Layout)
  // A link's street that there was no room to keep.
  | unkept(layout: Layout)

pub var mode = Mode.driving
pub var dialog: Dialog? = none
pub var venue = next_up()
pub var game = Game(street_at(@venue))
pub var decorations = List<Effect>()
pub var run = Recording {}

// The street that's being driven, if it's one of the player's own.
pub live kept = if @venue is :kept(id, _) { saved_shelf.shelf.get(id) } else { none }

// The par that the page shows and judges by. Another tab may change it during an attempt, so the
// one that the street began with only counts if there's no saved one.
pub live par_seconds = @kept?.layout.course.par else @game.street.par_seconds

// Seconds of animation, and how much of that the game has yet to catch up with.
pub var time = 0.0
var time_owed = 0.0

pub fn next_up() -> Venue { :numbered(saved_records.records.next_up(streets)) }

fn street_at(place: Venue) -> Street {
  match place {
    :numbered(number) => streets[number]
    :kept(_, layout) | :unkept(layout) => layout.street()
  }
}

// Only navigation.stet calls this, since the street has to be checked and the workshop shut.
pub fn start(take next: Venue) {
  @game = Game(street_at(next))
  @venue = next
  @run = Recording {}
  @decorations.clear()
  @mode = :driving
  @dialog = none
}

// The plan takes the pads away, so they'd never hear a finger lift. Keys are still heard.
pub fn pause_or_resume() {
  @mode = if @mode == :planning { :driving } else { :planning }
  input.release_pads()
}

// A dialog keeps key presses to itself, so nothing that was held can be trusted afterward.
pub fn show(next: Dialog) {
  @dialog = next
  input.release_all()
}

pub fn close_dialog() { @dialog = none }

pub fn advance(frame_seconds: F64) {
  seconds = min(frame_seconds, longest_frame)
  @time += seconds
  effects.age(edit @decorations, seconds)
  if @mode != :driving or @dialog is not none { return }

  @time_owed += seconds
  jets_before = @game.jets()
  while @time_owed > 0.0 {
    @time_owed -= 1.0 / F64(ticks_a_second)
    if not @game.is_parked { @run.add_tick(input.controls) }
    for event in @game.tick(input.controls) { react_to(event) }
  }

  @decorations.append(effects.changes(jets_before, @game.jets()))
  sound.set_rush(0.02 * F64(jets_before.size).sqrt() + 0.012 * F64(@game.hits().size))
}

fn react_to(event: Event) {
  effects.add(edit @decorations, event, @game)
  sound.announce(event)
  if event != :parked { return }
  match @venue {
    :numbered(_) => saved_records.add_result(@game)
    :kept(id, layout) => saved_shelf.add_result(id, layout, @game, @run)
    :unkept(_) => {}
  }
}
