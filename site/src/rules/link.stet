// The part of a link that holds a street, and a run that shows that it can be done.
//
// A run is good for a link if it meets three conditions. It `is_short_enough`, it
// `parks_with_duck`, and it's within par. Par can change, so `run_to_keep` keeps one that meets the
// first two, and `is_timed_within_par` says whether that can be sent now. `open` checks all three
// afresh.
import bytes { Bytes }
import codec
import ./faults { faults_in, is_sound }
import ./game { Game, ticks_a_second, ticks_in }
import ./layout { Layout }
import ./recording { Recording }
import ./records { record_of }

// Opening a link drives its run again, the wait before the first move included.
const most_ticks = 5 * 60 * ticks_a_second

// A link's run is stored with its street, so twenty runs have to leave room for editing.
const most_key_changes = 3000

pub data Parcel { layout: Layout, run: Recording }
Parcel is Bytes

pub fn pack(parcel: Parcel) -> Text { codec.base64_url(bytes.encode(parcel)) }

fn unpack(code: Str) -> Parcel? {
  bytes.try_decode<Parcel>(try codec.from_base64_exact(code, codec.base64_url_safe))
}

pub fn is_short_enough(run: Recording) -> Bool {
  claim result == (takes_five_minutes_at_most(run) and changes_keys_3000_times_at_most(run))

  run.holds.size <= most_key_changes + 1 and run.holds.sum(hold => i128(hold.ticks)) <= most_ticks
}

fn parks_with_duck(game: Game) -> Bool { game.is_parked and game.has_duck }

// The run, if there's a par at which it would be good for a link. `game` is as the run left it.
pub fn run_to_keep(run: Recording, game: Game) -> Recording? {
  if is_short_enough(run) and parks_with_duck(game) { run } else { none }
}

// A kept run isn't driven again, so this reads its time from its keys.
pub fn is_timed_within_par(run: Recording, layout: Layout) -> Bool {
  run.timed_ticks() <= layout.course.par * ticks_a_second
}

// The claims give the two limits themselves, apart from the constants above, so that a slip in one
// of those fails a proof.
spec fn takes_five_minutes_at_most(run: Recording) -> Bool {
  run.holds.sum(hold => hold.ticks) <= ticks_in(5 * 60)
}

// Each hold after the first counts as a change of keys, even an empty or a repeated one.
spec fn changes_keys_3000_times_at_most(run: Recording) -> Bool { run.holds.size - 1 <= 3000 }

spec fn can_be_finished(parcel: Parcel) -> Bool {
  if not is_sound(parcel.layout) or not takes_five_minutes_at_most(parcel.run) { return false }
  game = parcel.run.played_on(parcel.layout.street())
  game.is_parked and game.has_duck and game.ticks <= ticks_in(parcel.layout.course.par)
}

// Returns none for a link that doesn't work. Anyone can write one, so nothing in it is trusted.
pub fn open(code: Str) -> Parcel? {
  // Any street that a link opens can be finished, with its duck and within par.
  claim if result is some(parcel) { can_be_finished(parcel) }

  // No link brings more than this to be stored. The rest of a parcel is bounded by its type.
  claim if result is some(parcel) { changes_keys_3000_times_at_most(parcel.run) }

  // A street arrives as it was read, and no other that can be finished is turned away.
  claim if unpack(code) is none { result is none }
  claim if unpack(code) is some(parcel) {
    (result == parcel) == (changes_keys_3000_times_at_most(parcel.run) and can_be_finished(parcel))
  }

  // No link can keep the page busy.
  claim before Recording.played_on(run, _) { takes_five_minutes_at_most(run) }

  parcel = try unpack(code)
  if not faults_in(parcel.layout).is_empty() or not is_short_enough(parcel.run) { return none }

  game = parcel.run.played_on(parcel.layout.street())
  is_within_par = record_of(game).is_within_par(parcel.layout.course.par)
  if parks_with_duck(game) and is_within_par { parcel } else { none }
}

pub proof fn reads_back(parcel: Parcel) { claim unpack(pack(parcel)) == parcel }
