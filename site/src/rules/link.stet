// The part of a link that holds a street, and a run that shows that it can be done.
import bytes { Bytes }
import codec
import ./faults { faults_in, is_sound }
import ./game { Game }
import ./layout { Layout }
import ./recording { Recording }
import ./records { record_of }

pub data Parcel { layout: Layout, run: Recording }
Parcel is Bytes

pub fn pack(parcel: Parcel) -> Text { codec.base64_url(bytes.encode(parcel)) }

fn unpack(code: Str) -> Parcel? {
  bytes.try_decode<Parcel>(try codec.from_base64_exact(code, codec.base64_url_safe))
}

// Whether a run that began at the street's start, and left this game, is one to put in a link if
// par allows.
pub fn is_worth_keeping(run: Recording, game: Game) -> Bool {
  run.fits_in_link() and game.is_parked and game.has_duck
}

fn is_worth_sending(run: Recording, game: Game) -> Bool {
  is_worth_keeping(run, game) and record_of(game).is_within_par(game.street.par_seconds)
}

spec fn can_be_finished(parcel: Parcel) -> Bool {
  if not is_sound(parcel.layout) or not parcel.run.is_within_five_minutes() { return false }
  game = parcel.run.played_on(parcel.layout.street())
  game.is_parked and game.has_duck and game.ticks <= parcel.layout.course.par * 120
}

// Returns none for a link that doesn't work. Anyone can write one, so nothing in it is trusted.
pub fn open(code: Str) -> Parcel? {
  // Any street that a link opens can be finished, with its duck and within par.
  claim if result is some(parcel) { can_be_finished(parcel) }

  // No link brings more than this to be stored. The rest of a parcel is bounded by its type.
  claim if result is some(parcel) { parcel.run.holds.size <= 3001 }

  // A street arrives as it was read, and no other that can be finished is turned away.
  claim if unpack(code) is none { result is none }
  claim if unpack(code) is some(parcel) {
    (result == parcel) == (parcel.run.holds.size <= 3001 and can_be_finished(parcel))
  }

  parcel = try unpack(code)

  // The run's length is checked before it's driven, so that no link can keep the page busy.
  if not faults_in(parcel.layout).is_empty() or not parcel.run.fits_in_link() { return none }

  game = parcel.run.played_on(parcel.layout.street())
  if is_worth_sending(parcel.run, game) { parcel } else { none }
}

pub proof fn reads_back(parcel: Parcel) { claim unpack(pack(parcel)) == parcel }
