// The player's best on each street, and the stars that it earns.
import json { Json }
import ./game { Game, ticks_a_second }
import ./street { Street }

// The time and the duck, of one attempt or as the best of several.
pub data Record { ticks: Size, has_duck: Bool }
pub Record is Json

pub fn record_of(game: Game) -> Record { Record { ticks: game.ticks, has_duck: game.has_duck } }

// Records go by a street's name, so that streets can be added or reordered.
pub data Records { by_street: Map<Text, Record> = Map() }
pub Records is Json

// The time and the duck may come from different attempts.
pub fn Records.add(edit self, name: Str, record: Record) {
  // The attempt counts.
  claim @by_street.get(name) is some(best) and is_as_good(best, record)

  // Nothing that was earned is ever lost.
  claim every street, was in old @by_street {
    @by_street.get(street) is some(best) and is_as_good(best, was)
  }

  // Nothing is awarded that no attempt earned.
  claim every street, best in @by_street {
    was = (old @by_street).get(street)
    (was?.ticks == best.ticks or (street == name and record.ticks == best.ticks))
      and (was?.has_duck == best.has_duck or (street == name and record.has_duck == best.has_duck))
  }

  @by_street[name] = (@by_street.get(name) else record).best_with(record)
}

pub fn Record.best_with(self, other: Record) -> Record {
  Record { ticks: min(@ticks, other.ticks), has_duck: @has_duck or other.has_duck }
}

spec fn is_as_good(a: Record, b: Record) -> Bool {
  a.ticks <= b.ticks and (a.has_duck or not b.has_duck)
}

pub fn Record.is_within_par(self, par_seconds: Int) -> Bool {
  @ticks <= par_seconds * ticks_a_second
}

// There's one star for parking, one for the duck and one for par.
pub const stars_a_street = 3

pub fn Record.stars(self, par_seconds: Int) -> Int {
  1 + Int(@has_duck) + Int(@is_within_par(par_seconds))
}

pub fn Records.stars(self, street: Street) -> Int {
  best = @by_street.get(street.name) else return 0
  best.stars(street.par_seconds)
}

// The first street that hasn't been finished, or else the first of all.
pub fn Records.next_up(self, streets: [Street]) -> Int {
  streets.find_where(street => not @by_street.has(street.name)) else 0
}
