// The records, as they're kept in the browser.
import storage
import ./rules/game { Game }
import ./rules/records { Record, Records }

live saved = storage.slot("records", Records {})

pub live best = @saved.value

pub fn record_of(game: Game) -> Record { Record { ticks: game.ticks, has_duck: game.has_duck } }

pub fn save(game: Game) {
  (name, run) = (copy game.street.name, record_of(game))
  @saved.change(it => it.add(name, run))
}
