// The records, as they're kept in the browser.
import storage
import ./rules/game { Game }
import ./rules/records { Records, record_of }

live saved = storage.slot("records", Records {})

pub live best = @saved.value

pub fn save(game: Game) {
  (name, run) = (copy game.street.name, record_of(game))
  @saved.change(it => it.add(name, run))
}
