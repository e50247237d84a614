// The records on the eight streets, as they're kept in the browser.
import storage
import ./rules/game { Game }
import ./rules/records { Records, record_of }

live saved = storage.slot("records", Records {})

pub live records = @saved.value

pub fn add_result(game: Game) {
  (name, record) = (copy game.street.name, record_of(game))
  @saved.change(it => it.add(name, record))
}
