// The player's own streets, as they're kept in the browser. Each change is made to the newest saved
// shelf, since a link usually opens in a second tab.
import storage
import ./rules/game { Game }
import ./rules/layout { Layout }
import ./rules/link { Parcel, is_worth_keeping }
import ./rules/recording { Recording }
import ./rules/records { record_of }
import ./rules/shelf { Kept, Shelf }

live saved = storage.slot("streets", Shelf())

pub live shelf = @saved.value

pub fn add(layout: Layout) -> Int? { @saved.change(it => it.add(layout)) }

pub fn receive(parcel: Parcel) -> Kept? { @saved.change(it => it.receive(parcel)) }

pub fn put(version: Kept) { @saved.change(it => it.put(version)) }

// `run` is all that the driver did in `game`, which has just been finished.
pub fn add_result(id: Int, driven: Layout, game: Game, run: Recording) {
  to_keep = if is_worth_keeping(run, game) { some(copy run) } else { none }
  @saved.change(it => it.add_result(id, driven.course, record_of(game), to_keep))
}

pub fn remove(id: Int) { @saved.change(it => it.remove(id)) }
