// The player's own streets, as they're kept in the browser. Each change is made to the newest saved
// shelf, since a link usually opens in a second tab.
import storage
import ./rules/game { Game }
import ./rules/layout { Layout }
import ./rules/link { Parcel, is_worth_keeping }
import ./rules/recording { Recording }
import ./rules/records { record_of }
import ./rules/shelf { Kept, Shelf }

live saved = storage.slot("streets", Shelf())

pub live shelf = @saved.value.without_long_runs()

// While this is true, the shelf has changes that a reload would lose.
pub live has_failed = @saved.has_failed

// A tab that was frozen may not have heard of another's edit, so this reads storage again.
pub fn newest_layout(id: Int) -> Layout? {
  @saved.read_again()
  @shelf.get(id)?.layout
}

fn change<R: Owned>(make_change: pure fn(edit Shelf) -> R) -> R {
  @saved.change(it => {
    it = it.without_long_runs()
    make_change(edit it)
  })
}

pub fn add(layout: Layout) -> Int? { change(it => it.add(layout)) }

pub fn receive(parcel: Parcel) -> Kept? { change(it => it.receive(parcel)) }

pub fn put(version: Kept) { change(it => it.put(version)) }

// `run` is all that the driver did in `game`, which has just been finished.
pub fn add_result(id: Int, driven: Layout, game: Game, run: Recording) {
  change(it => it.add_result(id, driven.course, record_of(game), to_keep(run, game)))
}

pub fn has_result(id: Int, driven: Layout, game: Game, run: Recording) -> Bool {
  @shelf.has_result(id, driven.course, record_of(game), to_keep(run, game))
}

fn to_keep(run: Recording, game: Game) -> Recording? {
  if is_worth_keeping(run, game) { run } else { none }
}

pub fn remove(id: Int) { change(it => it.remove(id)) }
