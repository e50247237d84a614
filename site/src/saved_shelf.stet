// The player's own streets, as they're kept in the browser. Each change is made to the newest saved
// shelf, since a link usually opens in a second tab.
import storage
import ./rules/game { Game }
import ./rules/layout { Layout }
import ./rules/link { Parcel, run_to_keep }
import ./rules/recording { Recording }
import ./rules/records { record_of }
import ./rules/shelf { Kept, Shelf }

live saved = storage.slot("streets", Shelf())

// An earlier version saved runs that are too long for a link. They stay in storage until the next
// change, so they're left out here, or Copy link would offer a link that doesn't open.
pub live shelf = @saved.value.without_long_runs()

// While this is true, the shelf has changes that a reload would lose.
pub live has_failed = @saved.has_failed

// A tab that was frozen may not have heard of another's edit, so this reads storage again.
pub fn newest_layout(id: Int) -> Layout? {
  @saved.read_again()
  @shelf.get(id)?.layout
}

fn change<R: Owned>(make_change: pure fn(edit Shelf) -> R) -> R {
  @saved.change(it => {
    // This drops those runs from storage, which makes room for the change and for a shorter run.
    it = it.without_long_runs()
    make_change(edit it)
  })
}

pub fn add(layout: Layout) -> Int? { change(it => it.add(layout)) }

pub fn receive(parcel: Parcel) -> Kept? { change(it => it.receive(parcel)) }

pub fn put(version: Kept) { change(it => it.put(version)) }

// `run` is all that the driver did in `game`, which has just been finished.
pub fn add_result(id: Int, driven: Layout, game: Game, run: Recording) {
  change(it => it.add_result(id, driven.course, record_of(game), run_to_keep(run, game)))
}

pub fn has_result(id: Int, driven: Layout, game: Game, run: Recording) -> Bool {
  @shelf.has_result(id, driven.course, record_of(game), run_to_keep(run, game))
}

pub fn remove(id: Int) { change(it => it.remove(id)) }
