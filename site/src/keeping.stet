// The player's own streets, as they're kept in the browser. Each change is made to the newest saved
// shelf, since a link usually opens in a second tab.
import storage
import ./rules/layout { Layout }
import ./rules/shelf { Kept, Shelf }

live saved = storage.slot("streets", Shelf())

pub live shelf = @saved.value

pub fn add(layout: Layout) -> Int? { @saved.change(it => it.add(layout)) }

pub fn put(version: Kept) { @saved.change(it => it.put(version)) }

pub fn remove(id: Int) { @saved.change(it => it.remove(id)) }
