// The street that's in the workshop, and the edits that can be taken back.
import extra/undo
import ../rules/layout { Layout }
import ../rules/shelf { Kept }
import ../saved_shelf

// The workshop takes the game's place on the page while it has a street.
var open_id: Int? = none

// This is none while the workshop is shut.
pub live kept = saved_shelf.shelf.streets.first_where(it => @open_id == it.id)

pub fn open(id: Int) { @open_id = id }

pub fn close() { @open_id = none }

// The street that this tab last changed, by an edit or by Undo, and how it left it.
pub data LastEdit { id: Int, layout: Layout }

pub var last_edit: LastEdit? = none

var history = undo.History<Kept>.new()

// Undo is only for a street that's as this tab left it, and never for another tab's work.
pub live can_undo = @history.can_undo()
  and @kept is some(it)
  and @last_edit == LastEdit { id: it.id, layout: it.layout }

// Makes one step of Undo, unless nothing has changed.
pub fn save(layout: Layout) {
  was = copy @kept else return
  if layout == was.layout { return }
  if not @can_undo { @history.clear() }
  @history.record(was)
  put(Kept { id: was.id, layout })
}

pub fn take_back() {
  var version = copy @kept else return
  if @can_undo and @history.undo(edit version) { put(version) }
}

fn put(version: Kept) {
  @last_edit = LastEdit { id: version.id, layout: version.layout }
  saved_shelf.put(version)
}
