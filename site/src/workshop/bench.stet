// The street that's in the workshop, and the edits that can be taken back.
import extra/undo
import widgets/toasts
import ../keeping
import ../play
import ../rules/edits { Edit, Field, edited }
import ../rules/layout { Layout }
import ../rules/shelf { Kept }
import ./phrases

// This is none while the workshop is shut.
pub live kept = keeping.shelf.streets.first_where(it => play.building == it.id)

var history = undo.History<Kept>.new()

// The street as this tab last left it. Undo is only for that, and never for another tab's work.
var last_left: (Int, Layout)? = none

pub live can_undo = @history.can_undo() and @kept is some(it) and @last_left == (it.id, it.layout)

pub fn open(id: Int) { play.build(id) }

// Opens a copy of the street that's in the workshop, or else of the one that's being driven.
pub fn open_copy() {
  original = @kept?.layout
    else Layout.copy_of(play.game.street)
    else panic("every street that can be driven is within the limits")
  if keeping.add(original) is some(id) { open(id) }
}

pub fn make(change: Edit) {
  was = @kept else return
  save(edited(was.layout, change) catch refusal {
    toasts.show(phrases.refusal(refusal), kind: :error)
    return
  })
}

pub fn type_in(field: Field, typed: Str) {
  if phrases.read_number(field, typed) is some(value) {
    make(:set(field, value))
  } else {
    toasts.show(phrases.refusal(:out_of_range(field)), kind: :error)
  }
}

// Makes one step of Undo, unless nothing has changed.
fn save(layout: Layout) {
  was = copy @kept else return
  if layout == was.layout { return }
  if not @can_undo { @history.clear() }
  @history.record(was)
  put(Kept { id: was.id, layout })
}

pub fn take_back() {
  var version = copy @kept else return
  if @can_undo and @history.undo(edit version) { put(version) }
}

fn put(version: Kept) {
  @last_left = (version.id, version.layout)
  keeping.put(version)
}
