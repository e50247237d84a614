// Going from one street to another, and between driving and the workshop. Those two know nothing
// of each other.
import ./input
import ./play { Venue }
import ./rules/faults { faults_in }
import ./rules/layout { Layout }
import ./saved_shelf
import ./workshop/bench
import ./workshop/editing

// Starts an attempt. A kept street is driven as it's now saved, whichever version was asked for.
// If that has a fault the workshop opens instead, and if it has gone the list does.
pub fn drive(asked: Venue) {
  venue = as_now_saved(asked) else {
    back_to_list()
    return
  }

  if can_be_driven(venue) {
    play.start(venue)
    bench.close()
  } else if venue is :kept(id, _) {
    open_workshop(id)
  }
}

fn as_now_saved(venue: Venue) -> Venue? {
  if venue is :kept(id, _) { :kept(id, try saved_shelf.newest_layout(id)) } else { venue }
}

table can_be_driven(venue: Venue) -> Bool {
  :numbered(_)                        => true
  :kept(_, layout) or :unkept(layout) => faults_in(layout).is_empty()
}

// One of the eight streets waits behind the workshop, in case its street is deleted.
pub fn open_workshop(id: Int) {
  play.start(play.next_up())
  input.release_all()
  editing.open(id)
}

// Opens a copy of the street that's in the workshop, or else of the one that's being driven.
pub fn build_copy() {
  original = bench.kept?.layout
    else Layout.copy_of(play.game.street)
    else panic("every street that can be driven is within the limits")
  if saved_shelf.add(original) is some(id) { open_workshop(id) }
}

// Call this before a street is deleted.
pub fn leave(id: Int) {
  if play.kept?.id == id { back_to_list() }
}

fn back_to_list() {
  play.start(play.next_up())
  bench.close()
  play.show(:streets)
}
