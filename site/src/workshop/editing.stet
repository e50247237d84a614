// What happens when the workshop opens, and what its fields and buttons do.
import widgets/toasts
import ../rules/edits { Edit, Field, edited, value_of }
import ../rules/faults { Thing }
import ../rules/layout { Course, Layout }
import ../rules/street { Look, centimeters, meters }
import ./bench
import ./dragging
import ./phrases
import ./scrolling
import ./selection { Section }

// A maker who comes back to the street that they last edited finds the selection and the view as
// they are. Any other street opens afresh.
pub fn open(id: Int) {
  if bench.last_edit?.id != id {
    selection.reset()
    scrolling.reset()
  }

  dragging.let_go()
  bench.open(id)
}

pub fn choose_section(next: Section) {
  selection.select_section(next)
  show_selected()
}

pub fn choose(thing: Thing) {
  selection.select(thing)
  show_selected()
}

fn show_selected() {
  course = bench.kept?.layout.course else return
  scrolling.show(meters(value_of(course, :place(selection.thing_in(course) else return))))
}

pub fn add_pipe(course: Course, from: Int) {
  make(:add_pipe(from))
  choose(:pipe(course.pipes.size))
}

pub fn add_obstacle(layout: Layout, look: Look) {
  camera = scrolling.current_view() else return
  make(:add_obstacle(look, centimeters(camera.middle())))
  choose(:obstacle(layout.course.obstacles.size))
}

pub fn type_number(field: Field, typed: Str) {
  if phrases.read_number(field, typed) is some(value) {
    make_typed(:set(field, value))
    if field is :place(_) { show_selected() }
  } else {
    toasts.show(phrases.refusal(:out_of_range(field)), kind: :error)
  }
}

pub fn type_name(typed: Str) { make_typed(:rename(typed)) }

fn make_typed(change: Edit) { dragging.save_and_keep_hold(try_edit(change) else return) }

pub fn make(change: Edit) { bench.save(try_edit(change) else return) }

// Returns the street as this edit would leave it, or else tells the maker why it's refused.
fn try_edit(change: Edit) -> Layout? {
  edited(try bench.kept?.layout, change) catch refusal {
    toasts.show(phrases.refusal(refusal), kind: :error)
    return none
  }
}
