// The street that's in the workshop, and the edits that can be taken back.
import page
import extra/undo
import widgets/toasts
import ../draw/camera { Camera }
import ../rules/edits { Edit, Field, edited, value_of }
import ../rules/faults { Fault, Thing, faults_in }
import ../rules/layout { Course, Layout }
import ../rules/shelf { Kept }
import ../rules/street { Look, centimeters, meters }
import ../rules/vector { Vector, xy }
import ../saved_shelf
import ./grips { Grip, dragged, thing_of }
import ./phrases

// The workshop takes the game's place on the page while it has a street.
var open_id: Int? = none

// This is none while the workshop is shut.
pub live kept = saved_shelf.shelf.streets.first_where(it => @open_id == it.id)

// `offset` is how far the grip has been moved, in meters, since the street was `from`.
data Drag { from: Layout, grip: Grip, offset: Vector = Vector {} }

var dragging: Drag? = none

// A grip only means something in the street where it was taken, so a change to that lets go.
live held = if @dragging is some(it) and @kept?.layout == it.from { some(it) } else { none }

// It stays let go, even if the change is then taken back.
task let_go {
  run while @dragging is not none and @held is none

  cancel_drag()
}

// A drag is shown as it goes, and is saved as one edit when it ends.
pub live shown = if @held is some(it) {
  some(dragged(it.from, it.grip, it.offset))
} else {
  @kept?.layout
}

pub live faults = @shown.map(faults_in) else List<Fault>()

var history = undo.History<Kept>.new()

// The street as this tab last left it. Undo is only for that, and never for another tab's work.
var last_left: (Int, Layout)? = none

pub live can_undo = @history.can_undo() and @kept is some(it) and @last_left == (it.id, it.layout)

pub table Section | label: Literal {
  street          | "Street"
  pipes           | "Pipes"
  obstacles       | "Obstacles"
  supply          | "Supply"
  duck            | "Duck"
}

pub var section = Section.street
var pipe = 0
var obstacle = 0

// The place in the street that the view is scrolled to.
var middle = 0.0

pub fn open(id: Int) {
  if @last_left?.0 != id { (@section, @pipe, @obstacle, @middle) = (:street, 0, 0, 0.0) }
  cancel_drag()
  @open_id = id
}

pub fn close() { @open_id = none }

// What the fields are about. If the chosen pipe or obstacle has gone, the last one takes its place.
pub fn selected(course: Course) -> Thing? {
  match @section {
    :street => none
    :pipes => :pipe(min(@pipe, course.pipes.size - 1))
    :obstacles if course.obstacles.is_empty() => none
    :obstacles => :obstacle(min(@obstacle, course.obstacles.size - 1))
    :supply => :supply
    :duck => :duck
  }
}

pub fn select(thing: Thing) {
  match thing {
    :pipe(at) => (@section, @pipe) = (:pipes, at)
    :obstacle(at) => (@section, @obstacle) = (:obstacles, at)
    :supply => @section = :supply
    :duck => @section = :duck
  }
}

pub fn choose_section(next: Section) {
  @section = next
  show_selected()
}

pub fn choose(thing: Thing) {
  select(thing)
  show_selected()
}

// `size` is the canvas's, in pixels. The view goes by the saved street, so it holds still in a
// drag.
pub fn camera_for(size: Vector) -> Camera? {
  Camera.for_workshop((try @kept).layout.street(), size, @middle)
}

fn current_view() -> Camera? {
  canvas = try page.rect("canvas")
  camera_for(xy(canvas.width, canvas.height))
}

pub fn scroll(size: Vector, pixels: F64) {
  camera = camera_for(size) else return
  @middle = camera.center() - pixels / camera.scale
}

pub fn take_hold(grip: Grip) { @dragging = Drag { from: @kept?.layout else return, grip } }

pub fn select_held() {
  if @held is some(it) { select(thing_of(it.grip)) }
}

pub fn drag(size: Vector, pixels: Vector) {
  camera = camera_for(size) else return
  so_far = copy @held else return
  @dragging = Drag { ..so_far, offset: so_far.offset + xy(pixels.x, -pixels.y) / camera.scale }
  select_held()
}

pub fn finish_drag() {
  layout = copy @shown else return
  cancel_drag()
  save(layout)
}

pub fn cancel_drag() { @dragging = none }

// Scrolls just enough to show it.
fn show_selected() {
  layout = @kept?.layout else return
  x = value_of(layout.course, :place(selected(layout.course) else return))
  @middle = (current_view() else return).center_to_show(meters(x))
}

pub fn add_pipe(course: Course, from: Int) {
  make(:add_pipe(from))
  choose(:pipe(course.pipes.size))
}

pub fn add_obstacle(layout: Layout, look: Look) {
  camera = current_view() else return
  make(:add_obstacle(look, centimeters(camera.center())))
  choose(:obstacle(layout.course.obstacles.size))
}

pub fn make(change: Edit) {
  was = @kept else return
  grip = copy @held?.grip
  save(edited(was.layout, change) catch refusal {
    toasts.show(phrases.refusal(refusal), kind: :error)
    return
  })

  // What has been typed counts just after the press that ends the typing, which keeps its hold.
  if change is :set(_, _) | :rename(_) and grip is some(it) { take_hold(it) }
}

pub fn type_in(field: Field, typed: Str) {
  if phrases.read_number(field, typed) is some(value) {
    make(:set(field, value))
    if field is :place(_) { show_selected() }
  } else {
    toasts.show(phrases.refusal(:out_of_range(field)), kind: :error)
  }
}

// Makes one step of Undo, unless nothing has changed.
fn save(layout: Layout) {
  was = copy @kept else return
  if layout == was.layout { return }
  if not @can_undo { @history.clear() }
  @history.record(was)
  put(Kept { id: was.id, layout })
}

pub fn take_back() {
  var version = copy @kept else return
  if @can_undo and @history.undo(edit version) { put(version) }
}

fn put(version: Kept) {
  @last_left = (version.id, version.layout)
  saved_shelf.put(version)
}
