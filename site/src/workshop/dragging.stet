// A drag on the workshop's picture, which moves the grip that it begins on, or else scrolls.
//
// A grip is held until `finish` saves its move as one edit, or until it's let go, which saves
// nothing. It's let go by a second finger, by an interrupted touch, by opening a street, and by any
// change to the street but that of `save_and_keep_hold`.
import ../rules/faults { Fault, faults_in }
import ../rules/layout { Layout }
import ../rules/vector { Vector, xy }
import ./bench
import ./grips { Grip, dragged, thing_of }
import ./scrolling
import ./selection

// `offset` is how far the grip has been moved, in meters, since the street was `from`.
data Held { from: Layout, grip: Grip, offset: Vector = Vector {} }

// Once a grip has been let go, the rest of its drag does nothing.
type Drag = holding(Held) | scrolling | over

var drag = Drag.over

// A grip only means something in the street where it was taken, so a change to that lets go.
live held = if @drag is :holding(it) and bench.kept?.layout == it.from { some(it) } else { none }

// It stays let go, even if the change is then taken back.
task stay_let_go {
  run while @drag is :holding(_) and @held is none

  let_go()
}

// The street as it would be if the drag were finished now, and its faults.
pub live shown = if @held is some(it) {
  some(dragged(it.from, it.grip, it.offset))
} else {
  bench.kept?.layout
}

pub live faults = @shown.map(faults_in) else List<Fault>()

// `grip` is what a lone finger or the mouse has come down on. Any other press scrolls.
pub fn begin(grip: Grip?) {
  if grip is some(it) { take_hold(it) } else { @drag = :scrolling }
}

fn take_hold(grip: Grip) {
  @drag = :holding(Held { from: bench.kept?.layout else return, grip })
}

// `size` is the canvas's, in pixels.
pub fn move(size: Vector, pixels: Vector) {
  if @drag is :scrolling {
    scrolling.scroll(size, pixels.x)
    return
  }

  so_far = copy @held else return
  camera = scrolling.camera_for(size) else return
  offset = so_far.offset + xy(pixels.x, -pixels.y) / camera.scale
  @drag = :holding(Held { ..so_far, offset })
  select_held()
}

pub fn finish(is_tap: Bool) {
  if is_tap { select_held() }
  layout = copy @shown else return
  let_go()
  bench.save(layout)
}

// A drag that scrolls holds nothing, and goes on while any finger is down.
pub fn let_go() {
  if @drag is :holding(_) { @drag = :over }
}

// What has been typed counts just after the press that ends the typing, so it mustn't end the drag
// that this press began.
pub fn save_and_keep_hold(layout: Layout) {
  grip = copy @held?.grip
  bench.save(layout)
  if grip is some(it) { take_hold(it) }
}

fn select_held() {
  if @held is some(it) { selection.select(thing_of(it.grip)) }
}
