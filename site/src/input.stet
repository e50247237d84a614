// The keys and the buttons that the driver is holding down.
import ./keys { Input }
import ./rules/car { Controls, Side }

// Each hold is kept under what made it, so that letting go of one key or finger leaves the others.
type Source = key(Text) | pointer(Int)

var holds = Map<Source, Input>()

pub live controls = Controls {
  lean: side_between(:lean_left, :lean_right),
  wheels: side_between(:spin_left, :spin_right),
  is_sunroof_open: is_held(:sunroof),
}

pub fn is_held(input: Input) -> Bool { @holds.any((_, held) => held == input) }

fn side_between(left: Input, right: Input) -> Side {
  if is_held(left) == is_held(right) { :neither } else if is_held(left) { :left } else { :right }
}

// A key is known by its place, since what it types can change while it's down.
pub fn hold_key(event: KeyEvent, input: Input) {
  event.prevent_default()
  @holds[:key(event.code)] = input
}

pub fn release_key(event: KeyEvent) { _ = @holds.swap_remove(:key(event.code)) }

pub fn release_pads() { @holds.retain((source, _) => source is :key(_)) }

pub fn release_all() { @holds.clear() }

// A key that's let go in another window is never reported.
task release_on_blur {
  loop {
    await Window.wait_for(["blur"])
    release_all()
  }
}

// Buttons for a finger or a mouse, which also show the keys.
pub view Pads() {
  <footer class="pads">
    <div class="cluster"><Pad input={:spin_left}/><Pad input={:spin_right}/></div>
    <div class="cluster">
      <Pad input={:lean_left}/><Pad input={:sunroof}/><Pad input={:lean_right}/>
    </div>
  </footer>
}

view Pad(input: Input) {
  fn release(event: PointerEvent) { _ = @holds.swap_remove(:pointer(event.id)) }

  // An element that has a move handler keeps the pointer, and so hears it let go anywhere.
  <button
    class="pad"
    tabindex="-1"
    aria-label={input.label}
    aria-pressed={is_held(input)}
    on.pointerdown={if event.button == 0 { @holds[:pointer(event.id)] = input }}
    on.pointermove={}
    on.pointerup={release(event)}
    on.pointercancel={release(event)}
    on.contextmenu.prevent={}
  >
    <kbd>{input.cap}</kbd>
    <span>{input.label}</span>
  </button>
}
