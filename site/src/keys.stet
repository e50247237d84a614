// What each key does.
import widgets/shortcuts { Command }

pub table Input | label: Literal | cap: Literal {
  lean_left     | "Lean left"    | "←"
  lean_right    | "Lean right"   | "→"
  sunroof       | "Open sunroof" | "↓"
  spin_left     | "Spin left"    | "A"
  spin_right    | "Spin right"   | "D"
}

pub type Order = plan | restart | mute | help

pub const commands = [
  Command { id: Order.plan, label: "Pause and plan, or drive on", keys: "p" },
  Command { id: Order.restart, label: "Start this street again", keys: "r" },
  Command { id: Order.mute, label: "Turn the sound off or on", keys: "m" },
  Command { id: Order.help, label: "Show this help", keys: "?" },
]

// No shortcut is a sequence of keys, so the listener has nothing to remember.
pub fn order_of(event: KeyEvent) -> Order? {
  var listener = shortcuts.Listener()
  listener.press(event, commands)
}

pub fn input_of(event: KeyEvent) -> Input? {
  if event.ctrl or event.meta or event.alt { none } else { input_at(event.code) }
}

// Keys go by where they are, so that A, S and D are neighbors in any layout.
table input_at(code: Str) -> Input? {
  "ArrowLeft"           => :lean_left
  "ArrowRight"          => :lean_right
  "ArrowDown" or "KeyS" => :sunroof
  "KeyA"                => :spin_left
  "KeyD"                => :spin_right
  else                  => none
}
