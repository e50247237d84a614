// What each key does.
import unicode
import widgets/shortcuts { Command }

pub table Input | label: Literal | cap: Literal {
  lean_left     | "Lean left"    | "←"
  lean_right    | "Lean right"   | "→"
  sunroof       | "Open sunroof" | "↓"
  spin_left     | "Spin left"    | "A"
  spin_right    | "Spin right"   | "D"
}

pub type Order = plan | restart | mute | help

pub const commands = [
  Command { id: Order.plan, label: "Pause and plan, or drive on", keys: "p" },
  Command { id: Order.restart, label: "Start this street again", keys: "r" },
  Command { id: Order.mute, label: "Turn the sound off or on", keys: "m" },
  Command { id: Order.help, label: "Show this help", keys: "?" },
]

const workshop_commands = [Command { id: (), label: "Undo, in the workshop", keys: "mod+z" }]

pub fn is_undo(event: KeyEvent) -> Bool {
  var listener = shortcuts.Listener()
  listener.press(event, workshop_commands) is not none
}

// A key gives an order or holds a control, and never both.
pub type Meaning = order(Order) | hold(Input)

pub fn meaning_of(pressed: KeyEvent) -> Meaning? {
  event = as_latin(pressed)

  // No shortcut is a sequence of keys, so the listener has nothing to remember.
  var listener = shortcuts.Listener()
  if listener.press(event, commands) is some(order) { return :order(order) }
  if event.ctrl or event.meta or event.alt { return none }
  :hold(try input_named(event.key.lower_ascii()))
}

// A key that types a Latin letter or ? goes by that. Any other is made to type the name of its
// place, such as "a" or "arrowleft".
fn as_latin(event: KeyEvent) -> KeyEvent {
  if is_latin_letter(event.key) or event.key == "?" { return event }
  place = event.code.strip_prefix("Key") else event.code
  KeyEvent { ..event, key: place.lower_ascii(), shift: false }
}

fn is_latin_letter(key: Str) -> Bool {
  key.char_count() == 1 and key.chars.all(char => unicode.script(char) == :latin)
}

table input_named(name: Str) -> Input? {
  "arrowleft"        => :lean_left
  "arrowright"       => :lean_right
  "arrowdown" or "s" => :sunroof
  "a"                => :spin_left
  "d"                => :spin_right
  else               => none
}
