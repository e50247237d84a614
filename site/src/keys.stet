// What each key does.
import unicode
import widgets/shortcuts { Command }

pub table Input | label: Literal | cap: Literal {
  lean_left     | "Lean left"    | "←"
  lean_right    | "Lean right"   | "→"
  sunroof       | "Open sunroof" | "↓"
  spin_left     | "Spin left"    | "A"
  spin_right    | "Spin right"   | "D"
}

pub type Order = plan | restart | mute | help

pub const commands = [
  Command { id: Order.plan, label: "Pause and plan, or drive on", keys: "p" },
  Command { id: Order.restart, label: "Start this street again", keys: "r" },
  Command { id: Order.mute, label: "Turn the sound off or on", keys: "m" },
  Command { id: Order.help, label: "Show this help", keys: "?" },
]

const workshop_commands = [Command { id: (), label: "Undo, in the workshop", keys: "mod+z" }]

pub fn is_undo(event: KeyEvent) -> Bool {
  var listener = shortcuts.Listener()
  listener.press(event, workshop_commands) is not none
}

// A key gives an order or holds a control, and never both.
pub type Meaning = order(Order) | hold(Input)

pub fn meaning_of(pressed: KeyEvent) -> Meaning? {
  event = as_latin(pressed)

  // No shortcut is a sequence of keys, so the listener has nothing to remember.
  var listener = shortcuts.Listener()
  if listener.press(event, commands) is some(order) { return :order(order) }
  if event.ctrl or event.meta or event.alt { return none }
  name = if is_latin_letter(event.key) { "Key{event.key.upper_ascii()}" } else { event.code }
  :hold(try input_named(name))
}

// A key goes by the letter that it types, or by its place if that's neither a Latin letter nor ?.
fn as_latin(event: KeyEvent) -> KeyEvent {
  if is_latin_letter(event.key) or event.key == "?" { return event }
  letter = event.code.strip_prefix("Key") else return event
  KeyEvent { ..event, key: letter.lower_ascii(), shift: false }
}

fn is_latin_letter(key: Str) -> Bool {
  key.char_count() == 1 and key.chars.all(char => unicode.script(char) == :latin)
}

table input_named(name: Str) -> Input? {
  "ArrowLeft"           => :lean_left
  "ArrowRight"          => :lean_right
  "ArrowDown" or "KeyS" => :sunroof
  "KeyA"                => :spin_left
  "KeyD"                => :spin_right
  else                  => none
}
