// A page test can only type on a US keyboard, so the other layouts are tried here.

// All that a key does, given what it types and where it is.
fn effects(key: Str, code: Str, shift: Bool = false) -> List<Text> {
  match meaning_of(KeyEvent { key, code, shift }) {
    some(:order(order)) => [order.name]
    some(:hold(input)) => [input.name]
    none => []
  }
}

test effects {
  "a", "KeyA"                => ["spin_left"]
  "s", "KeyS"                => ["sunroof"]
  "d", "KeyD"                => ["spin_right"]
  "ArrowLeft", "ArrowLeft"   => ["lean_left"]
  "ArrowRight", "ArrowRight" => ["lean_right"]
  "ArrowDown", "ArrowDown"   => ["sunroof"]
  "r", "KeyR"                => ["restart"]
  "q", "KeyQ"                => []
}

test "the browser keeps its own shortcuts" {
  plain = KeyEvent { key: "d", code: "KeyD" }
  event = each(
    KeyEvent { ..plain, ctrl: true },
    KeyEvent { ..plain, meta: true },
    KeyEvent { ..plain, alt: true },
  )

  expect meaning_of(event) is none
}

test "on AZERTY, the key that types A spins the wheels, and the one in its place doesn't" {
  expect effects("a", "KeyQ") == ["spin_left"] and effects("q", "KeyA") == []
}

test "on Colemak, R only restarts, and S and D do as the pads say" {
  expect effects("r", "KeyS") == ["restart"]
  expect effects("s", "KeyD") == ["sunroof"] and effects("d", "KeyG") == ["spin_right"]
}

test "on a Russian keyboard, the keys go by their places" {
  expect effects("ф", "KeyA") == ["spin_left"] and effects("в", "KeyD") == ["spin_right"]
  expect effects("Ы", "KeyS", shift: true) == ["sunroof"]
}

test "on a Russian keyboard, so do P, R and M, small or capital, unless Ctrl is held" {
  (code, small, capital, order) =
    each(("KeyP", "з", "З", "plan"), ("KeyR", "к", "К", "restart"), ("KeyM", "ь", "Ь", "mute"))
  expect effects(small, code) == [order] and effects(capital, code) == [order]
  expect effects(capital, code, shift: true) == [order]
  expect meaning_of(KeyEvent { key: small, code, ctrl: true }) is none
}

test "Colemak's P only opens the plan, and AZERTY's ? only shows the help" {
  expect effects("p", "KeyR") == ["plan"] and effects("?", "KeyM", shift: true) == ["help"]
}

const alphabet = "abcdefghijklmnopqrstuvwxyz"
const places = alphabet.upper_ascii().chars.map(letter => "Key{letter}") + ["Semicolon", "Slash"]

table promised(letter: Str) -> List<Text> {
  "a"  => ["spin_left"]
  "s"  => ["sunroof"]
  "d"  => ["spin_right"]
  "p"  => ["plan"]
  "r"  => ["restart"]
  "m"  => ["mute"]
  else => []
}

test "wherever a Latin letter is, it does what the page says of that letter, and no more" {
  for code in places {
    for letter in "{alphabet}éÉıßąşōệ".chars {
      (small, capital) = ("{letter}", "{letter.upper_ascii()}")
      expect effects(small, code) == promised(small) and effects(capital, code) == promised(small)
    }

    for letter in ["a", "s", "d"] {
      expect effects(letter.upper_ascii(), code, shift: true) == promised(letter)
    }
  }
}

test "a key that types no Latin letter does all that the letter in its place does" {
  key = each("ф", "α", "ש", "ش", "ち", "ฟ", "\u{094b}", "لا", ";", "7", "×", "Dead", "Process", "")
  for code in places {
    letter = (code.strip_prefix("Key") else "").lower_ascii()
    expect effects(key, code) == promised(letter)
    expect effects(key, code, shift: true) == promised(letter)

    plain = KeyEvent { key, code }
    for held in [
      KeyEvent { ..plain, ctrl: true },
      KeyEvent { ..plain, meta: true },
      KeyEvent { ..plain, alt: true },
    ] {
      expect meaning_of(held) is none
    }
  }
}

test "no key does two things at once" {
  for code in places + ["ArrowLeft", "ArrowRight", "ArrowDown"] {
    for byte in 32..127 {
      for shift in [false, true] {
        expect effects("{Char(u8(byte))}", code, shift: shift).size <= 1
      }
    }

    expect effects("?", code, shift: true) == ["help"]
  }
}
