// Keeps track of what the reviewer pressed in a menu. The menu matches loosely, and doesn't say how
// it came to its choice: "qn" is found in "equivalent", and a space or an erased letter leaves the
// cursor on the first row. It also matches by case once a capital is typed, so it's given none.
import screen_io { ScreenIo }
import extra/tui

// The menu's tasks share this. It's apart from the Recorder, since what's shared can't wait.
pub port Pressed {
  // Returns the bytes as they were kept, with small letters for the capitals that were typed.
  add(bytes: [u8]) -> List<u8>
  entry() -> Entry
}

pub shared type KeyLog { pub bytes: List<u8> = [] }

pub KeyLog is Pressed {
  fn add(edit self, bytes: [u8]) -> List<u8> {
    for byte in bytes {
      is_capital = byte is 'A'..='Z' and not ends_inside_escape(@bytes)
      @bytes.push(if is_capital { byte.lower_ascii() } else { byte })
    }

    copy @bytes.last_items(bytes.size)
  }

  fn entry(self) -> Entry { Entry.of(@bytes) }
}

const parameter_bytes = ascii_set("0123456789;:")

// A letter that follows these bytes is part of a key's code, as in Up's ESC [ A or ESC O A.
fn ends_inside_escape(bytes: [u8]) -> Bool {
  last = bytes.find_last_where(byte => not parameter_bytes.has(byte)) else return false
  start = bytes[..last + 1]
  bytes.ends_with("\u{1b}") or start.ends_with("\u{1b}[") or start.ends_with("\u{1b}O")
}

// Passes every call on to the terminal, and what's read through `Pressed`.
pub data Recorder {}

pub Recorder is ScreenIo {
  forward size, palette, is_full_screen, hold, release, draw, write, wait_for_resize, suspend

  fn read(self, max_bytes: Size) -> ScreenIo.read {
    input = ScreenIo.read(max_bytes)
    if input is :bytes(bytes) { :bytes(Pressed.add(bytes)) } else { input }
  }
}

// The text that was in the menu at Enter, and whether the key before that was an arrow.
pub data Entry { typed: Text, ends_with_arrow: Bool }

fn Entry.of(bytes: [u8]) -> Entry {
  var parser = tui.InputParser.new(bytes.size), editor = tui.Editor.new([])
  var ends_with_arrow = false
  parser.push(bytes)
  parser.flush()
  while parser.next() is some(event) {
    match event {
      // An Enter that was typed ahead arrives as Ctrl-J.
      :key(:enter, _) | :key(:char('j'), :ctrl) => {}
      :key(:up | :down, :plain) | :key(:char('p' | 'n'), :ctrl) => ends_with_arrow = true
      else => {
        _ = editor.handle_event(event)
        ends_with_arrow = false
      }
    }
  }

  Entry { typed: editor.text().trim(), ends_with_arrow }
}

// Returns true if the reviewer typed the start of this label, or only used the arrows.
pub fn Entry.picks(self, label: Str) -> Bool {
  if @typed.is_empty() { @ends_with_arrow } else { label.starts_with(@typed) }
}
