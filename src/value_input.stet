// A field that has the filter's keys, but edits bytes. What's spelled out is one character in it.
//
// The editor only holds text, so each such character has a stand-in there: a private-use character
// for its first byte, and a tag for each of the others. Tags join the character before them, as
// accents do, so the editor never parts them.
import unicode
import extra/term_ui as ui
import extra/tui
import ./display

const first_bytes = 0xf0000  // plus any byte
const later_bytes = 0xdffa0  // plus 0x80 to 0xbf, which gives tags

pub type Field { editor: tui.Editor }

// The cursor is at the end.
pub fn Field.new(value: [u8]) -> Field { Field { editor: tui.Editor.with_text(encode(value), []) } }

pub fn Field.value(self) -> List<u8> { decode(@editor.text()) }

// Applies a key or a paste, and returns false if it isn't one that edits a line.
pub fn Field.handle(edit self, event: tui.Event) -> Bool {
  match event {
    // These would start a new line, or move to another.
    :key(:enter | :up | :down, _) | :key(:char('j' | 'n' | 'p'), :ctrl) => false
    :key(:char(char), :plain) if needs_stand_in(char) => @insert("{char}")
    :paste(text) => @insert(as_pasted(text))
    else => {
      // Even a key that the editor doesn't use would end its undo step.
      var changed = @editor
      if not changed.handle_event(event) { return false }
      @editor = changed
      true
    }
  }
}

fn Field.insert(edit self, text: Str) -> Bool { @editor.handle_event(:paste(encode(text))) }

// A terminal pastes a line break as CR. Those at the end come of copying a whole line.
fn as_pasted(text: Str) -> Text {
  lines = text.replace("\r\n", "\n").replace("\r", "\n")
  unicode.split_suffix_where(lines, char => char == '\n').0
}

pub fn Field.show(self) {
  ui.canvas(height: :fixed(1), (edit frame) => {
    (text, cursor) = @window(frame.columns)
    frame.put(0, 0, text, tui.Style {})
    frame.cursor = (cursor, 0)
  })
}

// Returns the part of the line that's near the cursor, and the cursor's column in it.
fn Field.window(self, columns: Size) -> (Text, Size) {
  var after = ""
  for character in unicode.graphemes(@editor.after_cursor) {
    if tui.display_width(after) > columns { break }
    after.add(shown(character))
  }

  // What follows the cursor is sure of a third of the room, and the cursor itself of a column.
  room = columns - max(min(tui.display_width(after), columns / 3), 1)
  var before = "", start = @editor.before_cursor.size
  while start > 0 {
    previous = unicode.grapheme_start(@editor.before_cursor, start - 1)
    longer = shown(@editor.before_cursor[previous..start]) + before
    if tui.display_width(longer) + Int(previous > 0) > room { break }
    (before, start) = (longer, previous)
  }

  if start > 0 { before.insert(0, "…") }
  (tui.truncate(before + after, columns), tui.display_width(before))
}

fn shown(character: Str) -> Text { display.text(decode(character)) }

// A character that could be taken for a stand-in needs one too.
fn needs_stand_in(char: Char) -> Bool {
  char == '\n' or display.needs_spelling(char) or byte_of(char) is not none
}

fn encode(value: [u8]) -> Text {
  var text = "", at = 0
  while at < value.size {
    decoded = value.decode_char(at)
    size = decoded?.1 else 1
    if decoded is some((char, _)) and not needs_stand_in(char) {
      text.push_char(char)
    } else {
      text.push_char(stand_in(first_bytes, value[at]))
      for byte in value[at + 1..at + size] { text.push_char(stand_in(later_bytes, byte)) }
    }

    at += size
  }

  text
}

fn decode(text: Str) -> List<u8> {
  var value = List<u8>()
  for (at, char) in unicode.char_indices(text) {
    if byte_of(char) is some(byte) {
      value.push(byte)
    } else {
      value.extend(text[at..at + char.utf8_size()])
    }
  }

  value
}

fn stand_in(base: Int, byte: u8) -> Char {
  Char.of(u32(base + byte)) else panic("it's a character")
}

fn byte_of(char: Char) -> u8? {
  code = Int(char)
  if 0x80 <= code - later_bytes <= 0xbf {
    u8(code - later_bytes)
  } else {
    u8.of(code - first_bytes)
  }
}
