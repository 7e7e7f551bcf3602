// Turns a command's bytes into text for the screen.
import unicode

// A part of a line's text, in bytes.
pub data Span { start: Size, end: Size }

// `spelled` has a span for each character that's shown by its bytes.
pub type Line { pub readonly text: Text = "", spelled: List<Span> = [] }

const printable_ascii = ascii_set_where(c => c is ' '..='~')

pub fn text(raw: [u8]) -> Text { Line.new(raw).text }

pub fn Line.new(raw: [u8]) -> Line {
  var line = Line {}
  line.add(raw)
  line
}

// Spells out what isn't UTF-8 and what couldn't be seen, so that nothing is hidden.
pub fn Line.add(edit self, raw: [u8]) {
  var at = 0
  while at < raw.size {
    // Most commands are plain ASCII, which is much quicker to add in one piece.
    plain_end = raw.skip(at, printable_ascii)
    if plain_end > at {
      @text.add(raw[at..plain_end].utf8() else panic("ASCII is UTF-8"))
      at = plain_end
    } else if raw.decode_char(at) is some((char, size)) {
      if char == '\n' {
        @text.add("↵")
      } else if needs_spelling(char) {
        @spell(raw[at..at + size])
      } else {
        @text.push_char(char)
      }

      at += size
    } else {
      @spell(raw[at..at + 1])
      at += 1
    }
  }
}

// Returns what `raw` has become, now that the text that showed it has been edited into `shown`. The
// characters that are still whole at each end keep their bytes, and the rest is taken literally.
pub fn after_edit(raw: Str, shown: Str) -> Text {
  characters = raw.chars.map(char => "{char}")
  var middle = shown, from = 0, to = characters.size
  while from < to and middle.strip_prefix(text(characters[from])) is some(rest) {
    (middle, from) = (rest, from + 1)
  }

  while from < to and middle.strip_suffix(text(characters[to - 1])) is some(rest) {
    (middle, to) = (rest, to - 1)
  }

  characters[..from].join("") + middle + characters[to..].join("")
}

// Whether a terminal would act on the character, or draw it as nothing or as an ordinary space.
pub fn needs_spelling(char: Char) -> Bool {
  char.is_unsafe_to_print()
    or (char != ' ' and unicode.category(char) is :format | :space_separator)
}

fn Line.spell(edit self, character: [u8]) {
  start = @text.size
  for byte in character { @text.add("\\x{Int(byte).hex(2)}") }
  @spelled.push(Span { start, end: @text.size })
}

// Returns where the text can be cut, with its start and its end. A letter keeps its accents, and a
// character that's spelled out keeps all its bytes.
pub fn Line.boundaries(self) -> List<Size> {
  var boundaries: List<Size> = [0], at = 0, next_spelled = 0
  for grapheme in unicode.graphemes(@text) {
    at += grapheme.size
    while @spelled.get(next_spelled) is some(span) and span.end <= at { next_spelled += 1 }
    if @spelled.get(next_spelled) is some(span) and span.start < at { continue }
    boundaries.push(at)
  }

  boundaries
}

expect text("echo 'é\n日本'") == "echo 'é↵日本'"
expect text(concat(["\x1b[2J\t", [u8(0xe9)]])) == `\x1b[2J\x09\xe9`

expect Line.new("a日e\u{301}\u{202e}\t\\x09").boundaries() == [0, 1, 4, 7, 19, 23, 24, 25, 26, 27]

expect after_edit("a\u{a0}b\u{a0}", `a\xc2\xa0\x09\xc2\xa0`) == "a\u{a0}\\x09\u{a0}"
expect after_edit("a\u{a0}b", `a\xc2\xab`) == `a\xc2\xab`

test "an edit is shown as it was made" (raw: Text, typed: Text, at: u8) {
  before = text(raw).first_bytes(at)
  shown = "{before}{typed}{text(raw)[before.size..]}"
  expect text(after_edit(raw, shown)) == text(shown)
}

test "nothing unsafe reaches the screen" (raw: List<u8>) {
  expect not text(raw).chars.any(char => char.is_unsafe_to_print())
}

test "a character is spelled if it's a control, a format or an unusual space, and otherwise isn't" {
  for code in 0..=0x10ffff {
    char = Char.of(u32(code)) else continue
    raw = "{char}"
    if char == '\n' { continue }
    is_spelled = char != ' ' and unicode.category(char).label is "Cc" | "Cf" | "Zs" | "Zl" | "Zp"
    if is_spelled or char.is_unsafe_to_print() {
      expect text(raw) == raw.bytes.map(byte => "\\x{Int(byte).hex(2)}").join("")
    } else {
      expect text(raw) == raw
    }
  }
}
