// Turns a command's bytes into text for the screen.

// Spells out whatever a terminal would act on or couldn't draw, so that nothing is hidden.
pub fn text(raw: [u8]) -> Text {
  var shown = "", at = 0
  while at < raw.size {
    match raw.decode_char(at) {
      some(('\n', _)) => {
        shown.add("↵")
        at += 1
      }
      some((char, size)) if not char.is_unsafe_to_print() => {
        shown.push_char(char)
        at += size
      }
      else => {
        shown.add("\\x{Int(raw[at]).hex(2)}")
        at += 1
      }
    }
  }

  shown
}

expect text("echo 'é\n日本'") == "echo 'é↵日本'"
expect text(concat(["\x1b[2J\t", [u8(0xe9)]])) == `\x1b[2J\x09\xe9`

test "nothing unsafe reaches the screen" (raw: List<u8>) {
  expect not text(raw).chars.any(char => char.is_unsafe_to_print())
}
