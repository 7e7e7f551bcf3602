// Tells where a command or a substitution ends, by following its blocks.
import ./blocks { Blocks }
import ./words { Splitter }

// Returns how many of the lines belong to the command that the first begins, or none if it isn't
// seen to end before the last.
pub fn line_count(lines: [[u8]]) -> Size? {
  claim if result is some(count) { 1 <= count <= lines.size }

  text = lines.join("\n")
  var splitter = Splitter.new(), blocks = Blocks.new(), at = 0
  loop {
    word = try splitter.next(text[at..])
    at += word.space.size + word.text.size
    if word.is_line_break() and blocks.is_finished() {
      count = text[..at].count(byte => byte == '\n')
      if not (1 <= count <= lines.size) { panic("the lines have no breaks of their own") }
      return count
    }

    blocks.read(word)
  }
}

// `rest` follows $(, <( or >(, and is inside `depth` of those. Returns the size up to and including
// the closing bracket, or none if that never comes or leaves a here-document open.
pub fn substitution_size(rest: [u8], depth: Size) -> Size? {
  var splitter = Splitter.new(depth), blocks = Blocks.new(), at = 0
  loop {
    word = try splitter.next(rest[at..])
    at += word.space.size + word.text.size
    if word.text == ")" and not blocks.expects_bracket() {
      return if splitter.awaits_document() { none } else { at }
    }

    blocks.read(word)
  }
}
