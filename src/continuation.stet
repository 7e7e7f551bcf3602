// Tells how many lines a command takes, by following its quotes, blocks and here-documents.
import ./words { Splitter, Word }

// Keywords only count where a command could start, so `echo done` doesn't end a loop.
type Place = start | function_name | loop_variable | argument

// What the words so far have left open.
type Scanner {
  closers: List<Text> = [],  // the word that ends each open block, with the innermost last
  place: Place = :start,
  needs_command: Bool = false,  // as after | or a function's name
}

table closer_of(opener: Str) -> Text? {
  "if"                                    => "fi"
  "for" or "select" or "while" or "until" => "done"
  "case"                                  => "esac"
  "\{"                                    => "}"
  "[["                                    => "]]"
  else                                    => none
}

table place_after(first_word: Str) -> Place {
  "if" or "then" or "elif" or "else" or "while" or "until" or "do" => :start
  "\{" or "!" or "time" or "-p" or "coproc" => :start
  "function"                                => :function_name
  "for" or "select"                         => :loop_variable
  else                                      => :argument
}

// Returns how many of the lines belong to the command that the first begins, or none if it isn't
// seen to end before the last.
pub fn line_count(lines: [[u8]]) -> Size? {
  claim if result is some(count) { 1 <= count <= lines.size }

  text = lines.join("\n")
  var splitter = Splitter.new(), scanner = Scanner {}, read = List<Word>(), at = 0
  loop {
    word = try splitter.next(text[at..])
    if may_be_misread(word) { return none }
    at += word.space.size + word.text.size
    scanner.read(word, read)
    if is_line_break(word) and scanner.closers.is_empty() and not scanner.needs_command {
      count = text[..at].count(byte => byte == '\n')
      if not (1 <= count <= lines.size) { panic("the lines have no breaks of their own") }
      return count
    }

    read.push(word)
  }
}

fn is_line_break(word: Word) -> Bool { word.kind == :separator and word.text == "\n" }

// A substitution's end is found by its brackets and quotes alone, so a here-document, a comment or
// a `case` inside it could hide the real one.
fn may_be_misread(word: Word) -> Bool {
  word.kind == :plain
    and word.text.has('\n')
    and ["$(", "<(", ">("].any(opener => word.text.contains(opener))
}

fn Scanner.read(edit self, word: Word, earlier: [Word]) {
  if word.kind is :comment | :document or is_line_break(word) {
    @place = :start
    return
  }

  text = word.text.utf8_lossy()
  @needs_command = text is "|" | "|&" | "||" | "&&"
  if word.kind == :separator {
    if text == "(" { @closers.push(")") }
    if text.starts_with(")") { @needs_command = @close(")") and is_function_header(earlier) }

    @place = :start
  } else if @place is :function_name | :loop_variable {
    @needs_command = @place is :function_name
    @place = :start
  } else if (@place is :start or text == "]]") and @close(text) {
    @place = :start
  } else if @place is :start {
    if closer_of(text) is some(closer) { @closers.push(closer) }
    @place = place_after(text)
  }
}

// Ends the innermost block and returns true, if this is the word that ends it.
fn Scanner.close(edit self, text: Str) -> Bool {
  is_closer = @closers.last() == text
  if is_closer { _ = @closers.pop() }
  is_closer
}

// Whether a ) after these words makes `name()`, and not an empty array such as `name=()`.
fn is_function_header(earlier: [Word]) -> Bool {
  [name, bracket] = earlier.last_items(2) else return false
  bracket.text == "(" and not name.text.ends_with("=")
}
