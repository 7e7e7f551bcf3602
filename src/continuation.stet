// Tells where a command or a substitution ends, by following its blocks.
import ./words { Splitter, Word }

// Keywords only count where a command could start, so `echo done` doesn't end a loop.
type Place = start | function_name | loop_variable | coprocess_name | argument

// A block that holds no commands has no keywords, as in a=(if b), ((…)) and [[ … ]].
data Block { closer: Text, holds_commands: Bool = true }

// What the words so far have left open.
type Scanner {
  blocks: List<Block> = [],  // with the innermost last
  place: Place = :start,
  needs_command: Bool = false,    // as after | or a function's name
  has_just_opened: Bool = false,  // whether the last word is a keyword that opened a block
  earlier: List<Word> = [],
}

table closer_of(opener: Str) -> Text? {
  "if"               => "fi"
  "while" or "until" => "done"
  "for" or "select"  => "do"
  "case"             => "esac"
  "\{"               => "}"
  "[["               => "]]"
  else               => none
}

table place_after(first_word: Str) -> Place {
  "if" or "then" or "elif" or "else" or "while" or "until" or "do" => :start
  "\{" or "!" or "time" or "-p" => :start
  "function"                    => :function_name
  "for" or "select"             => :loop_variable
  "coproc"                      => :coprocess_name
  else                          => :argument
}

// Returns how many of the lines belong to the command that the first begins, or none if it isn't
// seen to end before the last.
pub fn line_count(lines: [[u8]]) -> Size? {
  claim if result is some(count) { 1 <= count <= lines.size }

  text = lines.join("\n")
  var splitter = Splitter.new(), scanner = Scanner {}, at = 0
  loop {
    word = try splitter.next(text[at..])
    at += word.space.size + word.text.size
    if is_line_break(word) and scanner.blocks.is_empty() and not scanner.needs_command {
      count = text[..at].count(byte => byte == '\n')
      if not (1 <= count <= lines.size) { panic("the lines have no breaks of their own") }
      return count
    }

    scanner.read(word)
  }
}

// `rest` follows $(, <( or >(, and is inside `depth` of those. Returns the size up to and including
// the closing bracket, or none if that never comes or leaves a here-document open.
pub fn substitution_size(rest: [u8], depth: Size) -> Size? {
  var splitter = Splitter.new(depth), scanner = Scanner {}, at = 0
  loop {
    word = try splitter.next(rest[at..])
    at += word.space.size + word.text.size
    if word.text == ")" and not scanner.expects_bracket() {
      return if splitter.awaits_document() { none } else { at }
    }

    scanner.read(word)
  }
}

fn is_line_break(word: Word) -> Bool { word.kind == :separator and word.text == "\n" }

// Whether a ) would close a (, or end a pattern of a `case`.
fn Scanner.expects_bracket(self) -> Bool {
  @blocks.last_where(block => block.closer is ")" | "esac") is not none
}

fn Scanner.read(edit self, take word: Word) {
  follows_opener = replace(edit @has_just_opened, false)
  if word.kind is :comment | :document or is_line_break(word) {
    @place = :start
  } else if word.kind == :separator {
    // It was no keyword after all, but a pattern of a `case`, as in `select)`.
    if follows_opener and word.text is [')' | '|'] { _ = @blocks.pop() }
    @read_separator(word)
  } else {
    @read_other(word.text.utf8_lossy())
  }

  @earlier.push(word)
}

fn Scanner.read_separator(edit self, word: Word) {
  @needs_command = word.text.utf8() is some("|" | "|&" | "||" | "&&")
  var place = Place.start
  if word.text == "(" {
    @blocks.push(Block {
      closer: ")",
      holds_commands: @holds_commands() and not @joins_last_word(word),
    })
  } else if word.text.starts_with(")") and @close(")") is some(block) {
    @needs_command = is_function_header(@earlier)
    if not block.holds_commands and not @needs_command { place = :argument }
  }

  @place = place
}

// Whether this ( goes on from the word before it, as in a=(, @( and ((.
fn Scanner.joins_last_word(self, bracket: Word) -> Bool {
  last = @earlier.last() else return false
  bracket.space.is_empty() and (last.text == "(" or (@place is :argument and last.text != "in"))
}

fn Scanner.read_other(edit self, text: Str) {
  // What follows | is a command or another pattern, so `a|esac)` closes nothing.
  may_close = not replace(edit @needs_command, false)
  if not @holds_commands() {
    if text == "]]" and @close(text) is not none { @place = :start }
  } else if @place is :function_name | :loop_variable
      or (@place is :coprocess_name and closer_of(text) is none) {
    @needs_command = @place is :function_name
    @place = :start
  } else if @place is :start and text is "do" | "\{" and @close("do") is not none {
    @blocks.push(Block { closer: if text == "do" { "done" } else { "}" } })
  } else if @place is not :argument and (not may_close or @close(text) is none) {
    @begin_command(text)
  }
}

fn Scanner.begin_command(edit self, first_word: Str) {
  @place = place_after(first_word)
  if closer_of(first_word) is some(closer) {
    @blocks.push(Block { closer, holds_commands: closer != "]]" })
    @has_just_opened = true
  }
}

fn Scanner.holds_commands(self) -> Bool { @blocks.last()?.holds_commands else true }

// Ends the innermost block and returns it, if this is the word that ends it.
fn Scanner.close(edit self, text: Str) -> Block? {
  if @blocks.last()?.closer == text { @blocks.pop() } else { none }
}

// Whether a ) after these words makes `name()`, and not an empty array such as `name=()`.
fn is_function_header(earlier: [Word]) -> Bool {
  [name, bracket] = earlier.last_items(2) else return false
  bracket.text == "(" and not name.text.ends_with("=")
}
