// Follows the blocks that a command's words open and close, to tell where the command can end.
//
// The splitter, in src/splitting.stet, keeps a stack of brackets too. That one decides how the next
// word is split, so it mustn't go by a word that could be in a gap. This one goes by every word, so
// it also knows `for x do`, `case`, `[[` and `@(`.
import ./keywords { Next, closer_of }
import ./words { Word }

// Keywords are plain words in some blocks, as in a=(if b), ((…)) and [[ … ]].
data Block { closer: Text, has_keywords: Bool = true }

// What the words so far have left open.
pub type Blocks {
  open: List<Block> = [],  // with the innermost last
  next: Next = :command,
  needs_command: Bool = false,    // as after | or a function's name
  has_just_opened: Bool = false,  // whether the last word is a keyword that opened a block
  earlier: List<Word> = [],
}

pub fn Blocks.new() -> Blocks { Blocks {} }

// Whether a line break would end the command.
pub fn Blocks.is_finished(self) -> Bool { @open.is_empty() and not @needs_command }

// Whether a ) would close a (, or end a pattern of a `case`.
pub fn Blocks.expects_bracket(self) -> Bool {
  @open.last_where(block => block.closer is ")" | "esac") is not none
}

pub fn Blocks.read(edit self, take word: Word) {
  follows_opener = replace(edit @has_just_opened, false)
  if word.kind is :comment | :document or word.is_line_break() {
    @next = :command
  } else if word.kind == :separator {
    // It was no keyword after all, but a pattern of a `case`, as in `select)`.
    if follows_opener and word.text is [')' | '|'] { _ = @open.pop() }
    @read_separator(word)
  } else {
    @read_other(word.text.utf8_lossy())
  }

  @earlier.push(word)
}

fn Blocks.read_separator(edit self, word: Word) {
  @needs_command = word.text.utf8() is some("|" | "|&" | "||" | "&&")
  var next = Next.command
  if word.text == "(" {
    @open.push(Block { closer: ")", has_keywords: @has_keywords() and not @joins_last_word(word) })
  } else if word.text.starts_with(")") and @close(")") is some(block) {
    @needs_command = is_function_header(@earlier)
    if not block.has_keywords and not @needs_command { next = :argument }
  }

  @next = next
}

// Whether this ( goes on from the word before it, as in a=(, @( and ((.
fn Blocks.joins_last_word(self, bracket: Word) -> Bool {
  last = @earlier.last() else return false
  bracket.space.is_empty() and (last.text == "(" or (@next is :argument and last.text != "in"))
}

fn Blocks.read_other(edit self, text: Str) {
  // What follows | is a command or another pattern, so `a|esac)` closes nothing.
  may_close = not replace(edit @needs_command, false)
  if not @has_keywords() {
    if text == "]]" and @close(text) is not none { @next = :command }
  } else if @next is :function_name | :loop_variable
      or (@next is :coprocess_name and closer_of(text) is none) {
    @needs_command = @next is :function_name
    @next = :command
  } else if @next is :command and text is "do" | "\{" and @close("do") is not none {
    @open.push(Block { closer: if text == "do" { "done" } else { "}" } })
  } else if @next is not :argument and (not may_close or @close(text) is none) {
    @begin_command(text)
  }
}

fn Blocks.begin_command(edit self, first_word: Str) {
  // Unlike the splitter, this passes over a -p that has no `time` before it, and stops at --.
  @next = if first_word is "time" | "-p" { :command } else { keywords.what_follows(first_word) }
  if closer_of(first_word) is some(closer) {
    @open.push(Block { closer, has_keywords: closer != "]]" })
    @has_just_opened = true
  }
}

fn Blocks.has_keywords(self) -> Bool { @open.last()?.has_keywords else true }

// Ends the innermost block and returns it, if this is the word that ends it.
fn Blocks.close(edit self, text: Str) -> Block? {
  if @open.last()?.closer == text { @open.pop() } else { none }
}

// Whether a ) after these words makes `name()`, and not an empty array such as `name=()`.
fn is_function_header(earlier: [Word]) -> Bool {
  [name, bracket] = earlier.last_items(2) else return false
  bracket.text == "(" and not name.text.ends_with("=")
}
