// Splits a command line into words as a shell would, but keeps the quotes and the spacing.
import ./blocks { Blocks }
import ./here_document { HereDocument }
import ./keywords
import ./quoting
import ./variables { Head }
import ./words { Kind, Line, Place, Word, joined }

// What a ( that's a word by itself begins.
type Bracket =
  | subshell
  | list  // a variable's value, as in a=(b c)
  // The second of ((, or one inside that. It has how many documents were waiting before it.
  | arithmetic(Size)

// What the words so far mean for those that follow.
pub type Splitter {
  place: Place = :start,  // of the next word, unless that's redirected, or in a list or arithmetic
  depth: Size = 0,  // how many substitutions the words are inside of
  operator: List<u8>? = none,  // the last word, if it's a redirection
  is_bracket_doubled: Bool = false,  // whether the last word is the first of ((
  brackets: List<Bracket> = [],  // those that are open, with the innermost last
  documents: Deque<HereDocument> = Deque(),  // those that follow the next line break
}

// In both lists, an operator comes before any that it starts with.
const separators: List<Text> = ["&&", "||", "|&", ";;", "|", "&", ";", "(", ")", "\n"]

const redirections: List<Text> = [
  "&>>", "&>", "<<<", "<<-", "<<", "<&", "<>", "<", ">>", ">&", ">|", ">",
]

// A substitution's commands are read by recursion. Any deeper than this, only their quotes and
// brackets count, so that the stack can't run out.
const max_depth_read = 100

const digits = ascii_set("0123456789")

// `place` is where the line's first word stands.
pub fn split(line: [u8], place: Place = :start) -> Line {
  // No byte is lost, added or moved.
  claim joined(result.words) + result.trailing_space == line

  var words = List<Word>(), splitter = Splitter { place }, at = 0
  loop {
    // The words so far, with their spaces, are just what has been read.
    invariant 0 <= at <= line.size and joined(words) == line[..at]

    word = splitter.next(line[at..]) else return Line { words, trailing_space: line[at..] }
    at += word.size()
    words.push(word)
  }
}

pub fn Splitter.new() -> Splitter { Splitter {} }

// Returns the word that the rest of a line starts with, or none if it's blank.
pub fn Splitter.next(edit self, rest: [u8]) -> Word? {
  claim if result is some(word) {
    word.size() <= rest.size and word.space + word.text == rest[..word.size()]
  }

  start = skip_space(rest, 0)
  if start == rest.size { return none }
  redirection = @operator.take()
  place = if redirection is none and not @is_in_list_or_arithmetic() { @place } else { :argument }
  (size, kind) = @read_word(rest[start..], place, redirection) else (rest.size - start, :unclosed)
  Word { space: rest[..start], text: rest[start..start + size], kind, place }
}

// Returns none if the word is never closed.
fn Splitter.read_word(
  edit self,
  rest: [u8],
  place: Place,
  redirection: List<u8>?,
) -> (Size, Kind)? {
  if rest.starts_with("\n")
      and not @is_in_arithmetic()
      and @documents.pop_front() is some(document) {
    return (try document.size_in(rest, is_in_substitution: @depth > 0), :document)
  }

  if rest.starts_with("#") { return (rest.find_or_end('\n'), :comment) }
  if redirection_size(rest) is some(size) {
    @operator = copy rest[..size]

    // bash only looks for a subscript after a redirection if no variable came first.
    if @place == :after_variable { @place = :argument }
    return (size, :redirection)
  }

  if leading(separators, rest) is some(size) {
    return (try @read_separator(rest, size), :separator)
  }

  head = if place == :argument { Head {} } else { try head_of(rest, @depth) }
  text = rest[..try plain_size(rest, head.subscript_end, @depth)]
  if redirection is not some(operator) {
    @place = if head.sets_variable { :after_variable } else { place_after(place, text) }
  } else if here_document.is_operator(operator) and @brackets.last() != :list {
    @documents.push_back(HereDocument.new(operator, text))
  }

  (text.size, :plain)
}

// Returns the separator's size, which is `size` unless it ends a list.
fn Splitter.read_separator(edit self, rest: [u8], size: Size) -> Size? {
  if rest.starts_with("(") {
    @brackets.push(
      if @is_bracket_doubled or @is_in_arithmetic() {
        :arithmetic(@documents.size)
      } else if @place == :after_variable {
        :list
      } else {
        :subshell
      }
    )
  }

  @is_bracket_doubled = rest.starts_with("((")
  @place = :start
  if not rest.starts_with(")") { return size }
  match @brackets.pop() {
    // What touches a list's end is still the variable's value, and not the program.
    some(:list) => {
      @place = :after_variable
      return plain_size(rest, size, @depth)
    }
    // Only )) shows that it wasn't two subshells, and so that each << in it was a shift.
    some(:arithmetic(waiting)) if rest.starts_with("))") => {
      while @documents.size > waiting { _ = @documents.pop_back() }
    }
    else => {}
  }

  size
}

fn Splitter.is_in_list_or_arithmetic(self) -> Bool {
  @brackets.last() is some(:list | :arithmetic(_))
}

fn Splitter.is_in_arithmetic(self) -> Bool { @brackets.last() is some(:arithmetic(_)) }

// Returns the place that follows a plain word that sets no variable. src/blocks.stet reads the
// options of `time` differently.
fn place_after(place: Place, word: [u8]) -> Place {
  match place {
    :start | :after_time if keywords.precedes_command(word) => :start
    :start | :after_time if word == "time" => :after_time
    :after_time if word == "-p" or word == "--" => :after_time
    else => :argument
  }
}

// Whether the word has the form of LANG=C or a[0]+=1.
pub fn sets_variable(word: [u8]) -> Bool { head_of(word, 0)?.sets_variable == true }

fn head_of(rest: [u8], depth: Size) -> Head? {
  variables.head_of(rest, inside => substitution_size(inside, depth + 1))
}

fn plain_size(rest: [u8], known: Size, depth: Size) -> Size? {
  quoting.word_size(rest, known, inside => substitution_size(inside, depth + 1))
}

// `rest` follows $(, <( or >(, and is inside `depth` of those. Returns the size up to and including
// the closing bracket, or none if that never comes or leaves a here-document open.
fn substitution_size(rest: [u8], depth: Size) -> Size? {
  if depth > max_depth_read { return quoting.rough_substitution_size(rest) }

  var splitter = Splitter { depth }, blocks = Blocks.new(), at = 0
  loop {
    word = try splitter.next(rest[at..])
    at += word.size()
    if word.text == ")" and not blocks.expects_bracket() {
      return if splitter.documents.is_empty() { at } else { none }
    }

    blocks.read(word)
  }
}

// Leaves out the unquoted space at each end, even after a comment.
pub fn trim(line: [u8]) -> [u8] {
  parts = split(line, :argument)
  last = parts.words.last() else return line[..0]
  inner = line[parts.words[0].space.size..line.size - parts.trailing_space.size]
  if last.kind == :comment { inner.trim_end() } else { inner }
}

pub fn is_blank(line: [u8]) -> Bool { skip_space(line, 0) == line.size }

// A backslash before a line break continues the line, so it counts as space.
fn skip_space(line: [u8], from: Size) -> Size {
  require from <= line.size
  claim from <= result <= line.size

  var at = from
  while at < line.size {
    if line[at] is ' ' | '\t' {
      at += 1
    } else if line[at..].starts_with("\\\n") {
      at += 2
    } else {
      break
    }
  }

  at
}

fn redirection_size(rest: [u8]) -> Size? {
  descriptor = descriptor_size(rest)
  operator = rest[descriptor..]
  if quoting.starts_nesting(operator) { return none }
  if descriptor > 0 and operator.starts_with("&") { return none }
  descriptor + try leading(redirections, operator)
}

// A file descriptor's number or variable belongs to its redirection, as in 2> and {log}>.
fn descriptor_size(rest: [u8]) -> Size {
  if not rest.starts_with("\{") { return rest.skip(0, digits) }
  end = rest.skip(1, variables.name_bytes)
  if end > 1 and rest.get(end) == '}' { end + 1 } else { 0 }
}

// Returns the size of the operator that `rest` starts with.
fn leading(operators: [Text], rest: [u8]) -> Size? {
  operators.first_where(operator => rest.starts_with(operator))?.size
}
