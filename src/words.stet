// Splits a command line into words as a shell would, but keeps the quotes and the spacing.
import ./here_document { HereDocument }

pub type Kind =
  | plain
  | separator    // such as | or &&, after which another command starts
  | redirection  // such as > or 2>&
  | comment
  | document  // a whole here-document, from the line break before it to the end of its last line
  | unclosed  // a word whose quote, bracket or document is still open at the end of the line

// `space` is what stood between this word and the one before it.
pub data Word { space: List<u8>, text: List<u8>, kind: Kind }

pub data Line { words: List<Word>, trailing_space: List<u8> }

pub spec fn joined(words: [Word]) -> [u8] { words.flat_map(word => word.space + word.text) }

// What the words so far mean for those that follow.
pub type Splitter {
  operator: List<u8>? = none,                // the last word, if it's a redirection
  documents: Deque<HereDocument> = Deque(),  // those that follow the next line break
}

// What the scanner is inside of.
table Nesting   | closer: u8 | has_escapes: Bool {
  single_quotes | '\''       | false
  dollar_quotes | '\''       | true
  double_quotes | '"'        | true
  backticks     | '`'        | true
  parentheses   | ')'        | true
  braces        | '}'        | true
}

// In both lists, an operator comes before any that it starts with.
const separators: List<Text> = ["&&", "||", "|&", ";;", "|", "&", ";", "(", ")", "\n"]

const redirections: List<Text> = [
  "&>>", "&>", "<<<", "<<-", "<<", "<&", "<>", "<", ">>", ">&", ">|", ">",
]

const digits = ascii_set("0123456789")
pub const name_bytes = ascii_set_where(c => c is 'a'..='z' | 'A'..='Z' | '0'..='9' | '_')
const word_breaks = ascii_set(" \t\n|&;()<>")

// Wherever they stand, these bytes open, close and end nothing.
const ordinary = ascii_set_where(c => c is 'a'..='z' | 'A'..='Z' | '+'..=':' | '=' | '@' | '_')

pub fn split(line: [u8]) -> Line {
  // No byte is lost, added or moved.
  claim joined(result.words) + result.trailing_space == line

  var words = List<Word>(), splitter = Splitter.new(), at = 0
  loop {
    // The words so far, with their spaces, are just what has been read.
    invariant 0 <= at <= line.size and joined(words) == line[..at]

    start = skip_space(line, at)
    if start == line.size { return Line { words, trailing_space: line[at..] } }
    (size, kind) = splitter.read(line[start..])
    words.push(Word { space: line[at..start], text: line[start..start + size], kind })
    at = start + size
  }
}

pub fn Splitter.new() -> Splitter { Splitter {} }

// Returns the word that the rest of a line starts with, or none if it's blank.
pub fn Splitter.next(edit self, rest: [u8]) -> Word? {
  start = skip_space(rest, 0)
  if start == rest.size { return none }
  (size, kind) = @read(rest[start..])
  Word { space: rest[..start], text: rest[start..start + size], kind }
}

// Returns the size and the kind of the word that `rest` starts with, and takes note of it.
fn Splitter.read(edit self, rest: [u8]) -> (Size, Kind) {
  before = @operator.take()
  if rest.starts_with("\n") and @documents.pop_front() is some(document) {
    size = document.size_in(rest) else return (rest.size, :unclosed)
    return (size, :document)
  }

  (size, kind) = first_word(rest)
  if kind == :redirection { @operator = copy rest[..size] }
  if kind == :plain and before is some(operator) and here_document.is_operator(operator) {
    @documents.push_back(HereDocument.new(operator, rest[..size]))
  }

  (size, kind)
}

// Leaves out the quotes and backslashes, which is all that it takes to read a program's name.
pub fn unquoted(name: [u8]) -> List<u8> {
  name.replace("\\\n", "").filter(byte => byte is not '\'' | '"' | '\\')
}

// Leaves out the unquoted space at each end, even after a comment.
pub fn trim(line: [u8]) -> [u8] {
  parts = split(line)
  last = parts.words.last() else return line[..0]
  inner = line[parts.words[0].space.size..line.size - parts.trailing_space.size]
  if last.kind == :comment { inner.trim_end() } else { inner }
}

pub fn is_blank(line: [u8]) -> Bool { skip_space(line, 0) == line.size }

// A backslash before a line break continues the line, so it counts as space.
fn skip_space(line: [u8], from: Size) -> Size {
  require from <= line.size
  claim from <= result <= line.size

  var at = from
  while at < line.size {
    if line[at] is ' ' | '\t' {
      at += 1
    } else if line[at..].starts_with("\\\n") {
      at += 2
    } else {
      break
    }
  }

  at
}

// Returns the size and the kind of the word that `rest` starts with.
fn first_word(rest: [u8]) -> (Size, Kind) {
  if rest.starts_with("#") { return (rest.find_or_end('\n'), :comment) }

  descriptor = descriptor_size(rest)
  if opening(rest[descriptor..], none) is none {
    if leading(redirections, rest[descriptor..]) is some(size)
        and (descriptor == 0 or rest[descriptor] != '&') {
      return (descriptor + size, :redirection)
    }

    if leading(separators, rest) is some(size) { return (size, :separator) }
  }

  if plain_size(rest) is some(size) { (size, :plain) } else { (rest.size, :unclosed) }
}

// A file descriptor's number or variable belongs to its redirection, as in 2> and {log}>.
fn descriptor_size(rest: [u8]) -> Size {
  if not rest.starts_with("\{") { return rest.skip(0, digits) }
  end = rest.skip(1, name_bytes)
  if end > 1 and rest.get(end) == '}' { end + 1 } else { 0 }
}

// Returns the size of the operator that `rest` starts with.
fn leading(operators: [Text], rest: [u8]) -> Size? {
  operators.first_where(operator => rest.starts_with(operator))?.size
}

// Returns the size of the plain word that `rest` starts with, or none if it's never closed.
fn plain_size(rest: [u8]) -> Size? {
  var open = List<Nesting>(), at = 0, end = 0
  while at < rest.size {
    inside: Nesting? = open.last()
    if inside is none and rest[at..].starts_with("\\\n") {
      at += 2
      continue
    }

    if rest[at] == '\\' and (inside?.has_escapes else true) {
      if at + 1 == rest.size { return none }
      at += 2
    } else if inside?.closer == rest[at] {
      _ = open.pop()
      at += 1
    } else if opening(rest[at..], inside) is some((size, nesting)) {
      open.push(nesting)
      at += size
    } else if inside is none and word_breaks.has(rest[at]) {
      break
    } else {
      at = rest.skip(at + 1, ordinary)
    }

    end = at
  }

  if not open.is_empty() { return none }

  // Continued lines after the word are space, unless the shell could join it to what follows, as in
  // 2> and $(.
  if rest.get(at) is some('<' | '>' | '(') { at } else { end }
}

// If `rest` starts with a quote or a bracket that counts here, returns its size and what it opens.
fn opening(rest: [u8], inside: Nesting?) -> (Size, Nesting)? {
  if inside is :single_quotes | :dollar_quotes | :backticks { return none }
  match rest {
    ['$', '(', ..] => (2, :parentheses)
    ['$', '{', ..] => (2, :braces)
    ['`', ..] => (1, :backticks)
    _ if inside == :double_quotes => none
    ['$', '\'', ..] => (2, :dollar_quotes)
    ['\'', ..] => (1, :single_quotes)
    ['"', ..] => (1, :double_quotes)
    ['<' | '>', '(', ..] if inside is none => (2, :parentheses)
    ['(', ..] if inside == :parentheses => (1, :parentheses)
    else => none
  }
}
