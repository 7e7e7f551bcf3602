// Finds where a word ends, through all the quotes and brackets that are nested in it.
//
// What's in $(…), <(…) and >(…) is whole commands, which only the splitter can read. So callers
// pass `substitution_size`. It gets what follows the opening bracket, and returns the size up to
// and including the closing one, or none if that never comes.

// What the scan is inside of.
table Nesting   | closer: u8 | has_escapes: Bool {
  single_quotes | '\''       | false
  dollar_quotes | '\''       | true
  double_quotes | '"'        | true
  backticks     | '`'        | true
  substitution  | ')'        | true
  parentheses   | ')'        | true
  braces        | '}'        | true
  brackets      | ']'        | true
}

const word_breaks = ascii_set(" \t\n|&;()<>")

// Wherever they stand, these bytes open, close and end nothing.
const ordinary = ascii_set_where(c => c is 'a'..='z' | 'A'..='Z' | '+'..=':' | '=' | '@' | '_')

// Returns the size of the word that `rest` starts with, or none if it's never closed. The first
// `known` bytes are part of it.
pub fn word_size(rest: [u8], known: Size, substitution_size: fn([u8]) -> Size?) -> Size? {
  var at = known, end = known
  loop {
    at = skip_joins(rest, at)
    byte = rest.get(at) else break
    if byte == '\\' {
      if at + 1 == rest.size { return none }
      at += 2
    } else if opening(rest[at..], none) is some((size, nesting)) {
      at += size + try closed_size(rest[at + size..], nesting, substitution_size)
    } else if word_breaks.has(byte) {
      break
    } else {
      at += literal_size(rest[at..])
    }

    end = at
  }

  // Continued lines after the word are space, unless the shell could join it to what follows, as in
  // 2> and $(.
  if rest.get(at) is some('<' | '>' | '(') { at } else { end }
}

// `rest` follows a [. Returns the size up to and including its ], or none if that never comes.
pub fn subscript_size(rest: [u8], substitution_size: fn([u8]) -> Size?) -> Size? {
  closed_size(rest, :brackets, substitution_size)
}

// A `substitution_size` that doesn't read the commands, and goes by their quotes and brackets
// alone.
pub fn rough_substitution_size(rest: [u8]) -> Size? {
  var open: List<Nesting> = [:substitution]
  var at = 0
  while open.last() is some(inside) { at += try read_piece(rest[at..], inside, edit open) }
  at
}

// `rest` follows an opening quote or bracket. Returns the size up to and including what closes
// that, or none if nothing does.
fn closed_size(rest: [u8], outermost: Nesting, substitution_size: fn([u8]) -> Size?) -> Size? {
  var open: List<Nesting> = [outermost]
  var at = 0
  while open.last() is some(inside) {
    if inside == :substitution {
      _ = open.pop()
      at += try substitution_size(rest[at..])
    } else {
      at += try read_piece(rest[at..], inside, edit open)
    }
  }

  at
}

// Reads an escape, a quote, a bracket or a run of other bytes, and returns its size, or none if the
// line ends first. `inside` is the last of those that are `open`.
fn read_piece(rest: [u8], inside: Nesting, edit open: List<Nesting>) -> Size? {
  byte = try rest.first()
  if byte == '\\' and inside.has_escapes {
    if rest.size == 1 { none } else { 2 }
  } else if byte == inside.closer {
    _ = open.pop()
    1
  } else if opening(rest, inside) is some((size, nesting)) {
    open.push(nesting)
    size
  } else {
    literal_size(rest)
  }
}

// `rest` starts with a byte that opens and closes nothing. Returns the size of a run of those. $$
// is the shell's process id, so its second half can't begin $' or $(.
fn literal_size(rest: [u8]) -> Size {
  if rest[0] != '$' { return rest.skip(1, ordinary) }
  next = skip_joins(rest, 1)
  rest.skip(if rest.get(next) == '$' { next + 1 } else { 1 }, ordinary)
}

// Whether `rest` starts with a quote or a bracket that's part of a word, as <( is.
pub fn starts_nesting(rest: [u8]) -> Bool { opening(rest, none) is not none }

// If `rest` starts with a quote or a bracket that counts here, returns its size and what it opens.
fn opening(rest: [u8], inside: Nesting?) -> (Size, Nesting)? {
  if inside is :single_quotes | :dollar_quotes | :backticks { return none }
  match rest {
    ['$', ..] => {
      next = skip_joins(rest, 1)
      (next + 1, try after_dollar(rest[next..], inside))
    }
    ['`', ..] => (1, :backticks)
    _ if inside == :double_quotes => none
    ['\'', ..] => (1, :single_quotes)
    ['"', ..] => (1, :double_quotes)
    ['<' | '>', '(', ..] if inside is none | :braces => (2, :substitution)
    ['(', ..] if inside is :substitution | :parentheses => (1, :parentheses)
    ['[', ..] if inside == :brackets => (1, :brackets)
    else => none
  }
}

fn after_dollar(rest: [u8], inside: Nesting?) -> Nesting? {
  match rest {
    ['(', '(', ..] => :parentheses  // arithmetic, which has no comments or documents
    ['(', ..] => :substitution
    ['{', ..] => :braces
    ['[', ..] => :brackets
    ['\'', ..] if inside != :double_quotes => :dollar_quotes
    else => none
  }
}

// Skips continued lines, which the shell leaves out even in the middle of a word.
pub fn skip_joins(line: [u8], from: Size) -> Size {
  var at = from
  while line[at..].starts_with("\\\n") { at += 2 }
  at
}

// Leaves out the quotes and backslashes, which is all that it takes to read a program's name.
pub fn unquoted(name: [u8]) -> List<u8> {
  name.replace("\\\n", "").filter(byte => byte is not '\'' | '"' | '\\')
}
