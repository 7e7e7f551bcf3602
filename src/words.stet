// The words of a command line, each with its quotes and the space before it.

pub type Kind =
  | plain
  | separator    // such as | or &&, after which another command starts
  | redirection  // such as > or 2>&
  | comment
  | document  // a whole here-document, from the line break before it to the end of its last line
  | unclosed  // a word whose quote, bracket or document is still open at the end of the line

// Where a word stands. Anywhere but in an argument, a subscript can hold spaces and operators, as
// in a[i + 1]=2. No gap's value may change a later word's place, so a keyword that could be in a
// gap, as in `for x do`, doesn't count.
pub type Place = start | after_time | after_variable | argument

// `space` is what stood between this word and the one before it.
pub data Word { space: List<u8>, text: List<u8>, kind: Kind, place: Place }

// How many bytes of the line it takes, with its space.
pub fn Word.size(self) -> Size { @space.size + @text.size }

pub fn Word.is_operator(self) -> Bool { @kind is :separator | :redirection }

pub fn Word.is_line_break(self) -> Bool { @kind == :separator and @text == "\n" }

pub data Line { words: List<Word>, trailing_space: List<u8> }

pub spec fn joined(words: [Word]) -> [u8] { words.flat_map(word => word.space + word.text) }
