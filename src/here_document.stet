// Finds where a here-document ends, as bash does.

pub type HereDocument {
  last_line: List<u8>,
  drops_tabs: Bool,
  joins_lines: Bool,  // whether a backslash continues a line, as it does if nothing was quoted
}

// Between double quotes, a backslash before any other byte stands for itself.
const escapes_in_quotes = ascii_set("\"\\$`\n")

// Whether this redirection is << or <<-, perhaps after a file descriptor.
pub fn is_operator(redirection: [u8]) -> Bool {
  redirection.contains("<<") and not redirection.contains("<<<")
}

pub fn HereDocument.new(operator: [u8], delimiter: [u8]) -> HereDocument {
  last_line = without_quotes(delimiter)
  HereDocument {
    last_line,
    drops_tabs: operator.ends_with("-"),
    joins_lines: last_line == delimiter.replace("\\\n", ""),
  }
}

fn without_quotes(word: [u8]) -> List<u8> {
  var bare = List<u8>(), at = 0
  var quote: u8? = none
  while at < word.size {
    match (quote, word[at..]) {
      (none | some('"'), ['\\', escaped, ..])
          if quote is none or escapes_in_quotes.has(escaped) => {
        if escaped != '\n' { bare.push(escaped) }
        at += 1
      }
      (none, ['$', '\'' | '"', ..]) => {}
      (none, ['\'' | '"', ..]) => quote = word[at]
      _ if quote == word[at] => quote = none
      else => bare.push(word[at])
    }

    at += 1
  }

  bare
}

// `rest` starts with the line break before the document. Returns the size up to the end of its last
// line, or none if that never comes.
pub fn HereDocument.size_in(self, rest: [u8], is_in_substitution: Bool) -> Size? {
  var end = 0
  while end < rest.size {
    start = end + 1
    end = start + @line_size(rest[start..])
    line = rest[start..end].replace("\\\n", "")
    indent = if @drops_tabs { line.skip(0, "\t") } else { 0 }
    if line == @last_line or line[indent..] == @last_line { return end }

    // A substitution's closing bracket can be on the last line, as in END).
    if is_in_substitution
        and rest[start + indent..end].strip_prefix(@last_line) is some(after)
        and after.has(')') {
      return end - after.size
    }
  }

  none
}

fn HereDocument.line_size(self, rest: [u8]) -> Size {
  var size = 0
  while size < rest.size and rest[size] != '\n' {
    size += if @joins_lines and rest[size] == '\\' and size + 1 < rest.size { 2 } else { 1 }
  }

  size
}
