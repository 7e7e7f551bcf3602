// Recognizes a word that sets a variable, as LANG=C and a[i + 1]+=2 do.
import ./quoting { skip_joins }

pub const name_bytes = ascii_set_where(c => c is 'a'..='z' | 'A'..='Z' | '0'..='9' | '_')

// How a word starts, if it stands where a variable can be set.
pub data Head { sets_variable: Bool = false, subscript_end: Size = 0 }

// Returns none if there's a subscript that's never closed. src/quoting.stet explains
// `substitution_size`.
pub fn head_of(rest: [u8], substitution_size: fn([u8]) -> Size?) -> Head? {
  if rest.first() is not some('a'..='z' | 'A'..='Z' | '_') { return Head {} }

  var at = 0, subscript_end = 0
  while rest.get(at) is some(byte) and name_bytes.has(byte) {
    at = skip_joins(rest, rest.skip(at, name_bytes))
  }

  if rest.get(at) == '[' {
    subscript_end = at + 1 + try quoting.subscript_size(rest[at + 1..], substitution_size)
    at = skip_joins(rest, subscript_end)
  }

  Head { sets_variable: rest[at..] is ['=', ..] | ['+', '=', ..], subscript_end }
}
