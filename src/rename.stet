// Finds the names in a value, notices that she has changed one, and makes that change in others.
import unicode

pub data Rename { from: List<u8>, to: List<u8> }

// A shorter name is too likely to turn up by chance.
const min_name_characters = 3

// Returns the rename that turns `before` into `after`, if that's all that differs.
pub fn between(before: [u8], after: [u8]) -> Rename? {
  (old_runs, new_runs) = (runs(before), runs(after))
  if old_runs.size != new_runs.size { return none }

  var changes = Set<Rename>()
  for at, run in old_runs {
    if run != new_runs[at] { changes.add(Rename { from: run, to: new_runs[at] }) }
  }

  [change] = changes.keys() else return none
  if is_long_name(change.from) and is_in_name(change.to, 0) { change } else { none }
}

// Returns the value's names that are long enough to be looked for in others.
pub fn names_in(value: [u8]) -> List<List<u8>> { runs(value).filter(run => is_long_name(run)) }

fn is_long_name(run: [u8]) -> Bool {
  is_in_name(run, 0) and unicode.grapheme_count(run.utf8_lossy()) >= min_name_characters
}

// Splits a value into its names and what's between them.
fn runs(value: [u8]) -> List<List<u8>> {
  var found = List<List<u8>>(), start = 0
  for end in 1..=value.size {
    if end == value.size or is_in_name(value, end) != is_in_name(value, start) {
      found.push(value[start..end])
      start = end
    }
  }

  found
}

// Returns the value with the new names in it, or none if that changes nothing. Where two renames
// overlap, the earlier one wins.
pub fn apply(renames: [Rename], value: [u8]) -> List<u8>? {
  if not renames.any(rename => value.contains(rename.from)) { return none }
  var renamed = List<u8>()
  add_renamed(edit renamed, renames, value, 0, value.size)
  if renamed == value { none } else { renamed }
}

// Adds one part of the value. The later renames only see what the first leaves of it.
fn add_renamed(edit renamed: List<u8>, renames: [Rename], value: [u8], from: Size, to: Size) {
  rename = renames.first() else return renamed.extend(value[from..to])
  var done = from
  while find_name(value, rename.from, done, to) is some(start) {
    add_renamed(edit renamed, renames[1..], value, done, start)
    renamed.extend(rename.to)
    done = start + rename.from.size
  }

  add_renamed(edit renamed, renames[1..], value, done, to)
}

pub fn has_name(value: [u8], name: [u8]) -> Bool {
  find_name(value, name, 0, value.size) is not none
}

// Returns the first place in this part of the value that has the name, with no letter or digit
// beside it.
fn find_name(value: [u8], name: [u8], from: Size, to: Size) -> Size? {
  var at = from
  loop {
    start = at + try value[at..to].find_bytes(name)
    if not [start - 1, start + name.size].any(beside => is_in_letter_or_digit(value, beside)) {
      return start
    }

    at = start + 1
  }
}

fn is_in_name(value: [u8], at: Size) -> Bool {
  value[at] is '.' | '-' | '_' or is_in_letter_or_digit(value, at)
}

// Whether there's a byte at `at` that's part of a letter, an accent or a digit, in any script.
fn is_in_letter_or_digit(value: [u8], at: Int) -> Bool {
  byte = value.get(at) else return false
  if byte < 0x80 { return byte.is_letter() or byte.is_digit() }

  for back in 0..4 {
    (char, size) = value.decode_char(at - back) else continue
    is_accent = unicode.category(char) is :nonspacing_mark | :spacing_mark
    return size > back and (unicode.is_letter(char) or unicode.is_digit(char) or is_accent)
  }

  false
}
