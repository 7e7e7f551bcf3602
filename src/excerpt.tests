fn cut(raw: Str, partings: [Size], columns: Size) -> Text {
  row(Line.new(raw), [], partings, columns).map(run => run.text).join("")
}

const letters = "abcdefghijklmnopqrstuvwxyzABCDEFGHIJKLMNOPQRSTUVWXYZ"

test "a row that fits is whole, and one that's like no other keeps its start" {
  expect cut(letters, [40], 52) == letters
  expect cut(letters, [0], 20) == "abcdefghijklmnopqrs…" and cut(letters, [], 5) == "abcd…"
}

test "a cut row keeps five characters around each place where it differs, and five before its end" {
  expect cut(letters, [26], 23) == "abcdefghij…vwxyzABCDEF…"
  expect cut(letters, [52], 16) == "abcdefghij…VWXYZ"
  expect cut(letters, [52, 26], 28) == "abcdefghij…vwxyzABCDEF…VWXYZ"
}

test "a cut row keeps the later places where it differs, if they don't all fit" {
  expect cut(letters, [40, 20], 23) == "abcdefghij…JKLMNOPQRST…"
}

test "a cut row's spare room shows a part whole if it can, or else more of the start" {
  expect cut(letters, [40], 27) == "abcdefghijklmn…JKLMNOPQRST…"
  expect cut(letters, [40], 30) == "abcdefghijkl…JKLMNOPQRSTUVWXYZ"
}

test "a narrow row gives up the last place's surroundings, and then its start" {
  expect cut(letters, [26], 15) == "abcdefghij…zAB…" and cut(letters, [26], 6) == "abc…A…"
}

test "characters that are spelled out stay whole, and can't crowd out the last place" {
  marks = "\u{202e}".repeat(20)
  mark = `\xe2\x80\xae`
  expect cut("{marks}\u{202d}{marks}", [20 * mark.size + 11], 58)
    == "{mark}{mark}{mark}…\\xe2\\x80\\xad…"
}

test "a row never passes its edge" (raw: List<u8>, offsets: List<u8>, columns: u8) {
  line = Line.new(raw)
  runs = row(line, [], offsets.map(offset => offset % (line.text.size + 1)), Size(columns) + 1)
  expect tui.row_width(runs) <= Size(columns) + 1
}

// Returns the rows of a preview whose focus is the part in brackets.
fn previewed(text: Str, columns: Size, rows: Size) -> List<Text> {
  focus = Span { start: text.find_or_end('<'), end: text.find_or_end('>') + 1 }
  runs = around(Line.new(text), [], focus, Room { columns, rows })
  tui.wrap(runs, columns).map(line => copy line.map(run => run.text).join("").trim_end())
}

test previewed {
  "one two <x> three", 10, 2                    => ["one two", "<x> three"]
  "one <x> three four five six", 10, 2          => ["one <x>", "three fou…"]
  "zero one two three four five <x>", 10, 2     => ["…hree four", "five <x>"]
  "zero one two three <x> four five six", 14, 1 => ["…ree <x> four…"]
  "zero <aaaaa bbbbb ccccc> one", 10, 2         => ["…<aaaaa bb", "bbb ccccc…"]
  "zero <aaaaa bbbbb cccc>", 10, 2              => ["…<aaaaa bb", "bbb cccc>"]
}
