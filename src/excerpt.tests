fn cut(raw: Str, partings: [Size], columns: Size) -> Text {
  row(Line.new(raw), [], partings, columns).map(run => run.text).join("")
}

const letters = "abcdefghijklmnopqrstuvwxyzABCDEFGHIJKLMNOPQRSTUVWXYZ"

test "a row that fits is whole, and one that's like no other keeps its start" {
  expect cut(letters, [40], 52) == letters
  expect cut(letters, [0], 20) == "abcdefghijklmnopqrs…" and cut(letters, [], 5) == "abcd…"
}

test "a place has five characters on either side, and the end has the five before it" {
  expect cut(letters, [26], 23) == "abcdefghij…vwxyzABCDEF…"
  expect cut(letters, [52], 16) == "abcdefghij…VWXYZ"
  expect cut(letters, [52, 26], 28) == "abcdefghij…vwxyzABCDEF…VWXYZ"
}

test "the later places win" {
  expect cut(letters, [40, 20], 23) == "abcdefghij…JKLMNOPQRST…"
}

test "spare room shows a part whole if it can, or else more of the start" {
  expect cut(letters, [40], 27) == "abcdefghijklmn…JKLMNOPQRST…"
  expect cut(letters, [40], 30) == "abcdefghijkl…JKLMNOPQRSTUVWXYZ"
}

test "a narrow row gives up the last place's surroundings, and then its start" {
  expect cut(letters, [26], 15) == "abcdefghij…zAB…" and cut(letters, [26], 6) == "abc…A…"
}

test "characters that are spelled out stay whole, and can't crowd out the last place" {
  marks = "\u{202e}".repeat(20)
  mark = `\xe2\x80\xae`
  expect cut("{marks}\u{202d}{marks}", [20 * mark.size + 11], 58)
    == "{mark}{mark}{mark}…\\xe2\\x80\\xad…"
}

test "a row never passes its edge" (raw: List<u8>, offsets: List<u8>, columns: u8) {
  line = Line.new(raw)
  runs = row(line, [], offsets.map(offset => offset % (line.text.size + 1)), Size(columns) + 1)
  expect tui.row_width(runs) <= Size(columns) + 1
}
