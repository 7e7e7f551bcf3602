const backspace: tui.Event = :key(:backspace, :plain)
const left: tui.Event = :key(:left, :plain)
const home: tui.Event = :key(:home, :plain)

fn after(value: [u8], events: [tui.Event]) -> Field {
  var field = Field.new(value)
  for event in events { _ = field.handle(event) }
  field
}

fn keys(text: Str) -> List<tui.Event> { text.chars.map(char => :key(:char(char), :plain)) }

test "a value keeps its bytes in the line" (value: List<u8>, text: Text) {
  expect Field.new(value).value() == value and Field.new(text).value() == text
}

test "each character keeps its bytes in the line, whether it was there or is typed" {
  set_time_limit(120s)
  codes = List.filled_by(0x3100, at => at) + List.filled_by(0x11000, at => 0xe0000 + at - 0x100)
  for char in codes.filter_map(code => Char.of(u32(code))) {
    expect after("a{char}", [:key(:char(char), :plain)]).value() == "a{char}{char}"
  }
}

test "what's spelled out is one character in the line" {
  hidden: List<u8> = if each(true, false) {
    [each(u8(0xe9), 0x80)]
  } else {
    each("\n", "\r", "\t", "\u{a0}", "\u{200b}", "\u{200d}", "\u{e0041}").bytes
  }

  value = concat(["a", hidden, hidden, "b"])
  expect after(value, [left, backspace]).value() == concat(["a", hidden, "b"])
  expect after(value, [left, left] + keys("x")).value() == concat(["a", hidden, "x", hidden, "b"])
  expect after(value, [left, left, left, :key(:delete, :plain)]).value()
    == concat(["a", hidden, "b"])
}

test "what's typed in the line is taken literally" {
  var field = after("", keys(`\xe9↵`))
  expect field.value() == `\xe9↵`
  _ = field.handle(backspace)
  _ = field.handle(backspace)
  expect field.value() == `\xe`
}

test "a paste loses only the line breaks at its end" {
  expect after("", [:paste("'a\tb\rc\r\nd'\r\n\r")]).value() == "'a\tb\nc\nd'"
}

test "keys do in the line what they do in the filter" (choices: List<u8>) {
  var events = keys("a é/日") + [:paste("b c\n")]
  for key in [tui.Key.left, :right, :up, :down, :home, :end, :backspace, :delete, :enter] {
    for mods in [tui.Mods.plain, :ctrl, :alt] { events.push(:key(key, mods)) }
  }

  for char in "abdefhjknptuwy_".chars {
    events.extend([:key(:char(char), :ctrl), :key(:char(char), :alt)])
  }

  var filter = "one two/three", session = ui.Session.new((80, 1))
  var field = Field.new(filter)
  for choice in choices {
    event = events[choice % events.size]
    session.send_event(event)
    _ = session.render((edit provider) => with ui.View = edit provider {
      _ = ui.text_input("filter", edit filter)
    })

    _ = field.handle(event)
    expect field.value() == filter
  }
}

test "a key that does nothing doesn't change what's undone" {
  events = keys("a") + [:key(:char('a'), :alt)] + keys("b") + [:key(:char('_'), :ctrl)]
  expect after("x", events).value() == "x"
}

test "the line doesn't handle Esc, Tab, Ctrl-C, Ctrl-L or Ctrl-Z" {
  var field = after("a", keys("b"))
  event: tui.Event = if each(true, false) {
    :key(:char(each('c', 'l', 'z')), :ctrl)
  } else {
    :key(each(:escape, :tab), :plain)
  }

  expect not field.handle(event)
}

test "a long line shows what's around the cursor" {
  value = concat(["abcdefghijklmnopqrstuvwxyz", [u8(0xe9)], "日"])
  expect after(value, []).window(40) == (`abcdefghijklmnopqrstuvwxyz\xe9日`, 32)
  expect after(value, []).window(12) == (`…wxyz\xe9日`, 11)
  expect after(value, [home]).window(12) == ("abcdefghijk…", 0)
  expect after(value, List.filled(14, left)).window(12) == ("…hijklmnopq…", 8)
}

test "the line's cursor is always in sight" (value: List<u8>, lefts: u8, spare: u8) {
  columns = Int(spare) + 2
  (text, cursor) = after(value, List.filled(lefts, left)).window(columns)
  expect cursor < columns and tui.display_width(text) <= columns
}
