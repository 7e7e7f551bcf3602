// Writing a value in the line, and having it refused.
import ../keys { backspace, down, escape, left, page_down, page_up, rewrite, up }
import ./player { Player }

const pings: List<Text> = ["ping -c 3 web01", "ping -c 3 web02"]
const cats: List<Text> = ["cat a.txt | wc -l", "cat b.txt | wc -l"]

test "Tab opens a line with the selected value, which is still open after going back" {
  var player = Player.new(pings)
  player.open_only_pattern()
  list = player.screen()
  expect list.contains("Tab write") and player.press("\t").contains("Write: web02 ")
  expect player.press("{backspace}{backspace}13").preview() == ["ping -c 3 web13"]
    and player.press("\r").contains("NEW")
  expect player.press(escape).contains("Write: web13 ")
  expect player.press(escape) == list and player.screen().preview() == ["ping -c 3 web02"]

  expect player.press("db7\r").contains("Nothing matches") and player.app.review is none
  expect player.press("\t").contains("Write: db7 ")
    and player.prints("\r\r", "ping -c 3 db7", is_new: true)
}

test "a past value that's written isn't new" {
  var player = Player.new(pings)
  player.open_only_pattern()
  screen = player.press("\t{backspace}1\r")
  expect screen.contains("Used 1 time before") and not screen.contains("NEW")
  expect player.prints("\r", "ping -c 3 web01", is_new: false)
}

test "a value is printed as it was written, without the spaces around it" {
  value = each("'my notes.txt'", `my\ notes.txt`, "'a;b'", `"$HOME"/*.txt`, "c.txt", `c\ `, "' c '")
  space = each("", " ")
  var player = Player.new(cats)
  player.open_only_pattern()
  expect player.prints(rewrite("{space}{value}{space}\r\r"), "cat {value} | wc -l", is_new: true)
}

test "a comment can be rewritten, and one that's left alone keeps its last space" {
  var player = Player.new(["ls # one", "ls # two "])
  player.open_only_pattern()
  if each(true, false) {
    expect player.prints("\t\r\r", "ls # two ", is_new: false)
  } else {
    expect player.prints("\tor three \r\r", "ls # two or three", is_new: true)
  }
}

test "the list is as it was after Esc, whatever was pressed in the line" {
  var player = Player.new(List.filled_by(60, at => "ping web{at}"))
  list = player.press("\rweb{down.repeat(40)}{up.repeat(3)}")
  screen =
    player.press("\tx{up.repeat(30)}{page_up}{page_down}{page_down}\x1b[1;5H\x0e\x10\t{down}")
  expect screen.contains("Write: web22x ") and player.press(escape) == list
  expect player.press("7").contains("Filter: web7")
}

test "each gap keeps its own line, and the cursor comes back at its end" {
  var player = Player.new(["cp a x", "cp b y"])
  player.open_only_pattern()
  _ = player.press("\tc{left}\r\tz\r")
  for _ in 0..3 { _ = player.press(escape) }
  expect player.press("d").contains("Write: bcd ") and player.screen().preview() == ["cp bcd ‹2›"]
  expect player.press(rewrite("")).preview() == ["cp ‹1› ‹2›"]
}

test "Tab opens nothing on the list of patterns or on the review" {
  var player = Player.new(pings)
  for keys in ["", "\r\r"] { expect player.press(keys) == player.press("\t") }
}

test "a hidden character keeps its bytes from the filter to the line, and its spelling stays literal" {
  typed = each("\u{200c}", `\xe2\x80\x8c`)
  var player = Player.new(pings)
  player.open_only_pattern()
  expect player.press("b{typed}c\x01a\t").contains(`Write: ab\xe2\x80\x8cc `)
  expect player.prints("\r\r", "ping -c 3 ab{typed}c", is_new: true)
}

test "a refused value stays on the line with its reason, on a short screen too" {
  (value, reason) = each(
    ("", "empty"),
    ("  ", "empty"),
    ("my notes.txt", "Use quotes"),
    ("a;reboot", "operator"),
    ("a>b", "operator"),
    ("'a", "left open"),
    (`a\`, "left open"),
    ("#a", "comment"),
    ("-n", "option"),
  )
  var player = Player.new(cats, size: each((80, 24), (80, 6), (40, 6)))
  player.open_only_pattern()
  expect not player.press(rewrite(value)).contains(reason)
  screen = player.press("\r")
  expect screen.contains(reason) and screen.contains("Write: {value.trim()}")
  expect player.press(left).contains(reason) and not player.press(rewrite("c")).contains(reason)
  expect player.prints("\r\r", "cat c | wc -l", is_new: true)
}

test "Esc drops a refused value and its reason" {
  var player = Player.new(cats)
  player.open_only_pattern()
  list = player.screen()
  _ = player.press("\t x\r")
  expect player.press(escape) == list and player.prints("\r\r", cats[1], is_new: false)
}

test "a variable can't become a program, nor a file a descriptor" {
  var player = Player.new(["LANG=C sort a>out", "LANG=de sort b>out"])
  player.open_only_pattern()
  expect player.press(rewrite("rm\r")).contains("run as a program")
  expect player.press(rewrite("TZ=UTC\r")).contains("gap 2 of 2")
  expect player.press(rewrite("2\r")).contains("merge")
  expect player.prints(rewrite("c2\r\r"), "TZ=UTC sort c2>out", is_new: true)
}

test "a value is refused if a process id or a comment leaves it open, and its lookalike is taken" {
  (open, closed) = each((`$$'a\' b'`, `$'a\' b'`), ("$(echo #)", "$(echo a#b)"))
  var player = Player.new(cats, size: (100, 24))
  player.open_only_pattern()
  expect player.press(rewrite("{open}\r")).contains("left open")
  expect player.prints(rewrite("{closed}\r\r"), "cat {closed} | wc -l", is_new: true)
}
