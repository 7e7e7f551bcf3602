// The layout, on screens of any size. The view's other tests are in src/view_tests, by subject.
import ./keys { down }
import ./view_tests/histories { history }
import ./view_tests/player { Columns, Player, Rows }

test "a long command doesn't hide the NEW label, even on a small screen" {
  long = "z".repeat(2000)
  var player = Player.new(["cp {long} a 1", "cp {long} b 2"], size: (20, 5))
  expect player.press("\r\r{down}\r").contains("NEW")
}

test "a long command doesn't hide the lists on half a screen" {
  long = "--option=value ".repeat(30)
  var player = Player.new(["rsync {long} web", "rsync {long} db"], size: (80, 12))
  expect player.screen().contains("2 rsync")
  screen = player.press("\r")
  expect screen.contains("1 db") and screen.contains("1 web")
}

test "the selected row is on the screen, whatever its size and the command's length" (
  columns: Columns,
  rows: Rows,
  length: u8,
) {
  long = "word ".repeat(Int(length))
  var player = Player.new(["cp {long}a x", "cp {long}b y", "cp {long}c z"], size: (columns, rows))
  expect player.screen().contains("3 cp")
  expect player.press("\r{down}{down}").contains("1 a")
  expect player.press("\r{down}{down}").contains("1 none y")
}

test "a screen of any size can be drawn" (columns: u8, rows: u8) {
  var player = Player.new(history, size: (Int(columns), Int(rows)))
  for keys in ["", "\r", "\r", "\r"] { _ = player.press(keys) }
}

// Returns what the screen has in the style, which a selected row would add to.
fn text_in(frame: tui.Frame, style: Style) -> List<Text> {
  runs = frame.runs().flat_map(line => line.filter(run => run.style == style))
  runs.map(run => run.text)
}

test "a pattern that's cut keeps the color of its gaps" {
  long = "--option=value ".repeat(8)
  var player = Player.new(
    ["cp a {long}x -v", "cp b {long}y -v", "cp c {long}-z", "cp d {long}-z"],
    size: (80, 8),
  )
  row = player.screen().labels()[1]
  expect row.contains("…") and row.ends_with("‹2› -v")
  expect text_in(player.render(), open_gap).filter(text => text.contains("‹")) == ["‹1›", "‹2›"]
}
