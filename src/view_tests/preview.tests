// The preview of the command, above a gap's list.
import extra/tui
import ../keys { down }
import ./cutting { is_cut_from }
import ./player { Columns, Player, Rows, Screen }

test "the preview of a very long command shows the selected value" {
  settings = List.filled_by(20, at => "-e SETTING_{(at + 1).zero_pad(2)}=some-long-value").join(" ")
  var player = Player.new(["docker run --rm {settings} app:1", "docker run --rm {settings} app:2"])
  expect player.press("\r").preview().any(row => row.contains("app:2"))
  expect player.press(down).preview().any(row => row.contains("app:1"))
}

// How many parts a stretch of a command has, and how long each is.
data Stretch { parts: PartCount, part_size: PartSize }
type PartCount = Int where 0 <= it <= 12
type PartSize = Int where 1 <= it <= 70

fn Stretch.text(self, letter: Str, joint: Str) -> Text {
  "{letter.repeat(@part_size)}{joint}".repeat(@parts)
}

// A row can end at any space, so what's shown is compared without them.
fn ink(text: Str) -> Text { text.replace(" ", "") }

// Checks that the preview shows `value`, which is in the gap that's being filled in `whole`.
fn check_preview(screen: Screen, whole: Str, value: Str, size: (Int, Int)) {
  (columns, rows) = (size.0 - 2, min(size.1 - 10, 5))
  shown = ink(screen.preview().join(""))
  expect shown.is_empty() == (rows < 1)
  if rows < 1 { return }

  // Each row can waste a column before a wide character, and the ellipses take two.
  room = (columns - 1) * rows - 1
  expect is_cut_from(shown, ink(whole))
  expect shown.contains(ink(tui.truncate(value, room).trim_suffix("…")))
}

test "a preview shows the gap that's being filled, and marks what it leaves out" (
  before: Stretch,
  inside: Stretch,
  after: Stretch,
  columns: Columns,
  rows: Rows,
) {
  (letter, joint) = each(("v", " "), ("v", "/"), ("v", ""), ("日", " "))
  (start, end) = (before.text("b", " "), after.text("a", " "))
  (long, short) = ("'<{inside.text(letter, joint)}>'", "'<short>'")
  var player = Player.new(
    ["cp old {start}{short} {end}last", "cp new {start}{long} {end}final"],
    size: (columns, rows),
  )

  for (keys, values, current) in [
    ("\r", ["new", "‹2›", "‹3›"], 0),
    ("\r", ["new", long[..], "‹3›"], 1),
    (down, ["new", short, "‹3›"], 1),
    ("\r", ["new", short, "final"], 2),
    ("?", ["new", short, "‹3›"], 2),
  ] {
    whole = "cp {values[0]} {start}{values[1]} {end}{values[2]}"
    check_preview(player.press(keys), whole, values[current], (columns, rows))
  }
}
