import ./history as history_file
import ./keys { backspace, down, escape, rewrite, right, up }
import ./samples { Sample }
import ./view_tests/histories { history }
import ./view_tests/player { Columns, Player, Rows }

test "the patterns are listed with their uses, and an example of the selected one" {
  var player = Player.new(history)
  screen = player.screen()
  expect screen.contains("3 of 3") and screen.contains("4 scp ‹1› ‹2›")
  expect screen.contains("scp app.tgz web1:/srv")
}

test "a used command is reviewed, and then accepted" {
  var player = Player.new(history)
  screen = player.press("\r\r\r")
  expect screen.contains("Used 2 times before") and not screen.contains("NEW")
  expect player.app.outcome is none
  expect player.prints("\r", "scp app.tgz web1:/srv", is_new: false)
}

test "a new combination is labeled before it's accepted" {
  var player = Player.new(history)
  expect player.press("\r{down}\r{down}\r").contains("NEW") and player.app.outcome is none
  expect player.prints("\r", "scp 'My Notes.txt' web1:/srv", is_new: true)
}

test "the filter finds a pattern by a value in a gap, and shows that example" {
  var player = Player.new(history)
  screen = player.press("notes")
  expect screen.contains("1 of 3")
    and screen.contains("scp ‹1› ‹2›")
    and not screen.contains("uptime")
  expect screen.contains("scp 'My Notes.txt' backup:/home")
}

test "each gap has a filter of its own, which is still there after going back" {
  var player = Player.new(history)
  expect player.press("scp\rmy\rweb").contains("2 of 3")
  expect player.press(escape).contains("Filter: my")
  expect player.prints("\rweb2\r\r", "scp 'My Notes.txt' web2:/srv", is_new: true)
}

test "Enter does nothing while nothing matches" {
  var player = Player.new(history)
  expect player.press("?\r").contains("Nothing matches") and player.app.steps.is_empty()
  screen = player.press("{backspace}\r?\r")
  expect screen.contains("Nothing matches") and screen.contains("scp ‹1› ‹2›")
  expect player.app.steps.size == 1
}

test "a long command doesn't hide the label, even on a small screen" {
  long = "z".repeat(2000)
  var player = Player.new(["cp {long} a 1", "cp {long} b 2"], size: (20, 5))
  expect player.press("\r\r{down}\r").contains("NEW")
}

test "a long command doesn't hide the lists on half a screen" {
  long = "--option=value ".repeat(30)
  var player = Player.new(["rsync {long} web", "rsync {long} db"], size: (80, 12))
  expect player.screen().contains("2 rsync")
  screen = player.press("\r")
  expect screen.contains("1 db") and screen.contains("1 web")
}

test "each spacing of a command can be chosen" {
  var player = Player.new(history)
  expect player.press("{down}\r").contains("uptime··")
  expect player.press(right).contains("Spacing 2 of 2")
  expect player.prints("\r", "uptime", is_new: false)
}

test "Esc goes back a step at a time, and a changed pick changes the order" {
  var player = Player.new(history)
  _ = player.press("\r{down}\r{down}\r")
  expect player.press(escape).contains("scp 'My Notes.txt' web1:/srv")
  expect player.press(escape).contains("scp 'My Notes.txt' ‹2›")
  expect player.press("{up}\r").contains("2 all web1:/srv")
  for _ in 0..2 { _ = player.press(escape) }
  expect player.app.outcome is none
  _ = player.press(escape)
  expect player.session.has_quit() and player.app.outcome == :abandoned
}

test "whatever keys are pressed, what's accepted was shown, with the right label" (
  choices: List<u8>,
) {
  var player = Player.new(history, size: (70, 16)), screen = player.screen()
  for choice in choices.first_items(40) {
    events = player.session.active_events()
      + [:key(:char('b'), :plain), :key(:char('2'), :plain), :key(:backspace, :plain)]
    player.session.send_event(events[choice % events.size])
    next_screen = player.screen()
    if player.session.has_quit() { break }
    screen = next_screen
  }

  // Drawn keys seldom get to the end, so clear any filter that hides everything, and go on.
  for _ in 0..50 {
    if player.session.has_quit() { break }
    next_screen =
      player.press(if screen.contains("Nothing matches") { "\x05{backspace}" } else { "\r" })
    if not player.session.has_quit() { screen = next_screen }
  }

  if player.app.outcome is some(:accepted(answer)) {
    text = answer.text.utf8_lossy()
    expect screen.contains(text.trim()) and answer.is_new == screen.contains("NEW")
    expect answer.is_new == not history.has(text)
  }
}

test "the values that she finds by name are the ones in the command" {
  (file, file_filter) = each(("app.tgz", "app"), ("'My Notes.txt'", "notes"))
  target = each("web1:/srv", "web2:/srv", "backup:/home")
  text = "scp {file} {target}"
  var player = Player.new(history)
  screen = player.press("scp\r{file_filter}\r{target}\r")
  expect screen.contains(text) and screen.contains("NEW") == not history.has(text)
  expect player.prints("\r", text, is_new: not history.has(text))
}

test "the selected row is on the screen, whatever its size and the command's length" (
  columns: Columns,
  rows: Rows,
  length: u8,
) {
  long = "word ".repeat(Int(length))
  var player = Player.new(["cp {long}a x", "cp {long}b y", "cp {long}c z"], size: (columns, rows))
  expect player.screen().contains("3 cp")
  expect player.press("\r{down}{down}").contains("1 a")
  expect player.press("\r{down}{down}").contains("1 none y")
}

test "a screen of any size can be drawn" (columns: u8, rows: u8) {
  var player = Player.new(history, size: (Int(columns), Int(rows)))
  for keys in ["", "\r", "\r", "\r"] { _ = player.press(keys) }
}

// Returns what the screen has in the style, which a selected row would add to.
fn text_in(frame: tui.Frame, style: Style) -> List<Text> {
  runs = frame.runs().flat_map(line => line.filter(run => run.style == style))
  runs.map(run => run.text)
}

test "a pattern that's cut keeps the color of its gaps" {
  long = "--option=value ".repeat(8)
  var player = Player.new(
    ["cp a {long}x -v", "cp b {long}y -v", "cp c {long}-z", "cp d {long}-z"],
    size: (80, 8),
  )
  row = player.screen().labels()[1]
  expect row.contains("…") and row.ends_with("‹2› -v")
  expect text_in(player.render(), open_gap).filter(text => text.contains("‹")) == ["‹1›", "‹2›"]
}

test "a tab that's pasted into the filter separates its words" {
  var player = Player.new(history)
  expect player.press("\x1b[200~notes\tscp\x1b[201~").contains("1 of 3")
}

test "only the patterns of the recent commands are listed, and the title says so" {
  lines: List<Text> = ["ls -la", "ls -la", "ls -la", "ping web01", "ping web02", "df -h"]
  var player = Player.new(lines, last: 3), plain = Player.new(lines)
  expect player.screen().rows() == ["2 ping ‹1›", "1 df -h"]
  expect player.screen().title() == "Patterns in the last 3 commands"
    and player.screen().contains("2 of 2")
  expect player.press("ls").contains("Nothing matches")
  expect player.prints("{backspace}{backspace}\r\r\r", "ping web02", is_new: false)

  expect plain.screen().rows() == ["3 ls -la", "2 ping ‹1›", "1 df -h"]
  expect plain.screen().title() == "Patterns"
}

test "the title has the number that was asked for" {
  (last, title) = each((1, "1 command"), (1000, "1,000 commands"))
  var player = Player.new(history, last: last)
  expect player.screen().title() == "Patterns in the last {title}"
}

test "the uses, the example and the order of a gap's values go by the recent commands" {
  pinged = ["web01"].repeat(5) + ["web02", "web01", "web02"]
  lines = pinged.map(host => "ping {host}")
  (last, uses, example, rows) = each(
    (3, 3, "ping web02", "2 web02, 1 web01"),
    (8, 8, "ping web01", "6 web01, 2 web02"),
    (1000, 8, "ping web01", "6 web01, 2 web02"),
  )
  var player = Player.new(lines, last: last)
  expect player.screen().rows() == ["{uses} ping ‹1›"] and player.screen().contains(example)
  expect player.press("\r").rows().join(", ") == rows
}

test "a tie in recent uses goes to the pattern that was used last" {
  (last, rows) = each((3, "2 df -h, 1 id"), (4, "2 df -h, 2 id"), (5, "3 id, 2 df -h"))
  var player = Player.new(["id", "id", "id", "id", "df -h", "id", "df -h"], last: last)
  expect player.screen().rows().join(", ") == rows
}

test "a name is carried among the recent commands" {
  var player =
    Player.new(["ls", "ssh web01 uptime > web01.log", "ssh web02 uptime > web02.log"], last: 2)
  expect player.screen().rows() == ["2 ssh ‹1› uptime > ‹2›"]
  expect player.press("\r{rewrite("web13")}\r").rows()
    == ["carried web13.log", "1 all web02.log", "1 none web01.log"]
  expect player.prints("\r\r", "ssh web13 uptime > web13.log", is_new: true)
}

test "an old command isn't found by the filter, but its values are offered and it isn't new" {
  var player = Player.new(["cp old x", "cp old x", "cp old x", "cp now y"], last: 1)
  expect player.screen().contains("cp now y") and player.press("old").contains("Nothing matches")
  expect player.press("{backspace.repeat(3)}\r").rows() == ["1 now", "0 old"]
  expect player.press("{down}\r").rows() == ["0 all x", "1 none y"]
  expect player.press("\r").contains("Used 3 times before")
  expect player.prints("\r", "cp old x", is_new: false)
}

test "a combination from a pattern that isn't listed isn't new either" {
  var player = Player.new(["cp a y | wc", "cp a x|wc", "cp b y|wc"], last: 2)
  expect player.screen().rows() == ["2 cp ‹1› ‹2›|wc"]
  expect player.prints("\ra\ry\r\r", "cp a y | wc", is_new: false)
}

test "the filter shows the recent command that it found" {
  var player = Player.new(["ssh web1", "ssh web1", "ssh db", "ssh db", "ssh web2"], last: 3)
  expect player.screen().contains("ssh db") and player.press("web").contains("ssh web2")
}

test "a row isn't cut to tell it from a pattern that isn't listed" {
  start = "echo {"a".repeat(100)}"
  var player = Player.new(["{start} | wc", "{start} | sort"], last: 1)
  var alone = Player.new(["{start} | sort"])
  expect player.screen().labels() == alone.screen().labels()
}

test "if all the commands are recent, only the title is different" (
  lines: List<Sample>,
  extra: u8,
) {
  texts = lines.first_items(20).map(line => line.text()) + ["ls"]
  var plain = Player.new(texts)
  var player = Player.new(texts, last: texts.size + extra % 3)
  for keys in ["", down, "a", "\r", down, "\r"] {
    expect player.press(keys).lines[1..] == plain.press(keys).lines[1..]
  }
}

fn bash_commands(file: Str) -> List<Text> {
  history_file.parse(file, :bash).map(text => text.utf8_lossy())
}

fn timed(commands: [Text]) -> Text { commands.map(text => "#1700000001\n{text}\n").join("") }

test "commands are two patterns if they differ in a here-document, or in a program between two" {
  (text, first, second) = each(
    ("\{ cat > a <<EOF\nwe don't\nEOF\n@ x\ncat > b <<EOF\nwe won't\nEOF\n}", "ls", "rm"),
    ("cat > motd <<EOF\nhello @\nEOF", "bob", "al"),
  )
  commands: List<Text> = [text.replace("@", first), text.replace("@", second)]
  var player = Player.new(bash_commands(timed(commands)), size: (100, 24))
  expect player.screen().rows() == commands.reversed().map(one => "1 {one.replace("\n", "↵")}")
}

test "a here-document keeps its indentation, and another's makes no combination used" {
  file = timed([
    "cat > a.txt <<EOF\ndon't go\nEOF",
    "cat > b.txt <<EOF\ndon't go\nEOF",
    "cat > c.txt <<EOF\n  don't go\nEOF",
  ])
  var player = Player.new(bash_commands(file), size: (100, 24))
  expect player.screen().labels()
    == ["cat > ‹1› <<EOF↵don't go↵EOF", "cat > c.txt <<EOF↵  don't go↵EOF"]
  expect player.screen().rows().map(row => row.first_bytes(2)) == ["2 ", "1 "]
  expect player.prints("\r{rewrite("c.txt")}\r\r", "cat > c.txt <<EOF\ndon't go\nEOF", is_new: true)
}

test "a finished command doesn't swallow the untimed commands after it" {
  first = each(
    "ops=(select insert update)",
    "(( mask = 1 << 4 ))",
    "for ((i=1; i<256; i<<=1)); do echo $i; done",
    `echo $$'a\'`,
  )
  commands = bash_commands("#1700000001\n{first}\nid\nuptime\n")
  var player = Player.new(commands), latest = Player.new(commands, last: 1)
  expect player.screen().rows() == ["1 uptime", "1 id", "1 {first}"]
  expect latest.screen().rows() == ["1 uptime"]
}
