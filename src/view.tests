import ./history as history_file
import ./keys { backspace, down, escape, left, page_down, page_up, rewrite, right, up }
import ./samples { Sample }
import ./view_tests/histories { cats, history, install }
import ./view_tests/player { Columns, Player, Rows }

test "the patterns are listed with their uses, and an example of the selected one" {
  var player = Player.new(history)
  screen = player.screen()
  expect screen.contains("3 of 3") and screen.contains("4 scp ‹1› ‹2›")
  expect screen.contains("scp app.tgz web1:/srv")
}

test "the command is shown as it's put together, and its companions come first" {
  var player = Player.new(history)
  expect player.press("\r").contains("scp app.tgz ‹2›")
  expect player.press(down).contains("scp 'My Notes.txt' ‹2›")
  screen = player.press("\r")
  expect screen.contains("gap 2 of 2") and screen.contains("scp 'My Notes.txt' backup:/home")
  expect screen.contains("1 all backup:/home") and screen.contains("2 none web1:/srv")
}

test "a value that went with some of the picks says how many" {
  var player = Player.new(["x a b both", "x a b both", "x a d some", "x c d never"])
  screen = player.press("\r\r\r")
  expect screen.contains("2 all both")
    and screen.contains("1 1 of 2 some")
    and screen.contains("1 none never")
}

test "a command that fits two patterns lends its values to both" {
  var player = Player.new([
    "scp -P 80 -i old.pem b.tgz web:",
    "scp -P 2222 -i old.pem c.tgz mail:",
    "scp -P 22 -i new.pem c.tgz db:",
    "scp -P 22 -i old.pem a.tgz mail:",
    "scp -P 22 -i own.pem a.tgz db:",
  ])
  screen = player.screen()
  expect screen.contains("3 scp -P 22 -i ‹1› ‹2› ‹3›")
    and screen.contains("2 scp -P ‹1› -i old.pem ‹2› ‹3›")

  expect player.press("{down}\r").contains("3 of 3")
  expect player.press("\r").contains("1 all a.tgz")
  expect player.press("\r").contains("1 all mail:")
  expect player.press("\r").contains("Used 1 time before")
  expect player.prints("\r", "scp -P 22 -i old.pem a.tgz mail:", is_new: false)
}

test "a used command is reviewed, and then accepted" {
  var player = Player.new(history)
  screen = player.press("\r\r\r")
  expect screen.contains("Used 2 times before") and not screen.contains("NEW")
  expect player.app.outcome is none
  expect player.prints("\r", "scp app.tgz web1:/srv", is_new: false)
}

test "a new combination is labeled before it's accepted" {
  var player = Player.new(history)
  expect player.press("\r{down}\r{down}\r").contains("NEW") and player.app.outcome is none
  expect player.prints("\r", "scp 'My Notes.txt' web1:/srv", is_new: true)
}

test "the filter finds a pattern by a value in a gap, and shows that example" {
  var player = Player.new(history)
  screen = player.press("notes")
  expect screen.contains("1 of 3")
    and screen.contains("scp ‹1› ‹2›")
    and not screen.contains("uptime")
  expect screen.contains("scp 'My Notes.txt' backup:/home")
}

test "each gap has a filter of its own, which is still there after going back" {
  var player = Player.new(history)
  expect player.press("scp\rmy\rweb").contains("2 of 3")
  expect player.press(escape).contains("Filter: my")
  expect player.prints("\rweb2\r\r", "scp 'My Notes.txt' web2:/srv", is_new: true)
}

test "Enter does nothing while nothing matches" {
  var player = Player.new(history)
  expect player.press("?\r").contains("Nothing matches") and player.app.steps.is_empty()
  screen = player.press("{backspace}\r?\r")
  expect screen.contains("Nothing matches") and screen.contains("scp ‹1› ‹2›")
  expect player.app.steps.size == 1
}

test "a long command doesn't hide the label, even on a small screen" {
  long = "z".repeat(2000)
  var player = Player.new(["cp {long} a 1", "cp {long} b 2"], size: (20, 5))
  expect player.press("\r\r{down}\r").contains("NEW")
}

test "a long command doesn't hide the lists on half a screen" {
  long = "--option=value ".repeat(30)
  var player = Player.new(["rsync {long} web", "rsync {long} db"], size: (80, 12))
  expect player.screen().contains("2 rsync")
  screen = player.press("\r")
  expect screen.contains("1 db") and screen.contains("1 web")
}

test "each spacing of a command can be chosen" {
  var player = Player.new(history)
  expect player.press("{down}\r").contains("uptime··")
  expect player.press(right).contains("Spacing 2 of 2")
  expect player.prints("\r", "uptime", is_new: false)
}

test "Esc goes back a step at a time, and a changed pick changes the order" {
  var player = Player.new(history)
  _ = player.press("\r{down}\r{down}\r")
  expect player.press(escape).contains("scp 'My Notes.txt' web1:/srv")
  expect player.press(escape).contains("scp 'My Notes.txt' ‹2›")
  expect player.press("{up}\r").contains("2 all web1:/srv")
  for _ in 0..2 { _ = player.press(escape) }
  expect player.app.outcome is none
  _ = player.press(escape)
  expect player.session.has_quit() and player.app.outcome == :abandoned
}

test "whatever keys are pressed, what's accepted was shown, with the right label" (
  choices: List<u8>,
) {
  var player = Player.new(history, size: (70, 16)), screen = player.screen()
  for choice in choices.first_items(40) {
    events = player.session.active_events()
      + [:key(:char('b'), :plain), :key(:char('2'), :plain), :key(:backspace, :plain)]
    player.session.send_event(events[choice % events.size])
    next_screen = player.screen()
    if player.session.has_quit() { break }
    screen = next_screen
  }

  // Drawn keys seldom get to the end, so clear any filter that hides everything, and go on.
  for _ in 0..50 {
    if player.session.has_quit() { break }
    next_screen =
      player.press(if screen.contains("Nothing matches") { "\x05{backspace}" } else { "\r" })
    if not player.session.has_quit() { screen = next_screen }
  }

  if player.app.outcome is some(:accepted(answer)) {
    text = answer.text.utf8_lossy()
    expect screen.contains(text.trim()) and answer.is_new == screen.contains("NEW")
    expect answer.is_new == not history.has(text)
  }
}

test "the values that she finds by name are the ones in the command" {
  (file, file_filter) = each(("app.tgz", "app"), ("'My Notes.txt'", "notes"))
  target = each("web1:/srv", "web2:/srv", "backup:/home")
  text = "scp {file} {target}"
  var player = Player.new(history)
  screen = player.press("scp\r{file_filter}\r{target}\r")
  expect screen.contains(text) and screen.contains("NEW") == not history.has(text)
  expect player.prints("\r", text, is_new: not history.has(text))
}

test "the selected row is on the screen, whatever its size and the command's length" (
  columns: Columns,
  rows: Rows,
  length: u8,
) {
  long = "word ".repeat(Int(length))
  var player = Player.new(["cp {long}a x", "cp {long}b y", "cp {long}c z"], size: (columns, rows))
  expect player.screen().contains("3 cp")
  expect player.press("\r{down}{down}").contains("1 a")
  expect player.press("\r{down}{down}").contains("1 none y")
}

test "a screen of any size can be drawn" (columns: u8, rows: u8) {
  var player = Player.new(history, size: (Int(columns), Int(rows)))
  for keys in ["", "\r", "\r", "\r"] { _ = player.press(keys) }
}

// Returns what the screen has in the style, which a selected row would add to.
fn text_in(frame: tui.Frame, style: Style) -> List<Text> {
  runs = frame.runs().flat_map(line => line.filter(run => run.style == style))
  runs.map(run => run.text)
}

test "a pattern that's cut keeps the color of its gaps" {
  long = "--option=value ".repeat(8)
  var player = Player.new(
    ["cp a {long}x -v", "cp b {long}y -v", "cp c {long}-z", "cp d {long}-z"],
    size: (80, 8),
  )
  row = player.screen().labels()[1]
  expect row.contains("…") and row.ends_with("‹2› -v")
  expect text_in(player.render(), open_gap).filter(text => text.contains("‹")) == ["‹1›", "‹2›"]
}

test "a tab that's pasted into the filter separates its words" {
  var player = Player.new(history)
  expect player.press("\x1b[200~notes\tscp\x1b[201~").contains("1 of 3")
}

const pings: List<Text> = ["ping -c 3 web01", "ping -c 3 web02"]

test "Tab opens a line with the selected value, which is still open after going back" {
  var player = Player.new(pings)
  player.open_only_pattern()
  list = player.screen()
  expect list.contains("Tab write") and player.press("\t").contains("Write: web02 ")
  expect player.press("{backspace}{backspace}13").preview() == ["ping -c 3 web13"]
    and player.press("\r").contains("NEW")
  expect player.press(escape).contains("Write: web13 ")
  expect player.press(escape) == list and player.screen().preview() == ["ping -c 3 web02"]

  expect player.press("db7\r").contains("Nothing matches") and player.app.review is none
  expect player.press("\t").contains("Write: db7 ")
    and player.prints("\r\r", "ping -c 3 db7", is_new: true)
}

test "a past value that's written isn't new" {
  var player = Player.new(pings)
  player.open_only_pattern()
  screen = player.press("\t{backspace}1\r")
  expect screen.contains("Used 1 time before") and not screen.contains("NEW")
  expect player.prints("\r", "ping -c 3 web01", is_new: false)
}

test "a refused value stays on the line with its reason, on a short screen too" {
  (value, reason) = each(
    ("", "empty"),
    ("  ", "empty"),
    ("my notes.txt", "Use quotes"),
    ("a;reboot", "operator"),
    ("a>b", "operator"),
    ("'a", "left open"),
    (`a\`, "left open"),
    ("#a", "comment"),
    ("-n", "option"),
  )
  var player = Player.new(cats, size: each((80, 24), (80, 6), (40, 6)))
  player.open_only_pattern()
  expect not player.press(rewrite(value)).contains(reason)
  screen = player.press("\r")
  expect screen.contains(reason) and screen.contains("Write: {value.trim()}")
  expect player.press(left).contains(reason) and not player.press(rewrite("c")).contains(reason)
  expect player.prints("\r\r", "cat c | wc -l", is_new: true)
}

test "Esc drops a refused value and its reason" {
  var player = Player.new(cats)
  player.open_only_pattern()
  list = player.screen()
  _ = player.press("\t x\r")
  expect player.press(escape) == list and player.prints("\r\r", cats[1], is_new: false)
}

test "a value is printed as it was written, without the spaces around it" {
  value = each("'my notes.txt'", `my\ notes.txt`, "'a;b'", `"$HOME"/*.txt`, "c.txt", `c\ `, "' c '")
  space = each("", " ")
  var player = Player.new(cats)
  player.open_only_pattern()
  expect player.prints(rewrite("{space}{value}{space}\r\r"), "cat {value} | wc -l", is_new: true)
}

test "a variable can't become a program, nor a file a descriptor" {
  var player = Player.new(["LANG=C sort a>out", "LANG=de sort b>out"])
  player.open_only_pattern()
  expect player.press(rewrite("rm\r")).contains("run as a program")
  expect player.press(rewrite("TZ=UTC\r")).contains("gap 2 of 2")
  expect player.press(rewrite("2\r")).contains("merge")
  expect player.prints(rewrite("c2\r\r"), "TZ=UTC sort c2>out", is_new: true)
}

test "a comment can be rewritten, and one that's left alone keeps its last space" {
  var player = Player.new(["ls # one", "ls # two "])
  player.open_only_pattern()
  if each(true, false) {
    expect player.prints("\t\r\r", "ls # two ", is_new: false)
  } else {
    expect player.prints("\tor three \r\r", "ls # two or three", is_new: true)
  }
}

test "the list is as it was after Esc, whatever was pressed in the line" {
  var player = Player.new(List.filled_by(60, at => "ping web{at}"))
  list = player.press("\rweb{down.repeat(40)}{up.repeat(3)}")
  screen =
    player.press("\tx{up.repeat(30)}{page_up}{page_down}{page_down}\x1b[1;5H\x0e\x10\t{down}")
  expect screen.contains("Write: web22x ") and player.press(escape) == list
  expect player.press("7").contains("Filter: web7")
}

test "each gap keeps its own line, and the cursor comes back at its end" {
  var player = Player.new(["cp a x", "cp b y"])
  player.open_only_pattern()
  _ = player.press("\tc{left}\r\tz\r")
  for _ in 0..3 { _ = player.press(escape) }
  expect player.press("d").contains("Write: bcd ") and player.screen().preview() == ["cp bcd ‹2›"]
  expect player.press(rewrite("")).preview() == ["cp ‹1› ‹2›"]
}

test "Tab opens nothing on the other screens" {
  var player = Player.new(pings)
  for keys in ["", "\r\r"] { expect player.press(keys) == player.press("\t") }
}

test "a hidden character keeps its bytes from the filter to the line, and its spelling stays literal" {
  typed = each("\u{200c}", `\xe2\x80\x8c`)
  var player = Player.new(pings)
  player.open_only_pattern()
  expect player.press("b{typed}c\x01a\t").contains(`Write: ab\xe2\x80\x8cc `)
  expect player.prints("\r\r", "ping -c 3 ab{typed}c", is_new: true)
}

const copies: List<Text> = ["cp a x", "cp b y", "cp c z"]

test "a new value counts as the row that it began from, and a past one as its own" {
  var player = Player.new(copies)
  player.open_only_pattern()
  expect player.press("{down}{rewrite("new")}\r").rows() == ["1 all y", "1 none z", "1 none x"]
  _ = player.press(escape)
  expect player.press("{rewrite(" a ")}\r").rows() == ["1 all x", "1 none z", "1 none y"]
}

test "one that began from the filter went with nothing, unless it became a past one" {
  var player = Player.new(copies)
  player.open_only_pattern()
  expect player.press("an\t\r").rows() == ["1 none z", "1 none y", "1 none x"]
  _ = player.press(escape)
  expect player.press("{backspace}\r").rows() == ["1 all x", "1 none z", "1 none y"]
}

test "a new release and a new host are each carried to their later gap" {
  lines = [
    install("app-1.1.tar.gz", "web01"),
    install("nginx.conf", "db02"),
    install("nginx.conf", "db02"),
  ]
  var player = Player.new(lines)
  expect player.press("\r{down}{rewrite("app-1.2.tar.gz")}\r").rows()
    == ["1 all web01:/tmp/", "2 none db02:/tmp/"]
  expect player.press(rewrite("web13:/tmp/\r")).rows()
    == ["carried web13", "1 all web01", "2 none db02"]
  expect player.press("\r").rows()
    == ["carried /tmp/app-1.2.tar.gz", "1 all /tmp/app-1.1.tar.gz", "2 none /tmp/nginx.conf"]
  expect player.press("\r").contains("NEW")
  expect player.prints(
    "\r",
    "scp app-1.2.tar.gz web13:/tmp/ && ssh web13 sudo install /tmp/app-1.2.tar.gz /opt/app/",
    is_new: true,
  )
}

const logs: List<Text> = ["ssh web1 uptime > web1/web1.log", "ssh web10 uptime > web10/web10.log"]

test "a rename goes when its pick is changed" {
  var player = Player.new(logs)
  player.open_only_pattern()
  expect player.press("{down}{rewrite("db3")}\r").rows()
    == ["carried db3/db3.log", "1 all web1/web1.log", "1 none web10/web10.log"]
  _ = player.press(escape)
  expect player.press(rewrite("web10\r")).rows()
    == ["1 all web10/web10.log", "1 none web1/web1.log"]
  expect player.press("\r").contains("Used 1 time before")
}

test "a value that began from the filter carries nothing" {
  var player = Player.new(logs)
  player.open_only_pattern()
  expect player.press("db3\t\r").rows() == ["1 none web10/web10.log", "1 none web1/web1.log"]
}

test "only one name of three characters or more is carried" {
  cases: List<(Str, Str, Str, Size)> = [
    (down, "db/one.txt", "carried bak/db/one.txt", 3),
    (down, "lib/six.txt", "1 all bak/src/one.txt", 2),
    ("", "lib/two.txt", "1 all bak/db/two.txt", 2),
  ]

  for (keys, value, top, count) in cases {
    var player = Player.new(["cp src/one.txt bak/src/one.txt", "cp db/two.txt bak/db/two.txt"])
    player.open_only_pattern()
    rows = player.press("{keys}{rewrite(value)}\r").rows()
    expect rows[0] == top and rows.size == count
  }
}

test "a value is listed once, at its highest place" {
  var player = Player.new(["scp f web01:/tmp/ && ssh web01 ls", "scp f db02:/tmp/ && ssh web13 ls"])
  player.open_only_pattern()
  expect player.press("{down}{rewrite("web13:/tmp/")}\r").rows() == ["carried web13", "1 all web01"]
  _ = player.press(escape)
  expect player.press(rewrite("web01.new:/tmp/\r")).rows()
    == ["carried web01.new", "1 all web01", "1 none web13"]

  player = Player.new(["cp one/ two", "cp six/ one"])
  player.open_only_pattern()
  expect player.press("{down}{rewrite("two/")}\r").rows() == ["1 all two", "1 none one"]
}

test "a carried value that would be refused isn't listed" {
  var player = Player.new(["cp ./two x/one>out", "cp ./one one>out"])
  player.open_only_pattern()
  name = each("-n", "22")
  expect player.press(rewrite("./{name}\r")).rows()
    == ["1 all one", "carried x/{name}", "1 none x/one"]
}

const hosts: List<Text> = ["x db02: web13 db02.log", "x web01: web01 web01.log"]

test "a carried row can be filtered and picked, and counts as the row that it was made from" {
  var player = Player.new(hosts)
  player.open_only_pattern()
  expect player.press("{rewrite("new:")}\rNEW").rows() == ["carried new"]
  expect player.press("\r").rows() == ["carried new.log", "1 all web01.log", "1 none db02.log"]
  expect player.prints("\r\r", "x new: new new.log", is_new: true)
}

test "one that the gap has had before counts as itself, even if it's then edited" {
  var player = Player.new(hosts)
  player.open_only_pattern()
  expect player.press("{rewrite("web13:")}\r{each("", "\tx")}\r").rows()
    == ["carried web13.log", "1 1 of 2 web01.log", "1 1 of 2 db02.log"]
}

test "editing a carried row renames the name that it showed" {
  var player = Player.new(["x db02 db02 new.log", "x web01 web01 web01.log"])
  player.open_only_pattern()
  expect player.press("{rewrite("new")}\r\ter\r").rows()
    == ["carried new.log", "1 all web01.log", "carried newer.log"]
}

test "only the patterns of the recent commands are listed, and the title says so" {
  lines: List<Text> = ["ls -la", "ls -la", "ls -la", "ping web01", "ping web02", "df -h"]
  var player = Player.new(lines, last: 3), plain = Player.new(lines)
  expect player.screen().rows() == ["2 ping ‹1›", "1 df -h"]
  expect player.screen().title() == "Patterns in the last 3 commands"
    and player.screen().contains("2 of 2")
  expect player.press("ls").contains("Nothing matches")
  expect player.prints("{backspace}{backspace}\r\r\r", "ping web02", is_new: false)

  expect plain.screen().rows() == ["3 ls -la", "2 ping ‹1›", "1 df -h"]
  expect plain.screen().title() == "Patterns"
}

test "the title has the number that was asked for" {
  (last, title) = each((1, "1 command"), (1000, "1,000 commands"))
  var player = Player.new(history, last: last)
  expect player.screen().title() == "Patterns in the last {title}"
}

test "the uses, the example and the order of a gap's values go by the recent commands" {
  pinged = ["web01"].repeat(5) + ["web02", "web01", "web02"]
  lines = pinged.map(host => "ping {host}")
  (last, uses, example, rows) = each(
    (3, 3, "ping web02", "2 web02, 1 web01"),
    (8, 8, "ping web01", "6 web01, 2 web02"),
    (1000, 8, "ping web01", "6 web01, 2 web02"),
  )
  var player = Player.new(lines, last: last)
  expect player.screen().rows() == ["{uses} ping ‹1›"] and player.screen().contains(example)
  expect player.press("\r").rows().join(", ") == rows
}

test "a tie in recent uses goes to the pattern that was used last" {
  (last, rows) = each((3, "2 df -h, 1 id"), (4, "2 df -h, 2 id"), (5, "3 id, 2 df -h"))
  var player = Player.new(["id", "id", "id", "id", "df -h", "id", "df -h"], last: last)
  expect player.screen().rows().join(", ") == rows
}

test "a name is carried among the recent commands" {
  var player =
    Player.new(["ls", "ssh web01 uptime > web01.log", "ssh web02 uptime > web02.log"], last: 2)
  expect player.screen().rows() == ["2 ssh ‹1› uptime > ‹2›"]
  expect player.press("\r{rewrite("web13")}\r").rows()
    == ["carried web13.log", "1 all web02.log", "1 none web01.log"]
  expect player.prints("\r\r", "ssh web13 uptime > web13.log", is_new: true)
}

test "an old command isn't found by the filter, but its values are offered and it isn't new" {
  var player = Player.new(["cp old x", "cp old x", "cp old x", "cp now y"], last: 1)
  expect player.screen().contains("cp now y") and player.press("old").contains("Nothing matches")
  expect player.press("{backspace.repeat(3)}\r").rows() == ["1 now", "0 old"]
  expect player.press("{down}\r").rows() == ["0 all x", "1 none y"]
  expect player.press("\r").contains("Used 3 times before")
  expect player.prints("\r", "cp old x", is_new: false)
}

test "a combination from a pattern that isn't listed isn't new either" {
  var player = Player.new(["cp a y | wc", "cp a x|wc", "cp b y|wc"], last: 2)
  expect player.screen().rows() == ["2 cp ‹1› ‹2›|wc"]
  expect player.prints("\ra\ry\r\r", "cp a y | wc", is_new: false)
}

test "the filter shows the recent command that it found" {
  var player = Player.new(["ssh web1", "ssh web1", "ssh db", "ssh db", "ssh web2"], last: 3)
  expect player.screen().contains("ssh db") and player.press("web").contains("ssh web2")
}

test "a row isn't cut to tell it from a pattern that isn't listed" {
  start = "echo {"a".repeat(100)}"
  var player = Player.new(["{start} | wc", "{start} | sort"], last: 1)
  var alone = Player.new(["{start} | sort"])
  expect player.screen().labels() == alone.screen().labels()
}

test "if all the commands are recent, only the title is different" (
  lines: List<Sample>,
  extra: u8,
) {
  texts = lines.first_items(20).map(line => line.text()) + ["ls"]
  var plain = Player.new(texts)
  var player = Player.new(texts, last: texts.size + extra % 3)
  for keys in ["", down, "a", "\r", down, "\r"] {
    expect player.press(keys).lines[1..] == plain.press(keys).lines[1..]
  }
}

const releases: List<Text> = [
  install("app-1.0.tar.gz", "web02"),
  install("app-1.1.tar.gz", "web01"),
]

test "a past file that's sent to another past host is the one that's installed, on that host" {
  var player = Player.new(releases, size: (100, 24))
  expect player.press("\rapp-1.1\rweb02\r").rows() == ["1 1 of 2 web02", "1 1 of 2 web01"]
  expect player.press("\r").rows()
    == ["1 1 of 3 /tmp/app-1.1.tar.gz", "1 2 of 3 /tmp/app-1.0.tar.gz"]
  expect player.prints("\r\r", install("app-1.1.tar.gz", "web02"), is_new: true)
}

test "so is a new file that began from that one" {
  var player = Player.new(releases, size: (100, 24))
  expect player.press("\rapp-1.1{rewrite("app-1.2.tar.gz")}\rweb02\r").rows()[0] == "1 1 of 2 web02"
  expect player.press("\r").rows() == [
    "carried /tmp/app-1.2.tar.gz",
    "1 1 of 3 /tmp/app-1.1.tar.gz",
    "1 2 of 3 /tmp/app-1.0.tar.gz",
  ]
  expect player.prints("\r\r", install("app-1.2.tar.gz", "web02"), is_new: true)
}

test "a name doesn't lift a value above one that went with all the picks" {
  var player = Player.new(["cp web.conf /etc/app.conf", "cp app.conf /etc/main"], size: (100, 24))
  expect player.press("\r\r").rows() == ["1 all /etc/main", "1 none /etc/app.conf"]
}

test "a value that began from the filter gives no names" {
  var player = Player.new(["cp a x new.log", "cp b x old.log", "cp b y old.log"])
  player.open_only_pattern()
  expect player.press("new\t\rx\r").rows() == ["1 1 of 2 old.log", "1 1 of 2 new.log"]
}

test "whichever past file and past host she picks, the top rows finish that job" (
  earlier: List<(u8, u8)>,
  file_pick: u8,
  host_pick: u8,
) {
  jobs = ([(u8(0), u8(0)), (1, 1)] + earlier.first_items(20)).map(
    ((file, host)) => ("app-1.{file % 4}.tgz", "web0{host % 4}")
  )
  (file, host) = (jobs[file_pick % jobs.size].0, jobs[host_pick % jobs.size].1)
  var player = Player.new(jobs.map(job => install(job.0, job.1)))
  expect player.prints(
    "\r{file}\r{host}\r\r\r\r",
    install(file, host),
    is_new: not jobs.has((file, host)),
  )
}

fn bash_commands(file: Str) -> List<Text> {
  history_file.parse(file, :bash).map(text => text.utf8_lossy())
}

fn timed(commands: [Text]) -> Text { commands.map(text => "#1700000001\n{text}\n").join("") }

test "commands are two patterns if they differ in a here-document, or in a program between two" {
  (text, first, second) = each(
    ("\{ cat > a <<EOF\nwe don't\nEOF\n@ x\ncat > b <<EOF\nwe won't\nEOF\n}", "ls", "rm"),
    ("cat > motd <<EOF\nhello @\nEOF", "bob", "al"),
  )
  commands: List<Text> = [text.replace("@", first), text.replace("@", second)]
  var player = Player.new(bash_commands(timed(commands)), size: (100, 24))
  expect player.screen().rows() == commands.reversed().map(one => "1 {one.replace("\n", "↵")}")
}

test "a here-document keeps its indentation, and another's makes no combination used" {
  file = timed([
    "cat > a.txt <<EOF\ndon't go\nEOF",
    "cat > b.txt <<EOF\ndon't go\nEOF",
    "cat > c.txt <<EOF\n  don't go\nEOF",
  ])
  var player = Player.new(bash_commands(file), size: (100, 24))
  expect player.screen().labels()
    == ["cat > ‹1› <<EOF↵don't go↵EOF", "cat > c.txt <<EOF↵  don't go↵EOF"]
  expect player.screen().rows().map(row => row.first_bytes(2)) == ["2 ", "1 "]
  expect player.prints("\r{rewrite("c.txt")}\r\r", "cat > c.txt <<EOF\ndon't go\nEOF", is_new: true)
}

test "a finished command doesn't swallow the untimed commands after it" {
  first = each(
    "ops=(select insert update)",
    "(( mask = 1 << 4 ))",
    "for ((i=1; i<256; i<<=1)); do echo $i; done",
    `echo $$'a\'`,
  )
  commands = bash_commands("#1700000001\n{first}\nid\nuptime\n")
  var player = Player.new(commands), latest = Player.new(commands, last: 1)
  expect player.screen().rows() == ["1 uptime", "1 id", "1 {first}"]
  expect latest.screen().rows() == ["1 uptime"]
}

test "a value is refused if a process id or a comment leaves it open, and its lookalike is taken" {
  (open, closed) = each((`$$'a\' b'`, `$'a\' b'`), ("$(echo #)", "$(echo a#b)"))
  var player = Player.new(cats, size: (100, 24))
  player.open_only_pattern()
  expect player.press(rewrite("{open}\r")).contains("left open")
  expect player.prints(rewrite("{closed}\r\r"), "cat {closed} | wc -l", is_new: true)
}
