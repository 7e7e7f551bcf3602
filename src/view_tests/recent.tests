// What --last changes on the screen.
import ../keys { backspace, down, rewrite }
import ../samples { Sample }
import ./histories { history, install, releases }
import ./player { Player }

test "only the patterns of the recent commands are listed, and the title says so" {
  lines: List<Text> = ["ls -la", "ls -la", "ls -la", "ping web01", "ping web02", "df -h"]
  var player = Player.new(lines, last: 3), plain = Player.new(lines)
  expect player.screen().rows() == ["2 ping ‹1›", "1 df -h"]
  expect player.screen().title() == "Patterns in the last 3 commands"
    and player.screen().contains("2 of 2")
  expect player.press("ls").contains("Nothing matches")
  expect player.prints("{backspace}{backspace}\r\r\r", "ping web02", is_new: false)

  expect plain.screen().rows() == ["3 ls -la", "2 ping ‹1›", "1 df -h"]
  expect plain.screen().title() == "Patterns"
}

test "the title has the number that --last was given" {
  (last, title) = each((1, "1 command"), (1000, "1,000 commands"))
  var player = Player.new(history, last: last)
  expect player.screen().title() == "Patterns in the last {title}"
}

test "the uses, the example and the order of a gap's values go by the recent commands" {
  pinged = ["web01"].repeat(5) + ["web02", "web01", "web02"]
  lines = pinged.map(host => "ping {host}")
  (last, uses, example, rows) = each(
    (3, 3, "ping web02", "2 web02, 1 web01"),
    (8, 8, "ping web01", "6 web01, 2 web02"),
    (1000, 8, "ping web01", "6 web01, 2 web02"),
  )
  var player = Player.new(lines, last: last)
  expect player.screen().rows() == ["{uses} ping ‹1›"] and player.screen().contains(example)
  expect player.press("\r").rows().join(", ") == rows
}

test "a tie in recent uses goes to the pattern that was used last" {
  (last, rows) = each((3, "2 df -h, 1 id"), (4, "2 df -h, 2 id"), (5, "3 id, 2 df -h"))
  var player = Player.new(["id", "id", "id", "id", "df -h", "id", "df -h"], last: last)
  expect player.screen().rows().join(", ") == rows
}

test "a name is carried among the recent commands" {
  var player =
    Player.new(["ls", "ssh web01 uptime > web01.log", "ssh web02 uptime > web02.log"], last: 2)
  expect player.screen().rows() == ["2 ssh ‹1› uptime > ‹2›"]
  expect player.press("\r{rewrite("web13")}\r").rows()
    == ["carried web13.log", "1 all web02.log", "1 none web01.log"]
  expect player.prints("\r\r", "ssh web13 uptime > web13.log", is_new: true)
}

test "an old command isn't found by the filter, but its values are offered and it isn't new" {
  var player = Player.new(["cp old x", "cp old x", "cp old x", "cp now y"], last: 1)
  expect player.screen().contains("cp now y") and player.press("old").contains("Nothing matches")
  expect player.press("{backspace.repeat(3)}\r").rows() == ["1 now", "0 old"]
  expect player.press("{down}\r").rows() == ["0 all x", "1 none y"]
  expect player.press("\r").contains("Used 3 times before")
  expect player.prints("\r", "cp old x", is_new: false)
}

test "a combination from a pattern that isn't listed isn't new" {
  var player = Player.new(["cp a y | wc", "cp a x|wc", "cp b y|wc"], last: 2)
  expect player.screen().rows() == ["2 cp ‹1› ‹2›|wc"]
  expect player.prints("\ra\ry\r\r", "cp a y | wc", is_new: false)
}

test "the filter shows the recent command that it found" {
  var player = Player.new(["ssh web1", "ssh web1", "ssh db", "ssh db", "ssh web2"], last: 3)
  expect player.screen().contains("ssh db") and player.press("web").contains("ssh web2")
}

test "a row isn't cut to tell it from a pattern that isn't listed" {
  start = "echo {"a".repeat(100)}"
  var player = Player.new(["{start} | wc", "{start} | sort"], last: 1)
  var alone = Player.new(["{start} | sort"])
  expect player.screen().labels() == alone.screen().labels()
}

test "a --last that covers all the commands only changes the title" (
  lines: List<Sample>,
  extra: u8,
) {
  texts = lines.first_items(20).map(line => line.text()) + ["ls"]
  var plain = Player.new(texts)
  var player = Player.new(texts, last: texts.size + extra % 3)
  for keys in ["", down, "a", "\r", down, "\r"] {
    expect player.press(keys).lines[1..] == plain.press(keys).lines[1..]
  }
}

test "a name lifts a value that has no recent use above one that has" {
  var player = Player.new(releases, last: 1, size: (100, 24))
  expect player.press("\rapp-1.1\rweb02\r").rows() == ["0 1 of 2 web02", "1 1 of 2 web01"]
  expect player.press("\r\r").contains("NEW")
  expect player.prints("\r", install("app-1.1.tar.gz", "web02"), is_new: true)
}

// README.md gives this limit.
test "a later gap's uses are only those of the commands that share the most picks" {
  var player =
    Player.new(["scp a web1:", "scp a web2:", "scp b web2:", "scp b web2:", "scp b web2:"], last: 3)
  expect player.press("\ra\r").rows() == ["0 all web2:", "0 all web1:"]
}
