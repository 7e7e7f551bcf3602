// The filters over the patterns and over a gap's values.
import ../keys { backspace, escape }
import ./histories { history }
import ./player { Player }

test "the filter finds a pattern by a value in a gap, and shows that example" {
  var player = Player.new(history)
  screen = player.press("notes")
  expect screen.contains("1 of 3")
    and screen.contains("scp ‹1› ‹2›")
    and not screen.contains("uptime")
  expect screen.contains("scp 'My Notes.txt' backup:/home")
}

test "each gap has a filter of its own, which is still there after going back" {
  var player = Player.new(history)
  expect player.press("scp\rmy\rweb").contains("2 of 3")
  expect player.press(escape).contains("Filter: my")
  expect player.prints("\rweb2\r\r", "scp 'My Notes.txt' web2:/srv", is_new: true)
}

test "Enter does nothing while nothing matches" {
  var player = Player.new(history)
  expect player.press("?\r").contains("Nothing matches") and player.app.steps.is_empty()
  screen = player.press("{backspace}\r?\r")
  expect screen.contains("Nothing matches") and screen.contains("scp ‹1› ‹2›")
  expect player.app.steps.size == 1
}

test "the values that are found by a filter are the ones in the command" {
  (file, file_filter) = each(("app.tgz", "app"), ("'My Notes.txt'", "notes"))
  target = each("web1:/srv", "web2:/srv", "backup:/home")
  text = "scp {file} {target}"
  var player = Player.new(history)
  screen = player.press("scp\r{file_filter}\r{target}\r")
  expect screen.contains(text) and screen.contains("NEW") == not history.has(text)
  expect player.prints("\r", text, is_new: not history.has(text))
}

test "a tab that's pasted into the filter separates its words" {
  var player = Player.new(history)
  expect player.press("\x1b[200~notes\tscp\x1b[201~").contains("1 of 3")
}

// README.md gives this limit.
test "opening a pattern forgets its filter, so Enter may not give the example that it found" {
  var player = Player.new(["ssh web1 uptime", "ssh db2 uptime", "ssh db2 uptime"], size: (100, 24))
  expect player.press("web1").contains("ssh web1 uptime")
  expect player.press("\r").labels() == ["db2", "web1"]
  expect player.prints("\r\r", "ssh db2 uptime", is_new: false)
}
