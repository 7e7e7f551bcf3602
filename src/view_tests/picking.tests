// Going from the list of patterns to the review, and back.
import ../keys { backspace, down, escape, page_down, page_up, right, up }
import ./histories { history }
import ./player { Player }

test "the patterns are listed with their uses, and an example of the selected one" {
  var player = Player.new(history)
  screen = player.screen()
  expect screen.contains("3 of 3") and screen.contains("4 scp ‹1› ‹2›")
  expect screen.contains("scp app.tgz web1:/srv")
}

test "a used command is reviewed, and then accepted" {
  var player = Player.new(history)
  screen = player.press("\r\r\r")
  expect screen.contains("Used 2 times before") and not screen.contains("NEW")
  expect player.app.outcome is none
  expect player.prints("\r", "scp app.tgz web1:/srv", is_new: false)
}

test "a new combination is labeled before it's accepted" {
  var player = Player.new(history)
  expect player.press("\r{down}\r{down}\r").contains("NEW") and player.app.outcome is none
  expect player.prints("\r", "scp 'My Notes.txt' web1:/srv", is_new: true)
}

test "each spacing of a command can be chosen" {
  var player = Player.new(history)
  expect player.press("{down}\r").contains("uptime··")
  expect player.press(right).contains("Spacing 2 of 2")
  expect player.prints("\r", "uptime", is_new: false)
}

test "Esc goes back a step at a time, and a changed pick changes the order" {
  var player = Player.new(history)
  _ = player.press("\r{down}\r{down}\r")
  expect player.press(escape).contains("scp 'My Notes.txt' web1:/srv")
  expect player.press(escape).contains("scp 'My Notes.txt' ‹2›")
  expect player.press("{up}\r").contains("2 all web1:/srv")
  for _ in 0..2 { _ = player.press(escape) }
  expect player.app.outcome is none
  _ = player.press(escape)
  expect player.session.has_quit() and player.app.outcome == :abandoned
}

test "whatever keys are pressed, what's accepted was shown, with the right label" (
  choices: List<u8>,
) {
  var player = Player.new(history, size: (70, 16)), screen = player.screen()
  for choice in choices.first_items(40) {
    events = player.session.active_events()
      + [:key(:char('b'), :plain), :key(:char('2'), :plain), :key(:backspace, :plain)]
    player.session.send_event(events[choice % events.size])
    next_screen = player.screen()
    if player.session.has_quit() { break }
    screen = next_screen
  }

  // Drawn keys seldom get to the end, so clear any filter that hides everything, and go on.
  for _ in 0..50 {
    if player.session.has_quit() { break }
    next_screen =
      player.press(if screen.contains("Nothing matches") { "\x05{backspace}" } else { "\r" })
    if not player.session.has_quit() { screen = next_screen }
  }

  if player.app.outcome is some(:accepted(answer)) {
    text = answer.text.utf8_lossy()
    expect screen.contains(text.trim()) and answer.is_new == screen.contains("NEW")
    expect answer.is_new == not history.has(text)
  }
}

test "Page Down and Page Up move the selection by a page" {
  var player = Player.new(List.filled_by(60, at => "ping web{at}"), size: (100, 24))
  expect player.press("\r").preview() == ["ping web59"]
  expect player.press(page_down).preview() == ["ping web44"]
  expect player.press(page_up).preview() == ["ping web59"]
}

const example_history: [u8] = embed "../../example_history"

test "README.md's first example runs as it's shown" {
  var player =
    Player.new(example_history.utf8_lossy().lines().map(line => copy line), size: (100, 24))
  expect player.press("rsync").rows() == ["4 rsync -avz -e 'ssh -p 2222' ‹1› ‹2›"]
  expect player.press("\r").rows() == ["3 app.tar.gz", "1 dump.sql"]
  expect player.press("dump").labels() == ["dump.sql"]
  expect player.press("\r").rows()[0] == "1 all admin@db1:/srv/incoming/"
  expect player.press("web1\r").contains("NEW")
  expect player.prints(
    "\r",
    "rsync -avz -e 'ssh -p 2222' dump.sql admin@web1:/srv/incoming/",
    is_new: true,
  )
}
