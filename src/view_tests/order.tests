// The order of a gap's values, after the earlier picks.
import ../keys { backspace, down, escape, rewrite }
import ./histories { history, install, releases }
import ./player { Player }

test "the command is shown as it's put together, and the values that went with a pick come first" {
  var player = Player.new(history)
  expect player.press("\r").contains("scp app.tgz ‹2›")
  expect player.press(down).contains("scp 'My Notes.txt' ‹2›")
  screen = player.press("\r")
  expect screen.contains("gap 2 of 2") and screen.contains("scp 'My Notes.txt' backup:/home")
  expect screen.contains("1 all backup:/home") and screen.contains("2 none web1:/srv")
}

test "a value that went with some of the picks says how many" {
  var player = Player.new(["x a b both", "x a b both", "x a d some", "x c d never"])
  screen = player.press("\r\r\r")
  expect screen.contains("2 all both")
    and screen.contains("1 1 of 2 some")
    and screen.contains("1 none never")
}

test "a command that fits two patterns lends its values to both" {
  var player = Player.new([
    "scp -P 80 -i old.pem b.tgz web:",
    "scp -P 2222 -i old.pem c.tgz mail:",
    "scp -P 22 -i new.pem c.tgz db:",
    "scp -P 22 -i old.pem a.tgz mail:",
    "scp -P 22 -i own.pem a.tgz db:",
  ])
  screen = player.screen()
  expect screen.contains("3 scp -P 22 -i ‹1› ‹2› ‹3›")
    and screen.contains("2 scp -P ‹1› -i old.pem ‹2› ‹3›")

  expect player.press("{down}\r").contains("3 of 3")
  expect player.press("\r").contains("1 all a.tgz")
  expect player.press("\r").contains("1 all mail:")
  expect player.press("\r").contains("Used 1 time before")
  expect player.prints("\r", "scp -P 22 -i old.pem a.tgz mail:", is_new: false)
}

const copies: List<Text> = ["cp a x", "cp b y", "cp c z"]

test "a new value counts as the row that it began from, and a past one as its own" {
  var player = Player.new(copies)
  player.open_only_pattern()
  expect player.press("{down}{rewrite("new")}\r").rows() == ["1 all y", "1 none z", "1 none x"]
  _ = player.press(escape)
  expect player.press("{rewrite(" a ")}\r").rows() == ["1 all x", "1 none z", "1 none y"]
}

test "a value that began from the filter went with nothing, unless it became a past one" {
  var player = Player.new(copies)
  player.open_only_pattern()
  expect player.press("an\t\r").rows() == ["1 none z", "1 none y", "1 none x"]
  _ = player.press(escape)
  expect player.press("{backspace}\r").rows() == ["1 all x", "1 none z", "1 none y"]
}

test "a past file that's sent to another past host is the one that's installed, on that host" {
  var player = Player.new(releases, size: (100, 24))
  expect player.press("\rapp-1.1\rweb02\r").rows() == ["1 1 of 2 web02", "1 1 of 2 web01"]
  expect player.press("\r").rows()
    == ["1 1 of 3 /tmp/app-1.1.tar.gz", "1 2 of 3 /tmp/app-1.0.tar.gz"]
  expect player.prints("\r\r", install("app-1.1.tar.gz", "web02"), is_new: true)
}

test "a new file that began from a past one is the one that's installed, on the host that was picked" {
  var player = Player.new(releases, size: (100, 24))
  expect player.press("\rapp-1.1{rewrite("app-1.2.tar.gz")}\rweb02\r").rows()[0] == "1 1 of 2 web02"
  expect player.press("\r").rows() == [
    "carried /tmp/app-1.2.tar.gz",
    "1 1 of 3 /tmp/app-1.1.tar.gz",
    "1 2 of 3 /tmp/app-1.0.tar.gz",
  ]
  expect player.prints("\r\r", install("app-1.2.tar.gz", "web02"), is_new: true)
}

test "a name doesn't lift a value above one that went with all the picks" {
  var player = Player.new(["cp web.conf /etc/app.conf", "cp app.conf /etc/main"], size: (100, 24))
  expect player.press("\r\r").rows() == ["1 all /etc/main", "1 none /etc/app.conf"]
}

test "a value that began from the filter gives no names to order a later gap by" {
  var player = Player.new(["cp a x new.log", "cp b x old.log", "cp b y old.log"])
  player.open_only_pattern()
  expect player.press("new\t\rx\r").rows() == ["1 1 of 2 old.log", "1 1 of 2 new.log"]
}

test "whichever past file and past host she picks, the top rows finish that job" (
  earlier: List<(u8, u8)>,
  file_pick: u8,
  host_pick: u8,
) {
  jobs = ([(u8(0), u8(0)), (1, 1)] + earlier.first_items(20)).map(
    ((file, host)) => ("app-1.{file % 4}.tgz", "web0{host % 4}")
  )
  (file, host) = (jobs[file_pick % jobs.size].0, jobs[host_pick % jobs.size].1)
  var player = Player.new(jobs.map(job => install(job.0, job.1)))
  expect player.prints(
    "\r{file}\r{host}\r\r\r\r",
    install(file, host),
    is_new: not jobs.has((file, host)),
  )
}
