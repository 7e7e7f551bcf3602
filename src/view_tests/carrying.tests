// Carrying a name that she has changed into the later gaps.
import ../keys { down, escape, rewrite }
import ./histories { install }
import ./player { Player }

test "a new release and a new host are each carried to their later gap" {
  lines = [
    install("app-1.1.tar.gz", "web01"),
    install("nginx.conf", "db02"),
    install("nginx.conf", "db02"),
  ]
  var player = Player.new(lines)
  expect player.press("\r{down}{rewrite("app-1.2.tar.gz")}\r").rows()
    == ["1 all web01:/tmp/", "2 none db02:/tmp/"]
  expect player.press(rewrite("web13:/tmp/\r")).rows()
    == ["carried web13", "1 all web01", "2 none db02"]
  expect player.press("\r").rows()
    == ["carried /tmp/app-1.2.tar.gz", "1 all /tmp/app-1.1.tar.gz", "2 none /tmp/nginx.conf"]
  expect player.press("\r").contains("NEW")
  expect player.prints(
    "\r",
    "scp app-1.2.tar.gz web13:/tmp/ && ssh web13 sudo install /tmp/app-1.2.tar.gz /opt/app/",
    is_new: true,
  )
}

const logs: List<Text> = ["ssh web1 uptime > web1/web1.log", "ssh web10 uptime > web10/web10.log"]

test "a rename goes when its pick is changed" {
  var player = Player.new(logs)
  player.open_only_pattern()
  expect player.press("{down}{rewrite("db3")}\r").rows()
    == ["carried db3/db3.log", "1 all web1/web1.log", "1 none web10/web10.log"]
  _ = player.press(escape)
  expect player.press(rewrite("web10\r")).rows()
    == ["1 all web10/web10.log", "1 none web1/web1.log"]
  expect player.press("\r").contains("Used 1 time before")
}

test "a value that began from the filter carries nothing" {
  var player = Player.new(logs)
  player.open_only_pattern()
  expect player.press("db3\t\r").rows() == ["1 none web10/web10.log", "1 none web1/web1.log"]
}

test "only one name of three characters or more is carried" {
  cases: List<(Str, Str, Str, Size)> = [
    (down, "db/one.txt", "carried bak/db/one.txt", 3),
    (down, "lib/six.txt", "1 all bak/src/one.txt", 2),
    ("", "lib/two.txt", "1 all bak/db/two.txt", 2),
  ]

  for (keys, value, top, count) in cases {
    var player = Player.new(["cp src/one.txt bak/src/one.txt", "cp db/two.txt bak/db/two.txt"])
    player.open_only_pattern()
    rows = player.press("{keys}{rewrite(value)}\r").rows()
    expect rows[0] == top and rows.size == count
  }
}

test "a value that's both carried and past is listed once, at its highest place" {
  var player = Player.new(["scp f web01:/tmp/ && ssh web01 ls", "scp f db02:/tmp/ && ssh web13 ls"])
  player.open_only_pattern()
  expect player.press("{down}{rewrite("web13:/tmp/")}\r").rows() == ["carried web13", "1 all web01"]
  _ = player.press(escape)
  expect player.press(rewrite("web01.new:/tmp/\r")).rows()
    == ["carried web01.new", "1 all web01", "1 none web13"]

  player = Player.new(["cp one/ two", "cp six/ one"])
  player.open_only_pattern()
  expect player.press("{down}{rewrite("two/")}\r").rows() == ["1 all two", "1 none one"]
}

test "a carried value that would be refused isn't listed" {
  var player = Player.new(["cp ./two x/one>out", "cp ./one one>out"])
  player.open_only_pattern()
  name = each("-n", "22")
  expect player.press(rewrite("./{name}\r")).rows()
    == ["1 all one", "carried x/{name}", "1 none x/one"]
}

const hosts: List<Text> = ["x db02: web13 db02.log", "x web01: web01 web01.log"]

test "a carried row can be filtered and picked, and counts as the row that it was made from" {
  var player = Player.new(hosts)
  player.open_only_pattern()
  expect player.press("{rewrite("new:")}\rNEW").rows() == ["carried new"]
  expect player.press("\r").rows() == ["carried new.log", "1 all web01.log", "1 none db02.log"]
  expect player.prints("\r\r", "x new: new new.log", is_new: true)
}

test "a carried value that the gap has had before counts as itself, even if it's then edited" {
  var player = Player.new(hosts)
  player.open_only_pattern()
  expect player.press("{rewrite("web13:")}\r{each("", "\tx")}\r").rows()
    == ["carried web13.log", "1 1 of 2 web01.log", "1 1 of 2 db02.log"]
}

test "editing a carried row renames the name that it showed" {
  var player = Player.new(["x db02 db02 new.log", "x web01 web01 web01.log"])
  player.open_only_pattern()
  expect player.press("{rewrite("new")}\r\ter\r").rows()
    == ["carried new.log", "1 all web01.log", "carried newer.log"]
}

// README.md gives the limits in these two tests.
test "a version can be carried into an address" {
  var player = Player.new(["deploy 1.0 192.168.1.7", "deploy 1.1 192.168.1.1"], size: (100, 24))
  player.open_only_pattern()
  expect player.press(rewrite("1.2\r")).rows()
    == ["carried 192.168.1.2", "1 all 192.168.1.1", "1 none 192.168.1.7"]
}

test "a name isn't carried to a word that isn't a gap" {
  lines = ["/tmp/", "/opt/"].map(folder => "scp a.tgz web01:{folder} && ssh web01 sudo reboot")
  var player = Player.new(lines, size: (100, 24))
  player.open_only_pattern()
  expect player.prints(
    rewrite("web13:/opt/\r\r"),
    "scp a.tgz web13:/opt/ && ssh web01 sudo reboot",
    is_new: true,
  )
}
