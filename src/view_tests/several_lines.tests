// Commands of several lines in bash's and zsh's files.
import ../history { Shell }
import ../keys { rewrite }
import ./player { Player }

fn commands_in(file: Str, shell: Shell) -> List<Text> {
  history.parse(file, shell).map(text => text.utf8_lossy())
}

fn timed(commands: [Text]) -> Text { commands.map(text => "#1700000001\n{text}\n").join("") }

test "commands are two patterns if they differ in a here-document, or in a program between two" {
  (text, first, second) = each(
    ("\{ cat > a <<EOF\nwe don't\nEOF\n@ x\ncat > b <<EOF\nwe won't\nEOF\n}", "ls", "rm"),
    ("cat > motd <<EOF\nhello @\nEOF", "bob", "al"),
  )
  commands: List<Text> = [text.replace("@", first), text.replace("@", second)]
  var player = Player.new(commands_in(timed(commands), :bash), size: (100, 24))
  expect player.screen().rows() == commands.reversed().map(one => "1 {one.replace("\n", "↵")}")
}

test "a here-document keeps its indentation, and another's makes no combination used" {
  file = timed([
    "cat > a.txt <<EOF\ndon't go\nEOF",
    "cat > b.txt <<EOF\ndon't go\nEOF",
    "cat > c.txt <<EOF\n  don't go\nEOF",
  ])
  var player = Player.new(commands_in(file, :bash), size: (100, 24))
  expect player.screen().labels()
    == ["cat > ‹1› <<EOF↵don't go↵EOF", "cat > c.txt <<EOF↵  don't go↵EOF"]
  expect player.screen().rows().map(row => row.first_bytes(2)) == ["2 ", "1 "]
  expect player.prints("\r{rewrite("c.txt")}\r\r", "cat > c.txt <<EOF\ndon't go\nEOF", is_new: true)
}

test "a finished command doesn't swallow the untimed commands after it" {
  first = each(
    "ops=(select insert update)",
    "(( mask = 1 << 4 ))",
    "for ((i=1; i<256; i<<=1)); do echo $i; done",
    `echo $$'a\'`,
  )
  commands = commands_in("#1700000001\n{first}\nid\nuptime\n", :bash)
  var player = Player.new(commands), latest = Player.new(commands, last: 1)
  expect player.screen().rows() == ["1 uptime", "1 id", "1 {first}"]
  expect latest.screen().rows() == ["1 uptime"]
}

test "a file can be written before a here-document from zsh's history" {
  file = ["a.txt", "b.txt"]
    .map(name => ": 1700000001:0;cat > {name} <<EOF\\\ndon't go\\\nEOF\n")
    .join("")
  var player = Player.new(commands_in(file, :zsh), size: (100, 24))
  expect player.screen().labels() == ["cat > ‹1› <<EOF↵don't go↵EOF"]
  expect player.prints("\r{rewrite("c.txt")}\r\r", "cat > c.txt <<EOF\ndon't go\nEOF", is_new: true)
}

test "a here-document that's inside a word is part of a gap's value" {
  commits = ["fix a", "it's b"].map(message => "git commit -m \"$(cat <<EOF\n{message}\nEOF\n)\"")
  var player = Player.new(commands_in(timed(commits), :bash), size: (100, 24))
  expect player.screen().labels() == ["git commit -m ‹1›"]
  expect player.prints("\r\r\r", commits[1], is_new: false)
}

// README.md gives this limit.
test "a block after time -p is one pattern, but after time -- each of its lines is" {
  (option, count) = each(("-p", 2), ("--", 4))
  file = timed(["time {option} if ls\nthen id\nfi\nuptime"])
  var player = Player.new(commands_in(file, :bash), size: (100, 24))
  expect player.screen().rows().size == count
}
