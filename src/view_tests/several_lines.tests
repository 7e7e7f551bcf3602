// Commands of several lines in a file that bash wrote.
import ../history as history_file
import ../keys { rewrite }
import ./player { Player }

fn bash_commands(file: Str) -> List<Text> {
  history_file.parse(file, :bash).map(text => text.utf8_lossy())
}

fn timed(commands: [Text]) -> Text { commands.map(text => "#1700000001\n{text}\n").join("") }

test "commands are two patterns if they differ in a here-document, or in a program between two" {
  (text, first, second) = each(
    ("\{ cat > a <<EOF\nwe don't\nEOF\n@ x\ncat > b <<EOF\nwe won't\nEOF\n}", "ls", "rm"),
    ("cat > motd <<EOF\nhello @\nEOF", "bob", "al"),
  )
  commands: List<Text> = [text.replace("@", first), text.replace("@", second)]
  var player = Player.new(bash_commands(timed(commands)), size: (100, 24))
  expect player.screen().rows() == commands.reversed().map(one => "1 {one.replace("\n", "↵")}")
}

test "a here-document keeps its indentation, and another's makes no combination used" {
  file = timed([
    "cat > a.txt <<EOF\ndon't go\nEOF",
    "cat > b.txt <<EOF\ndon't go\nEOF",
    "cat > c.txt <<EOF\n  don't go\nEOF",
  ])
  var player = Player.new(bash_commands(file), size: (100, 24))
  expect player.screen().labels()
    == ["cat > ‹1› <<EOF↵don't go↵EOF", "cat > c.txt <<EOF↵  don't go↵EOF"]
  expect player.screen().rows().map(row => row.first_bytes(2)) == ["2 ", "1 "]
  expect player.prints("\r{rewrite("c.txt")}\r\r", "cat > c.txt <<EOF\ndon't go\nEOF", is_new: true)
}

test "a finished command doesn't swallow the untimed commands after it" {
  first = each(
    "ops=(select insert update)",
    "(( mask = 1 << 4 ))",
    "for ((i=1; i<256; i<<=1)); do echo $i; done",
    `echo $$'a\'`,
  )
  commands = bash_commands("#1700000001\n{first}\nid\nuptime\n")
  var player = Player.new(commands), latest = Player.new(commands, last: 1)
  expect player.screen().rows() == ["1 uptime", "1 id", "1 {first}"]
  expect latest.screen().rows() == ["1 uptime"]
}
