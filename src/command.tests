fn shape(text: Str) -> List<Slot> { Command.new(text, Usage {}).shape }

test "a command's repeats are counted, and its latest use is remembered" {
  commands = all_distinct(["ls", "pwd", "ls", "ls "].map(entry => copy entry.bytes))
  expect commands.map(command => "{command.text.utf8_lossy()}|") == ["ls|", "pwd|", "ls |"]
  expect commands.map(command => (command.usage.count, command.usage.last))
    == [(2, 2), (1, 1), (1, 3)]
}

test "the shape leaves out the arguments and the amount of space" {
  expect shape("ping -c 1 a") == shape(" ping  -w 5 'b c' ")
  expect shape("ping a") != shape("ping -a") and shape("ping a") != shape("ssh a")
  expect shape("echo a>x") != shape("echo 2 >x")
}

test "a command can be written again with other words and its own spacing" {
  command = Command.new(" cp  a b ", Usage {})
  expect command.respell(["cp", "'x y'", "z"].map(text => copy text.bytes)) == " cp  'x y' z "
}
