fn parsed(file: Str) -> List<Text> { parse(file).map(command => command.utf8_lossy()) }

test "each line that isn't blank is a command, with its spacing" {
  expect parsed("ls  -l \n\n \t\n pwd") == ["ls  -l ", " pwd"]
  expect parsed("ls\r\npwd\r\n") == ["ls", "pwd"]
  expect parsed("").is_empty()
}

test "bytes that aren't UTF-8 are kept" {
  command = concat(["cat caf", [u8(0xe9)]])
  expect parse(command) == [command]
}
