fn parsed(file: [u8], shell: Shell = :bash) -> List<Text> {
  parse(file, shell).map(command => command.utf8_lossy())
}

test "each line that isn't blank is a command, with its spacing" {
  expect parsed("ls  -l \n\n \t\n pwd") == ["ls  -l ", " pwd"]
  expect parsed("ls\r\npwd\r\n") == ["ls", "pwd"]
  expect parsed("").is_empty() and parsed("\\\\\n\n", :zsh).is_empty()
}

test "bytes that aren't UTF-8 are kept" {
  command = concat(["cat caf", [u8(0xe9)]])
  expect parse(command, each(Shell.all)) == [command]
}

test "bash's timestamps are left out, but comments aren't" {
  expect parsed("#1700000000\nls\n#1700000001\n#2 is broken\n") == ["ls", "#2 is broken"]
}

test "a command of several lines runs up to bash's next timestamp" {
  command = each(
    "echo 'a\n\nb'",
    "ls \\\n  -l",
    "ls |\nwc",
    "for x in a b\ndo echo $x\ndone",
    "cat <<END\nhello\nEND",
  )
  expect parsed("#1\n{command}\n#2\n{command}\n") == [command, command]
}

test "lines that have no timestamp of their own stay apart" {
  expect parsed("#1\nls\npwd\nid\n") == ["ls", "pwd", "id"]
  expect parsed("echo 'a\nls\n") == ["echo 'a", "ls"]
}

test "zsh's times are left out" {
  expect parsed(": 1700000000:12;ls; pwd\nid\n", :zsh) == ["ls; pwd", "id"]
  expect parsed("\\: 1:0;x\n: not a time;y\n", :zsh) == [": 1:0;x", ": not a time;y"]
}

test "zsh's line breaks and last backslashes are restored" {
  expect parsed(": 1:0;echo 'a\\\nb'\nls \\\\\n-l\n", :zsh) == ["echo 'a\nb'", "ls \\\n-l"]
  expect parsed("echo \\ \nls \n", :zsh) == ["echo \\", "ls "]
}

test "zsh's escaped bytes are restored" {
  expect parsed(concat(["cat ", [u8(0xe6), 0x83, 0xb7, 0xa5]]), :zsh) == ["cat 日"]
  expect parsed(concat(["cat ", [u8(0xc3), 0x83, 0xa3]]), :zsh) == ["cat Ã"]
}

test "the shell is guessed from the file's name or its first line" {
  expect guess_shell(each("/home/a/.zsh_history", ".histfile"), "ls\n") == :zsh
  expect guess_shell("old", ": 1:0;ls\n") == :zsh
  expect guess_shell("/home/zsh/.bash_history", "ls\n: 1:0;ls\n") == :bash
}

test "any file can be read, and each command has a word" (file: List<u8>, shell: Shell) {
  expect parse(file, shell).all(command => not words.split(command).words.is_empty())
}
