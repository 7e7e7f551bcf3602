fn parsed(file: [u8], shell: Shell = :bash) -> List<Text> {
  parse(file, shell).map(command => command.utf8_lossy())
}

test "each line that isn't blank is a command, with its spacing" {
  expect parsed("ls  -l \n\n \t\n pwd") == ["ls  -l ", " pwd"]
  expect parsed("ls\r\npwd\r\n") == ["ls", "pwd"]
  expect parsed("").is_empty() and parsed("\\\\\n\n", :zsh).is_empty()
}

test "bytes that aren't UTF-8 are kept" {
  command = concat(["cat caf", [u8(0xe9)]])
  expect parse(command, each(Shell.all)) == [command]
}

test "bash's timestamps are left out, but comments aren't" {
  expect parsed("#1700000000\nls\n#1700000001\n#2 is broken\n") == ["ls", "#2 is broken"]
}

test "a command of several lines runs up to bash's next timestamp" {
  command = each(
    "echo 'a\n\nb'",
    "ls \\\n  -l",
    "ls |\nwc",
    "for x in a b\ndo echo $x\ndone",
    "cat <<END\nhello\nEND",
  )
  expect parsed("#1\n{command}\n#2\n{command}\n") == [command, command]
}

test "lines that have no timestamp of their own stay apart" {
  expect parsed("#1\nls\npwd\nid\n") == ["ls", "pwd", "id"]
  expect parsed("echo 'a\nls\n") == ["echo 'a", "ls"]
}

test "a command's later lines are found, and an untimed neighbor isn't taken for one" {
  command =
    each("time for x do ls\ndone", "cd x && (ls\nid)", "\{ ls; }", "for x in a; do ls; done")
  expect parsed("#1\n{command}\npwd\n") == [command, "pwd"]
}

test "a command that's never closed, or only on its last line, runs up to the next timestamp" {
  command = each(
    "echo 'a\nls",
    "if ls\nthen ls",
    "cat <<END\nls\nid",
    "x=$(cat <<END\n1) a\nEND\n)",
    "wc <(ls\n# a)\n)",
  )
  expect parsed("#1\n{command}\n\n#2\nid\n") == [command, "id"]
}

// README.md gives these limits, so change it too if a case here changes.
test "some rare forms are joined to the untimed commands after them" {
  command = each(
    "ls !(a|#b)",
    "[[ a =~ (a|b)# ]]",
    "ls @()",
    "case a in esac",
    "for x do a[1<<2]=1; done",
    "function f \{ a[1<<2]=1; }",
    "local a=([1<<2]=b)",
    "cat <<$'\\x41'\nb\nA",
    "x=$(cat <<A)\nb\nA",
  )
  expect parsed("#1\n{command}\nid\n") == ["{command}\nid"]
}

test "some rare forms of several lines are cut up, though they follow a timestamp" {
  command = each("((case a in a) :;; b)\nls;; esac) )", "cat <\\\n<A\nb\nA", "coproc a[1\n2]=3 ls")
  expect parsed("#1\n{command}\n").size > 1
}

// README.md gives the limit on `time --`.
test "a block of several lines is found after time -p, but is cut up after time --" {
  expect parsed("#1\ntime -p if ls\nthen id\nfi\nuptime\n")
    == ["time -p if ls\nthen id\nfi", "uptime"]
  expect parsed("#1\ntime -- if ls\nthen id\nfi\nuptime\n")
    == ["time -- if ls", "then id", "fi", "uptime"]
}

test "a block can open after a -p that has no time before it" {
  expect parsed("#1\n-p if ls\nthen id\nfi\nuptime\n") == ["-p if ls\nthen id\nfi", "uptime"]
}

test "a line that looks like a timestamp is one, even inside a command" {
  expect parsed("#1\n#42\n#2\necho 'a\n#42\nb'\n") == ["echo 'a", "b'"]
}

test "zsh's times are left out" {
  expect parsed(": 1700000000:12;ls; pwd\nid\n", :zsh) == ["ls; pwd", "id"]
  expect parsed("\\: 1:0;x\n: not a time;y\n", :zsh) == [": 1:0;x", ": not a time;y"]
}

test "zsh's line breaks and last backslashes are restored" {
  expect parsed(": 1:0;echo 'a\\\nb'\nls \\\\\n-l\n", :zsh) == ["echo 'a\nb'", "ls \\\n-l"]
  expect parsed("echo \\ \nls \n", :zsh) == ["echo \\", "ls "]
}

test "a last space is zsh's own only if nothing but spaces follow the backslash" {
  expect parsed("echo \\\t \necho \\  \n", :zsh) == ["echo \\\t ", "echo \\ "]
  expect parsed("ls \\\\\n \n", :zsh) == ["ls \\\n "]
}

test "zsh's escaped bytes are restored" {
  expect parsed(concat(["cat ", [u8(0xe6), 0x83, 0xb7, 0xa5]]), :zsh) == ["cat 日"]
  expect parsed(concat(["cat ", [u8(0xc3), 0x83, 0xa3]]), :zsh) == ["cat Ã"]
}

test "the shell is guessed from the file's name or its first line" {
  expect guess_shell(each("/home/a/.zsh_history", ".histfile"), "ls\n") == :zsh
  expect guess_shell("old", ": 1:0;ls\n") == :zsh
  expect guess_shell("/home/zsh/.bash_history", "ls\n: 1:0;ls\n") == :bash
}

test "each clue to the shell counts, however the path is written" {
  above = each("", "/", "./", "../", "/home/zsh/", "bash/")
  (folder, is_zsh_folder) = each(
    ("zsh", true),
    (".zsh", true),
    ("my-zsh.d", true),
    ("zsh-and-bash", true),
    ("old", false),
    ("..", false),
  )

  // The name says which shell it is, unless it leaves that to the folder.
  names: List<(Str, Shell?)> = [
    ("history", none),
    ("bash_history", :bash),
    ("old.bash", :bash),
    (".zsh_history", :zsh),
    ("bash_to_zsh", :zsh),
    (".zhistory", :zsh),
    (".histfile", :zsh),
  ]

  for slash in ["/", "//", "/./", "/.//./"] {
    for (name, named) in names {
      path = "{above}{folder}{slash}{name}"
      expect guess_shell(path, "ls\n") == (named else if is_zsh_folder { :zsh } else { :bash })
      expect guess_shell(path, ": 1:0;ls\n") == :zsh
    }
  }
}

test "a path that names no folder has no zsh folder" {
  expect guess_shell(each("history", "./history", "/history", ""), "ls\n") == :bash
}

test "any file can be read, and each command has a word" (file: List<u8>, shell: Shell) {
  expect parse(file, shell).all(command => not splitting.split(command).words.is_empty())
}

// A drawn command is mostly made of what zsh's format gives a meaning to.
data ZshEntry { picks: List<u8>, is_timed: Bool }

const zsh_pieces: List<Text> = ["\\", "\n", " ", "\t", "\r", ":", ": 1:0;", "#1", "ls", "日"]

fn ZshEntry.command(self) -> List<u8> {
  @picks.flat_map(pick => if pick < 128 { zsh_piece(pick) } else { [pick] })
}

fn zsh_piece(pick: u8) -> List<u8> { zsh_pieces[pick % zsh_pieces.size].bytes }

// Writes a command as zsh 5.9 does.
fn as_zsh_writes(command: [u8], is_timed: Bool) -> List<u8> {
  var entry = List<u8>(), ends_in_backslash = false
  if is_timed {
    entry.extend(": 1700000000:12;")
  } else if command.starts_with(":") {
    entry.push('\\')
  }

  for byte in command {
    match byte {
      '\n' => entry.extend("\\\n")
      0 | 0x83..=0xa2 => entry.extend([0x83, byte ^ 0x20])
      else => entry.push(byte)
    }

    ends_in_backslash = byte == '\\' or (ends_in_backslash and byte == ' ')
  }

  entry.extend(if ends_in_backslash { " \n" } else { "\n" })
  entry
}

test "each command that zsh writes comes back whole, and apart from its neighbors" (
  entries: List<ZshEntry>,
) {
  var file = List<u8>(), expected = List<List<u8>>()
  for entry in entries {
    command = entry.command()
    file.append(as_zsh_writes(command, entry.is_timed))
    if is_only_space(command) { continue }

    // With no time, zsh writes the same bytes for \: as for a colon, so nothing could tell them
    // apart.
    expected.push(
      if not entry.is_timed and command.starts_with(`\:`) { command[1..] } else { command }
    )
  }

  expect parse(file, :zsh) == expected
}

fn is_only_space(command: [u8]) -> Bool {
  command.trim_start().replace("\\\n", "").all(byte => byte is ' ' | '\t')
}

test "zsh's format keeps every byte, and every short run of the pieces that mean something in it" {
  var endings = List.filled_by(256, byte => List.filled(1, u8(byte))), run: List<List<u8>> = [[]]
  for _ in 0..4 {
    run = run.flat_map(start => zsh_pieces.map(piece => concat([start, piece])))
    endings.extend(run)
  }

  is_timed = each(false, true)
  for ending in endings {
    command = concat(["x", ending])
    expect parse(concat([as_zsh_writes(command, is_timed), "id\n"]), :zsh)
      == [command, copy "id".bytes]
  }
}

// A drawn command is a simple one, inside up to three frames.
data BashEntry { simple: u8, frames: [u8?; 3], is_timed: Bool, has_crlf: Bool }

const bash_simple: List<Text> = [
  "ls",
  " ls  -l ",
  "echo for if \{ done",
  `echo "it's" '(' \" $(id)`,
  "cat <<<a",
  "x=()",
  "[[ a < b ]]",
  "echo 'a\n\nb'",
  "ls \\\n  -l",
  "x=(a\nb)",
  "[[ -f a\n]]",
  "ops=(select if \{ case)",
  "local -a ops=(a\nfor while\n)",
  "(( a = 1 << (4 << if) ))",
  "(( a <<=\nselect ))",
  "ls @(if|case)",
  "[[ a && for =~ (if|b) ]]",
  "a=1; a[1 << 2]=1",
  `echo $$'a\' "$${" $[1 << 2] $((16#f << 1))`,
  "echo $(ls # it's )\n)",
  "echo \"$(cat <<'END'\n1) it's\nEND\n)\"",
  "echo $(cat <<END\na\nEND)",
  "echo $(case a in a)\nls;; esac)",
  "cat <<'a\\b' &&\nab\na\\b\nls",
]

// The inner command takes the place of the _.
const bash_frames: List<Text> = [
  "cd x && _",
  "cd x; _",
  "(_)",
  "\{ _; }",
  "if _; then ls; fi",
  "for x in a done; do _; done",
  "ls |\n_",
  "ls ||\n\n_",
  "ls |& # it's a note\n_",
  "(ls\n_\n)",
  "f()\n\{\n_\n}",
  "function f\n\{ _; }",
  "time for x do _\ndone",
  "select x in a\ndo _\ndone",
  "while read x\ndo _\ndone <list",
  "until _\ndo ls; done",
  "if ls\nthen ls\nelse _\nfi",
  "case $x in\na) _;;\n(done) ls;;\nesac",
  "cat <<END &&\nit's (\n\nEND\n_",
  "\{ _; } <<'A' <<-B |\n\tA\nA\n\tdone\n\tB\nwc",
  "for ((i=1; i<9; i<<=1)); do _; done",
  "for x in a; \{ _; }",
  "coproc W \{\n_\n}",
  "case a in if) :;; a|esac)\n_;;\nselect|b) :;; esac",
  "x=$(\n_\n)",
]

fn BashEntry.command(self) -> Text {
  var command = bash_simple[@simple % bash_simple.size]
  for frame in @frames {
    if frame is some(pick) {
      outer = bash_frames[pick % bash_frames.size]

      // bash would read (( as arithmetic, in which a document or a `case` upsets the brackets.
      needs_space = outer == "(_)" and command.starts_with("(") and command.has('\n')
      command = outer.replace("_", if needs_space { " {command}" } else { command })
    }
  }

  command
}

// Sessions that save times and sessions that don't can add to the same file.
test "each command that bash writes comes back whole, and apart from its neighbors" (
  entries: List<BashEntry>,
) {
  var file = "", expected = List<Text>()
  for entry in entries {
    command = entry.command()
    written = if entry.is_timed { "#1700000000\n{command}\n" } else { "{command}\n" }
    file.add(if entry.has_crlf { written.replace("\n", "\r\n") } else { written })

    // With no time, bash writes the same bytes for one command as for a command on each line.
    if entry.is_timed {
      expected.push(command)
    } else {
      for line in command.lines() {
        if not line.is_blank() { expected.push(line) }
      }
    }
  }

  expect parsed(file) == expected
}

test "each simple command in each two frames ends just where it should" {
  for simple in 0..bash_simple.size {
    for inner in 0..=bash_frames.size {
      for outer in 0..=bash_frames.size {
        frames: [u8?; 3] = [frame_or_none(inner), frame_or_none(outer), none]
        command =
          BashEntry { simple: u8(simple), frames, is_timed: true, has_crlf: false }.command()
        expect parsed("#1\n{command}\npwd\n#2\n{command}\n") == [command, "pwd", command]
      }
    }
  }
}

fn frame_or_none(pick: Int) -> u8? {
  if pick < bash_frames.size { u8(pick) } else { none }
}

test "whatever follows a timestamp, no byte of it is lost" (picks: List<u8>) {
  pieces: List<Text> = [
    "\n",
    "\n",
    " ",
    "(",
    ")",
    "'",
    "$(",
    "<<",
    "<<-",
    "|",
    "\\",
    "#",
    "if ",
    "fi",
    "\{ ",
    "}",
    "a",
    "=",
  ]
  text = picks.map(pick => pieces[pick % pieces.size]).join("")
  expect ink(parsed("#1\n{text}").join("")) == ink(text)
}

// Backslashes are left out too, since a command of nothing but continued lines is blank.
fn ink(text: Str) -> List<u8> { text.bytes.filter(byte => byte is not ' ' | '\n' | '\\') }
