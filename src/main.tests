// These tests run the real main on a fake terminal. Time is simulated, so waiting takes no time.
import sockets { FakeSignals }
import system { FakeDisk, FakeEnv, FakeLog, FakeStdin, FakeStdout }
import unix { FakeTerminal }
import ./keys { backspace, ctrl_c, down, escape }

with Env = FakeEnv { arguments: ["history"], trusts_arguments: true },
  Fs, Disk, FileInfo, FileControl = FakeDisk.new(),
  Log = FakeLog.new(),
  Signals = FakeSignals.new(),
  Stdin = FakeStdin { input: [], stays_open: true },
  Stdout, Console = FakeStdout.new(),
  Terminal = FakeTerminal.new()

// Runs main on a history file, and types each group of keys a second after the one before it.
fn pick(file: [u8], keys: [Str]) -> u8 {
  run_as_written()  // If a key were lost, the program would rightly keep running.
  Fs.files["history"] = file
  for index, group in keys { Stdin.after(1s * (index + 1), group) }
  main()
}

// Returns what was written after the escape sequence that leaves the screen.
fn printed() -> List<u8> {
  (_, after) = Stdout.out.cut_bytes("\x1b[?1049l")
  after else panic("the screen was never left")
}

test "the chosen command is printed, and the terminal is put back" {
  expect pick("echo  'a b'\n", ["\r", "\r"]) == 0 and Terminal.mode is :normal
  expect printed() == "echo  'a b'\n" and Log.lines.is_empty()
}

test "a new combination is labeled outside the screen too, but not in the output" {
  expect pick("cp a x\ncp b y\n", ["\r\r{down}\r\r"]) == 0 and printed() == "cp b x\n"
  expect Log.lines == ["histpick: NEW: you have never used this combination"]
}

test "with no FILE the program reads HISTFILE, or else the login shell's usual file" {
  (variable, value, expected) = each(
    ("HISTFILE", "/logs/mine", "named\n"),
    ("SHELL", "/bin/zsh", "zsh\n"),
    ("SHELL", "/bin/bash", "bash\n"),
  )
  Env.arguments = []
  Env.vars["HOME"] = "/home/ann"
  Env.vars[variable] = value
  Fs.files["/logs/mine"] = "named".bytes
  Fs.files["/home/ann/.zsh_history"] = "zsh".bytes
  Fs.files["/home/ann/.bash_history"] = "bash".bytes
  expect pick("", ["\r\r"]) == 0 and printed() == expected
}

test "a missing HOME is reported if nothing else says where the history is" {
  Env.arguments = []
  expect pick("ls\n", []) == 2 and Log.lines.any(line => line.contains("HOME"))
}

test "--shell overrules the guess at which shell wrote the history" {
  Env.arguments = ["--shell", "zsh", "history"]
  expect pick("echo 'a\\\nb'\n", ["\r\r"]) == 0 and printed() == "echo 'a\nb'\n"
}

// zsh writes the ß in this name with other bytes.
fn zsh_line() -> List<u8> { concat(["scp Grö", [u8(0xc3), 0x83, 0xbf], "e.txt web:\n"]) }

test "a history in a zsh folder is zsh's, wherever its path comes from" {
  path = each("zsh/history", ".zsh/history")
  Fs.files[path] = zsh_line()
  if each(true, false) {
    Env.arguments = [path]
  } else {
    Env.arguments = []
    Env.vars["HISTFILE"] = path
  }

  expect pick("", ["\r\r"]) == 0 and printed() == "scp Größe.txt web:\n" and Log.lines.is_empty()
}

test "a history under a zsh folder is bash's if --shell or its name says so, or it's further down" {
  (options, path) =
    each(("--shell bash", "zsh/history"), ("", "zsh/bash_history"), ("", "zsh/old/history"))
  Fs.files[path] = zsh_line()
  Env.arguments = "{options} {path}".words().map(word => copy word)
  expect pick("", ["\r\r"]) == 0 and printed() == zsh_line()
}

test "a loop in a zsh folder's history is one command" {
  Fs.files["zsh/history"] = "for x in a b\\\ndo echo $x\\\ndone\n".bytes
  Env.arguments = ["zsh/history"]
  expect pick("", ["\r\r"]) == 0 and printed() == "for x in a b\ndo echo $x\ndone\n"
}

test "Esc prints nothing" { expect pick("ls\n", [escape]) == 1 and printed().is_empty() }

test "Ctrl-C prints nothing" {
  expect pick("ls\n", [ctrl_c]) == 130 and printed().is_empty()
}

test "the terminal is put back after SIGTERM" {
  Signals.after(1s, :term)
  _ = pick("ls\n", [])
  expect Terminal.mode is :normal and Signals.exit_signal == :term and printed().is_empty()
}

test "having no terminal is reported" {
  Terminal.attached = false
  expect pick("ls\n", []) == 2 and Log.lines == [redirected_input]
}

test "a terminal that can't be used is reported" {
  Terminal.set_input_mode.answer_next(:failed(:denied))
  expect pick("ls\n", []) == 2 and Log.lines.any(line => line.contains("can't use the terminal"))
}

test "piped input is refused, with where keys and the history come from, even with no history" {
  Terminal.has_piped_input = true
  Env.arguments = [each("history", "missing")]
  expect pick("ls\n", ["\r\r"]) == 2 and Stdout.out.is_empty()
  [message] = Log.lines else panic("there's one message")
  expect message.contains("keys are read from standard input, so it has to be the terminal")
  expect message.contains("history is read from a file")
}

test "a wrong option prints no command" {
  Env.arguments = ["--shell", "fish", "history"]
  expect pick("ls\n", []) == 2 and Stdout.out.is_empty()
}

test "Ctrl-C on the review prints nothing, and nor does Esc all the way back" {
  (keys, code) = each((["\r", ctrl_c, ""], 130), (["\r", escape, escape], 1))
  expect pick("ls\n", keys) == code and printed().is_empty()
}

test "a missing history is reported" {
  run_as_written()
  expect main() == 2 and Log.lines.any(line => line.contains("can't read the history"))
}

test "an empty history is reported" {
  expect pick("\n", []) == 2 and Log.lines.any(line => line.contains("has no commands"))
}

test "a written value is printed, and labeled as new" {
  expect pick("ping -c 3 web01\nping -c 3 web02\n", ["\rdb7\r\t\r\r"]) == 0
  expect printed() == "ping -c 3 db7\n" and Log.lines == [new_label]
}

test "a byte that's spelled out is one character in the line, and what's typed is literal" {
  name = concat(["caf", [u8(0xe9)], ".txt"])
  erase = backspace.repeat(5)
  (keys, value) = each(
    (".bak", concat([name, ".bak"])),
    (erase[..], concat(["caf"])),
    ("{erase}\\xe9"[..], concat([`caf\xe9`])),
  )
  expect pick(concat(["cat x\ncat ", name, "\n"]), ["\r\t", keys, "\r\r"]) == 0
  expect Stdout.out.contains(`caf\xe9.txt`) and printed() == concat(["cat ", value, "\n"])
}

test "Ctrl-C in the line prints nothing" {
  expect pick("ls a\nls b\n", ["\r\tc", ctrl_c]) == 130 and printed().is_empty()
}

fn set_arguments(line: Str) { Env.arguments = line.words().map(word => copy word) }

test "--last counts commands and not lines, and goes anywhere among the other arguments" {
  set_arguments(
    each(
      "--last 2 --shell bash history",
      "--shell bash history --last 2",
      "history --last=2 --shell bash",
    )
  )
  expect pick(timed_history, ["", "{down}{down}\r\r"]) == 0 and printed() == "echo 'a\nb'\n"
  expect Stdout.out.contains("Patterns in the last 2 commands") and Stdout.out.contains("2 of 2")
  expect Stdout.out.contains("df -h") and Stdout.out.contains("echo 'a↵b'")
  expect not Stdout.out.contains("uptime")
}

const timed_history = "#1700000001\nuptime\n#1700000002\necho 'a\nb'\n\n#1700000003\ndf -h\n"

test "--last 1 lists only the latest command" {
  set_arguments("--last 1 --shell bash history")
  expect pick(timed_history, ["{down}\r\r"]) == 0 and printed() == "df -h\n"
  expect Stdout.out.contains("1 of 1") and not Stdout.out.contains("echo")
}

test "--last takes any number that's more than the history has" {
  set_arguments("--last {each("4", "004", "9223372036854775808", "9".repeat(100)[..])} history")
  expect pick(timed_history, ["up\r\r"]) == 0 and printed() == "uptime\n"
}

test "--last is refused by name unless it has a whole number from 1 up" {
  Env.arguments = ["history", "--last"]
  value: Str? = each("0", "00", "-1", "2.5", "week", "", "+5", "1,000", "1e3", "--shell", none)
  if value is some(text) { Env.arguments.push(text) }
  expect pick("ls\n", []) == 2 and Stdout.out.is_empty()
  expect Log.lines.any(line => line.contains("--last"))
}
