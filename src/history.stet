// Reads the commands out of a history file. They stay bytes, since a file name needn't be UTF-8.
import ./blocks { Blocks }
import ./splitting { Splitter }

// The shell that wrote the file. Plain lines are read as bash's.
pub type Shell = bash | zsh

// zsh writes some bytes as this one, followed by the byte with one bit flipped.
const zsh_meta: u8 = 0x83

// Returns the commands, oldest first.
pub fn parse(file: [u8], shell: Shell) -> List<List<u8>> {
  lines = file.split('\n').list()
  var commands = match shell {
    :bash => bash_commands(lines.map(line => line.strip_suffix("\r") else line))
    :zsh => zsh_commands(lines)
  }

  commands.retain(command => not splitting.is_blank(command.trim_start()))
  commands
}

// zsh only marks its files if it's set to save times, so the names of the file and of its folder
// are clues too.
pub fn guess_shell(path: Str, file: [u8]) -> Shell {
  var parts = path.split('/').filter(part => part is not "" | ".")
  name = parts.pop() else ""
  is_in_zsh_folder = parts.last() is some(folder) and folder.contains("zsh")
  is_zsh = name.contains("zsh")
    or name is ".zhistory" | ".histfile"
    or (is_in_zsh_folder and not name.contains("bash"))
    or after_zsh_time(file.cut('\n').0) is not none
  if is_zsh { :zsh } else { :bash }
}

spec fn one_per_line(texts: [[u8]]) -> [u8] { texts.flat_map(text => text + ['\n']) }

// Only a command that follows a timestamp can have several lines. Elsewhere, one stray quote could
// swallow the rest of the history.
fn bash_commands(lines: [[u8]]) -> List<List<u8>> {
  // Wherever the commands are taken to end, they hold each line but the timestamps, once and in
  // order.
  claim one_per_line(result) == one_per_line(lines.filter(line => not is_bash_time(line)))

  var commands = List<List<u8>>(), at = 0
  while at < lines.size {
    invariant 0 <= at <= lines.size
    invariant one_per_line(commands)
      == one_per_line(lines[..at].filter(line => not is_bash_time(line)))

    var end = at + 1
    if not is_bash_time(lines[at]) {
      if at > 0 and is_bash_time(lines[at - 1]) { end = at + timed_line_count(lines[at..]) }
      proof joins_lines(lines[at..end])
      prove lines[..end] == lines[..at] + lines[at..end]
      prove lines[at..end].filter(line => not is_bash_time(line)) == lines[at..end]
      commands.push(lines[at..end].join("\n"))
    }

    at = end
  }

  commands
}

proof fn joins_lines(lines: [[u8]]) {
  require lines.size > 0
  claim lines.join("\n") + ['\n'] == one_per_line(lines)

  if lines.size > 1 { joins_lines(lines[..lines.size - 1]) }
}

// A session that saves no timestamps adds its lines after another's last one, so the lines up to
// the next timestamp are only taken to be one command if it can't be seen to end sooner.
fn timed_line_count(lines: [[u8]]) -> Size {
  proved require lines.size > 0 and not is_bash_time(lines[0])
  claim 1 <= result <= lines.size and every line in lines[..result] { not is_bash_time(line) }

  var count = lines.find_where(line => is_bash_time(line)) else lines.size
  while count > 1 and lines[count - 1].is_empty() { count -= 1 }
  if count == 1 { 1 } else { command_line_count(lines[..count]) else count }
}

// Returns how many of the lines belong to the command that the first begins, or none if it isn't
// seen to end before the last.
fn command_line_count(lines: [[u8]]) -> Size? {
  claim if result is some(count) { 1 <= count <= lines.size }

  text = lines.join("\n")
  var splitter = Splitter.new(), blocks = Blocks.new(), at = 0
  loop {
    word = try splitter.next(text[at..])
    at += word.size()
    if word.is_line_break() and blocks.is_finished() {
      count = text[..at].count(byte => byte == '\n')
      if not (1 <= count <= lines.size) { panic("the lines have no breaks of their own") }
      return count
    }

    blocks.read(word)
  }
}

fn is_bash_time(line: [u8]) -> Bool { line.strip_prefix("#") is some(time) and is_number(time) }

// zsh writes a backslash before each line break within a command.
fn zsh_commands(lines: [[u8]]) -> List<List<u8>> {
  var commands = List<List<u8>>(), entry = List<u8>()
  for at, line in lines {
    if line.strip_suffix("\\") is some(start) and at + 1 < lines.size {
      entry.extend(start)
      entry.push('\n')
    } else {
      entry.extend(line)
      commands.push(zsh_command(entry))
      entry.clear()
    }
  }

  commands
}

// Undoes what zsh adds: a time, a backslash that keeps a colon from looking like a time, and a
// space that keeps a last backslash from looking like a line break.
fn zsh_command(entry: [u8]) -> List<u8> {
  escaped = after_zsh_time(entry) else if entry.starts_with(`\:`) { entry[1..] } else { entry }
  var command = List<u8>(), follows_meta = false
  for byte in escaped {
    if follows_meta { command.push(byte ^ 0x20) } else if byte != zsh_meta { command.push(byte) }
    follows_meta = byte == zsh_meta and not follows_meta
  }

  if command.ends_with(" ") and command.trim_chars(" ").ends_with("\\") { _ = command.pop() }
  command
}

// Returns what follows a prefix such as ": 1700000000:0;".
fn after_zsh_time(entry: [u8]) -> [u8]? {
  (prefix, command) = (try entry.strip_prefix(": ")).cut(';')
  (start, duration) = prefix.cut(':')
  if is_number(start) and is_number(try duration) { command } else { none }
}

fn is_number(text: [u8]) -> Bool { not text.is_empty() and text.all(byte => byte.is_digit()) }
