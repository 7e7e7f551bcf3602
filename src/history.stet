// Reads the commands out of a history file. They stay bytes, since a file name needn't be UTF-8.

// Returns the commands, oldest first.
pub fn parse(file: [u8]) -> List<List<u8>> {
  var commands = List<List<u8>>()
  for line in file.split('\n') {
    if not line.trim().is_empty() { commands.push(line.strip_suffix("\r") else line) }
  }

  commands
}
