// What the user has chosen so far. This module knows nothing about the screen.

pub type App { pub selected: Size = 0, pub readonly chosen: List<u8>? = none }

pub fn App.new() -> App { App {} }

pub fn App.confirm(edit self, commands: [List<u8>]) {
  if commands.get(@selected) is some(command) { @chosen = command }
}
