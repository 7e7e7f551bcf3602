// One gap's list, and what she has done there.
import ./display
import ./menu { Menu }
import ./ranking { Choice }
import ./words

// `line` is what she has written, while the line is open. The menu stays as it was under it.
pub data Step { choices: List<Choice>, menu: Menu, line: List<u8>? = none }

pub fn Step.new(take choices: List<Choice>) -> Step {
  labels = choices.map(choice => display.text(choice.value))
  Step { choices, menu: Menu.new(labels, labels.map(label => [label])) }
}

// Returns the selected row's value, or none if nothing passes the filter.
pub fn Step.selected(self) -> read List<u8>? { @choices[try @menu.current()?.item].value }

// Returns what Enter would take, or none if the line is blank or nothing is selected.
pub fn Step.pick(self) -> List<u8>? {
  line = @line else return @selected()

  // A past value can end in space, as a comment does.
  value = if @selected() == line { line[..] } else { words.trim(line) }
  if value.is_empty() { none } else { copy value }
}

pub fn Step.open_line(edit self) { @line = @selected() else copy @menu.filter.bytes }
