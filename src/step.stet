// One gap's list, and what she has done there.
import ./display
import ./menu { Menu }
import ./offers { Offer }
import ./ranking { Choice }
import ./rename { Rename }
import ./splitting

pub data Step {
  choices: List<Choice>,
  offers: List<Offer>,  // the menu's items
  menu: Menu,
  // The filter as it was typed. The menu's has the hidden characters spelled out.
  typed_filter: Text = "",
  // What she has written, while the line is open. The menu stays as it was under it.
  line: List<u8>? = none,
}

pub fn Step.new(take choices: List<Choice>, take offers: List<Offer>) -> Step {
  claim result.choices == choices and result.offers == offers and result.line is none

  labels = offers.map(offer => display.text(offer.value(choices)))
  Step { choices, offers, menu: Menu.new(labels, labels.map(label => [label])) }
}

// Returns the selected row's value, or none if nothing passes the filter.
pub fn Step.selected(self) -> List<u8>? { copy @offers[try @menu.current()?.item].value(@choices) }

// Returns what Enter would take, or none if the line is blank or nothing is selected.
pub fn Step.pick(self) -> List<u8>? {
  line = @line else return @selected()

  // A past value can end in space, as a comment does.
  value = if @selected() == line { line[..] } else { splitting.trim(line) }
  if value.is_empty() { none } else { copy value }
}

// Returns the past value that the pick counts as in the order of later gaps. A new one goes by the
// row that it began from. If there was no row it went with nothing, and this returns none.
pub fn Step.counts_as(self) -> List<u8>? {
  claim if result is some(value) {
    any past in @choices { past.value == value }
  }

  claim (result is none)
    == (@pick() is none
      or (@menu.current() is none and every past in @choices { @pick() != past.value }))
  claim if any past in @choices { @pick() == past.value } { result == @pick() }
  claim if @line is none and every offer in @offers { offer.carried is none } { result == @pick() }

  value = try @pick()
  if @has_had(value) { return value }
  offer = @offers[try @menu.current()?.item]
  if offer.carried is some(carried) and @has_had(carried) {
    carried
  } else {
    @choices[offer.choice].value
  }
}

// Returns the rename that she made by editing a row into a new value.
pub fn Step.rename(self) -> Rename? {
  claim if any past in @choices { @pick() == past.value } { result is none }
  claim if @line is none { result is none }

  value = try @pick()
  if @line is none or @has_had(value) { none } else { rename.between(try @selected(), value) }
}

fn Step.has_had(self, value: [u8]) -> Bool { @choices.any(choice => choice.value == value) }

pub fn Step.set_filter(edit self, edited: Str) {
  @typed_filter = display.after_edit(@typed_filter, edited)
  @menu.set_filter(display.text(edited))
}

pub fn Step.open_line(edit self) { @line = @selected() else copy @typed_filter.bytes }
