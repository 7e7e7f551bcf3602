// What the user has chosen so far. This module knows nothing about the screen.
//
// She opens a pattern, takes a step for each of its gaps, and reviews the result. A menu keeps its
// filter and selection while she's further on, so the selections are her picks, and going back
// finds them as she left them.
import ./catalog { Catalog, Finished }
import ./display
import ./menu { Menu }
import ./pattern { Pattern }
import ./ranking { Choice }

pub data Step { choices: List<Choice>, menu: Menu }

// `spelling` says which spacing of a used command is shown.
pub data Review { finished: Finished, spelling: Size = 0 }

pub data Answer { text: List<u8>, is_new: Bool }

pub type Outcome = accepted(Answer) | abandoned

pub type App {
  pub readonly catalog: Catalog,
  pub readonly patterns: Menu,
  pub readonly steps: List<Step> = [],
  pub readonly review: Review? = none,
  pub readonly outcome: Outcome? = none,
}

pub fn App.new(take catalog: Catalog) -> App {
  // A pattern is found by any of its commands, so the filter can name a value in a gap.
  patterns = Menu.new(
    catalog.patterns.map(listed => listed.commands.map(member => display.text(member.text)))
  )
  App { catalog, patterns }
}

pub fn Review.answer(self) -> Answer {
  claim result.is_new == (@finished is :new(_))

  match @finished {
    :new(text) => Answer { text, is_new: true }
    :used(spellings) => Answer { text: spellings[@spelling].text, is_new: false }
  }
}

// The menu that her keys go to, unless she's reviewing.
fn App.active_menu(self) -> edit Menu {
  if @steps.is_empty() { @patterns } else { @steps[@steps.size - 1].menu }
}

pub fn App.pattern(self) -> read Pattern? { @catalog.patterns[try @patterns.current()?.item] }

// The selected value of each step. The last is left out if its menu is empty.
pub fn App.picks(self) -> List<List<u8>> {
  @steps.filter_map(step => step.choices[try step.menu.current()?.item].value)
}

pub fn App.set_filter(edit self, filter: Str) { @active_menu().set_filter(filter) }

pub fn App.select(edit self, row: Size) { @active_menu().select(row) }

// Takes what's selected, and goes on to the next gap, to the review, or to the end.
pub fn App.accept(edit self) {
  // Nothing is accepted but the command that's under review, with its label.
  claim @outcome
    == if old @review is some(review) { :accepted(review.answer()) } else { old @outcome }

  if @review is some(review) {
    @outcome = :accepted(review.answer())
    return
  }

  if @active_menu().current() is none { return }
  chosen = @pattern() else panic("a pattern stays selected while it's open")
  picks = @picks()
  if picks.size == chosen.gaps.size {
    @review = Review { finished: @catalog.finish(chosen, picks) }
  } else {
    choices = ranking.choices(chosen, picks)
    menu = Menu.new(choices.map(choice => [display.text(choice.value)]))
    @steps.push(Step { choices, menu })
  }
}

pub fn App.go_back(edit self) {
  if @review is not none { @review = none } else if @steps.pop() is none { @outcome = :abandoned }
}

pub fn App.next_spelling(edit self) {
  if edit @review is some(review) and review.finished is :used(spellings) {
    review.spelling = (review.spelling + 1) % spellings.size
  }
}
