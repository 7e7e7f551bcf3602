// What the user has chosen so far. This module knows nothing about the screen.
//
// She opens a pattern, takes a step for each of its gaps, and reviews the result. A menu keeps its
// filter and selection while she's further on, so the selections are her picks, and going back
// finds them as she left them. So does a line that she has written in.
import ./catalog { Catalog, Finished }
import ./command { Command, Usage }
import ./display
import ./menu { Menu, Row }
import ./offers { Offer }
import ./outline
import ./pattern { Pattern }
import ./ranking
import ./refusal { Refusal }
import ./rename { Rename }
import ./step { Step }

// `spelling` says which spacing of a used command is shown.
pub data Review { finished: Finished, spelling: Size = 0 }

pub data Answer { text: List<u8>, is_new: Bool }

pub type Outcome = accepted(Answer) | abandoned

pub type App {
  pub readonly catalog: Catalog,
  pub readonly patterns: Menu,
  pub readonly steps: List<Step> = [],
  // Why Enter didn't take the open line, until she changes it.
  pub readonly refused: Refusal? = none,
  pub readonly review: Review? = none,
  pub readonly outcome: Outcome? = none,
}
  claim every method { @catalog == old @catalog }

  // Each step offers the choices for its gap, given what the picks before it count as, and the rows
  // that their renames carry. So nothing is left of a pick that she has changed.
  claim every gap, step in @steps {
    opened(@catalog, @patterns) is some(chosen)
      and gap < chosen.gaps.size
      and (every earlier in @steps[..gap] { earlier.pick() is not none })
      and @catalog.choices(chosen, counted_as(@steps[..gap])) returns _
      and step.choices == @catalog.choices(chosen, counted_as(@steps[..gap]))
      and offers.of(chosen, gap, step.choices, renames_of(@steps[..gap])) returns _
      and step.offers == offers.of(chosen, gap, step.choices, renames_of(@steps[..gap]))
  }

  // What's under review is what the selected pattern and the selected values give.
  claim if @review is some(review) {
    opened(@catalog, @patterns) is some(chosen)
      and @steps.size == chosen.gaps.size
      and (every step in @steps { step.pick() is not none })
      and @catalog.finish(chosen, picks_of(@steps)) returns _
      and review.finished == @catalog.finish(chosen, picks_of(@steps))
      and if any step in @steps { step.line is not none } {
        chosen.takes(picks_of(@steps)) returns _ and chosen.takes(picks_of(@steps))
      }
  }

  // What's accepted is what's under review.
  claim if @outcome is some(:accepted(answer)) {
    @review is some(review) and review.answer() returns _ and answer == review.answer()
  }

// Whatever she did to get there, the accepted command is the selected pattern with her picks in its
// gaps, and it's marked new exactly when no command has those words.
pub proof fn accepts_only_what_was_picked(app: App, answer: Answer, chosen: Pattern) {
  require app.outcome == :accepted(answer), opened(app.catalog, app.patterns) == chosen

  spec picks = picks_of(app.steps)

  claim if answer.is_new {
    answer.text == chosen.commands[0].spaced(chosen.fill(picks)) + chosen.commands[0].trailing_space
  } else {
    any holder in app.catalog.patterns {
      any member in holder.commands {
        member.text == answer.text and member.has_words(chosen.fill(picks))
      }
    }
  }

  claim answer.is_new == every holder in app.catalog.patterns {
    every member in holder.commands { not member.has_words(chosen.fill(picks)) }
  }
}

// If she wrote anything, a new command splits into the pattern's words and her picks, and each word
// has the role that it has in the pattern.
pub proof fn writing_keeps_the_pattern(app: App, answer: Answer, chosen: Pattern) {
  require app.outcome == :accepted(answer), opened(app.catalog, app.patterns) == chosen
  require any step in app.steps { step.line is not none }

  claim if answer.is_new {
    Command.new(answer.text, Usage {}).has_words(chosen.fill(picks_of(app.steps)))
      and Command.new(answer.text, Usage {}).shape == chosen.commands[0].shape
  }
}

// Until she writes something, a gap's rows are just the choices that follow from her picks.
pub proof fn nothing_is_carried_unless_written(app: App, chosen: Pattern, gap: Size) {
  require opened(app.catalog, app.patterns) == chosen, gap < app.steps.size
  require every earlier in app.steps[..gap] { earlier.line is none }

  spec step = app.steps[gap]

  claim step.choices == app.catalog.choices(chosen, app.steps[..gap].map(earlier => earlier.pick()))
  claim step.offers.size == step.choices.size
    and every row, offer in step.offers { offer == Offer { choice: row } }

  // Nothing is renamed without a line, so no earlier gap has a carried row either.
  prove every at in 0..gap { app.steps[at].rename() is none }
  prove every at in 0..=gap { renames_of(app.steps[..at]).is_empty() }

  // So each earlier pick is a past value, which counts as itself.
  prove every at in 0..gap { app.steps[at].counts_as() == app.steps[at].pick() }
}

// Unless she writes it or its row is marked as carried, a gap is filled with a value that she has
// used there, in a command that fits the pattern.
pub proof fn pick_was_used(app: App, chosen: Pattern, gap: Size, row: Row) {
  require opened(app.catalog, app.patterns) == chosen, gap < app.steps.size
  require app.steps[gap].line is none, app.steps[gap].menu.current() == row
  require app.steps[gap].offers[row.item].carried is none

  claim any holder in app.catalog.patterns {
    any member in holder.commands {
      chosen.fits(member) and member.words[chosen.gaps[gap]].text == picks_of(app.steps)[gap]
    }
  }
}

// If she has ever typed the selected pattern with certain values, each gap offers its one, with
// credit for the picks that agree with them. It makes no difference where that command was folded.
pub proof fn offers_what_was_used(
  app: App,
  chosen: Pattern,
  gap: Size,
  holder: Pattern,
  typed: Command,
  values: [List<u8>],
) {
  require opened(app.catalog, app.patterns) == chosen, gap < app.steps.size
  require app.catalog.patterns.has(holder), holder.commands.has(typed)
  require values.size == chosen.gaps.size, typed.has_words(chosen.fill(values))
  require typed.shape == chosen.commands[0].shape

  spec step = app.steps[gap]

  claim any offer in step.offers { offer.value(step.choices) == values[gap] }
  claim any choice in step.choices {
    choice.value == values[gap]
      and choice.shared_picks >= ranking.picks_in(typed, chosen.gaps, counted_as(app.steps[..gap]))
  }

  prove chosen.fits(typed)
  prove any choice in step.choices { choice.value == values[gap] }
}

spec fn opened(catalog: Catalog, patterns: Menu) -> Pattern? {
  catalog.listed().get(try patterns.current()?.item)
}

spec fn picks_of(steps: [Step]) -> [List<u8>] { steps.map(step => step.pick() else []) }

spec fn counted_as(steps: [Step]) -> [List<u8>?] { steps.map(step => step.counts_as()) }

spec fn renames_of(steps: [Step]) -> [Rename] { steps.filter_map(step => step.rename()) }

pub fn App.new(take catalog: Catalog) -> App {
  // A pattern is found by any of its recent commands, so the filter can name a value in a gap.
  patterns = Menu.new(
    catalog.listed().map(listed => outline.of(listed).line.text),
    catalog.listed().map(listed => {
      List.filled_by(listed.recent.size, at => display.text(listed.recent_command(at).text))
    }),
  )
  App { catalog, patterns }
}

pub fn Review.answer(self) -> Answer {
  claim result.is_new == (@finished is :new(_))
  claim match @finished {
    :new(text) => result.text == text
    :used(spellings) => any spelling in spellings { spelling.text == result.text }
  }

  match @finished {
    :new(text) => Answer { text, is_new: true }
    :used(spellings) => Answer { text: spellings[@spelling].text, is_new: false }
  }
}

pub fn App.pattern(self) -> read Pattern? { @catalog.listed()[try @patterns.current()?.item] }

// The value of each step. The last is left out if it has none.
pub fn App.picks(self) -> List<List<u8>> {
  claim if every step in @steps { step.pick() is not none } { result == picks_of(@steps) }

  @steps.filter_map(step => step.pick())
}

// Returns what's in the line, if she's writing in one.
pub fn App.line(self) -> read List<u8>? {
  if @review is not none { return none }
  try (try @steps.last()).line
}

// Only the latest menu can change, and none can while she's writing or reviewing.
pub fn App.set_filter(edit self, typed: Str) {
  if @review is not none or @line() is not none { return }

  // It's spelled as the rows are, so that a hidden character can be both seen and found.
  filter = typed.replace("\t", " ")
  if edit @steps.last() is some(step) {
    step.set_filter(filter)
  } else {
    @patterns.set_filter(display.text(filter))
  }
}

pub fn App.select(edit self, row: Size) {
  if @review is not none or @line() is not none { return }
  if edit @steps.last() is some(step) { step.menu.select(row) } else { @patterns.select(row) }
}

pub fn App.open_line(edit self) {
  if @review is not none or @line() is not none { return }
  if edit @steps.last() is some(step) { step.open_line() }
}

pub fn App.write(edit self, take line: List<u8>) {
  if @line() is none { return }
  if edit @steps.last() is some(step) { step.line = line }
  @refused = none
}

fn App.line_refusal(self) -> Refusal? {
  step = try @steps.last()
  if step.line is none { return none }
  refusal.of(try @pattern(), @steps.size - 1, step.pick() else [])
}

// Takes what's selected or written, and goes on to the next gap, to the review, or to the end.
pub fn App.accept(edit self) {
  // Nothing is accepted but the command that's under review, with its label.
  claim @outcome
    == if old @review is some(review) { :accepted(review.answer()) } else { old @outcome }

  // Enter changes no selection, and always goes on if there is one, unless a line is refused.
  claim @patterns == old @patterns and (old @steps).is_prefix_of(@steps)
  claim if opened(@catalog, @patterns) is not none
      and (old self).line_refusal() is none
      and every step in old @steps { step.pick() is not none } {
    @review is not none or @steps.size == (old @steps).size + 1
  }

  // A refused line stays open, with the reason.
  claim if old @review is none and (old self).line_refusal() is some(reason) {
    @refused == reason and @steps == old @steps and @review is none
  }

  if @review is some(review) {
    @outcome = :accepted(review.answer())
    return
  }

  @refused = @line_refusal()
  if @refused is not none { return }
  chosen = @pattern() else return
  if @steps.last() is some(step) and step.pick() is none { return }
  picks = @picks()
  if picks.size == chosen.gaps.size {
    if @steps.any(step => step.line is not none) and not chosen.takes(picks) {
      panic("values that each fit their gap also fit together")
    }

    @review = Review { finished: @catalog.finish(chosen, picks) }
  } else {
    choices = @catalog.choices(chosen, @steps.map(step => step.counts_as()))
    rows = offers.of(chosen, picks.size, choices, @steps.filter_map(step => step.rename()))
    @steps.push(Step.new(choices, rows))
  }
}

pub fn App.go_back(edit self) {
  if @outcome is not none { return }
  @refused = none
  if @review is not none {
    @review = none
  } else if edit @steps.last() is some(step) and step.line is not none {
    step.line = none
  } else if @steps.pop() is none {
    @outcome = :abandoned
  }
}

pub fn App.next_spelling(edit self) {
  if @outcome is not none { return }
  if edit @review is some(review) and review.finished is :used(spellings) {
    review.spelling = (review.spelling + 1) % spellings.size
  }
}
