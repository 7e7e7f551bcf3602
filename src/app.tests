import ./samples { Sample }

// Makes the moves by which the user would rebuild one of a pattern's commands.
fn rebuild(take app: App, pattern_row: Size, member: Size) -> Outcome? {
  app.select(pattern_row)
  chosen = app.catalog.patterns[pattern_row]
  wanted = chosen.commands[member]
  app.accept()
  for gap, value in chosen.values_of(wanted) {
    app.select(try app.steps[gap].choices.find_where(choice => choice.value == value))
    app.accept()
  }

  :used(spellings) = (try app.review).finished else return none
  for _ in 0..(try spellings.find_where(one => one.text == wanted.text)) { app.next_spelling() }
  app.accept()
  app.outcome
}

test "every command can be reached through the menus, exactly as it was typed" (
  lines: List<Sample>,
) {
  history = samples.generated(lines.first_items(40))
  app = App.new(Catalog.new(history))
  var reached = Set<List<u8>>()
  for row, chosen in app.catalog.patterns {
    for member in 0..chosen.commands.size {
      if rebuild(app, row, member) is some(:accepted(answer)) and not answer.is_new {
        reached.add(answer.text)
      }
    }
  }

  expect reached == Set.of(history)
}

test "the picks can't change under a review, nor the review once it's accepted" {
  var app = App.new(Catalog.new(samples.entries(["ssh a", "ssh  b", "ssh b"])))
  for _ in 0..2 { app.accept() }
  reviewing = app
  app.select(1)
  app.set_filter("a")
  expect app == reviewing

  app.accept()
  accepted = app
  app.next_spelling()
  app.go_back()
  expect app == accepted and app.outcome == :accepted(Answer { text: "ssh b".bytes, is_new: false })
}
