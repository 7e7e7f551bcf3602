import ./samples { Sample }
import ./splitting

// Makes the moves by which the user would rebuild one of a pattern's commands.
fn rebuild(take app: App, pattern_row: Size, member: Size) -> Outcome? {
  app.select(pattern_row)
  chosen = app.catalog.patterns[pattern_row]
  wanted = chosen.commands[member]
  app.accept()
  for gap, value in chosen.values_of(wanted) {
    app.select(try app.steps[gap].choices.find_where(choice => choice.value == value))
    app.accept()
  }

  :used(spellings) = (try app.review).finished else return none
  for _ in 0..(try spellings.find_where(one => one.text == wanted.text)) { app.next_spelling() }
  app.accept()
  app.outcome
}

test "every command can be reached through the menus, exactly as it was typed" (
  lines: List<Sample>,
) {
  history = samples.generated(lines.first_items(40))
  app = App.new(Catalog.new(history))
  var reached = Set<List<u8>>()
  for row, chosen in app.catalog.patterns {
    for member in 0..chosen.commands.size {
      if rebuild(app, row, member) is some(:accepted(answer)) and not answer.is_new {
        reached.add(answer.text)
      }
    }
  }

  expect reached == Set.of(history)
}

test "the picks can't change under a review, nor the review once it's accepted" {
  var app = App.new(Catalog.new(samples.entries(["ssh a", "ssh  b", "ssh b"])))
  for _ in 0..2 { app.accept() }
  reviewing = app
  app.select(1)
  app.set_filter("a")
  expect app == reviewing

  app.accept()
  accepted = app
  app.next_spelling()
  app.go_back()
  expect app == accepted and app.outcome == :accepted(Answer { text: "ssh b".bytes, is_new: false })
}

// Every kind of gap, some of them between operators, and all with names that can be carried.
const templates: List<Text> = [
  "A=@ cp @>@ -@ @",
  "sudo @=1 ls @/@ @|wc '@ @' # @",
  "cp @ @.@ @<@&&ls @",
  "ls @; @=1 x @\\\n>@",
  "a[i + 1]=@ cat @ <<two >@ # @\none 'six\ntwo\nls @",
  "a=(b @)c d[0]=@ ls @; ((i<@<<1))\nls @",
]

const past_names: List<Text> = ["one", "two", "one_two", "six"]

const new_names: List<Text> = [
  "new", "two", "22", "-n", "a.b", "x", "a b", "'a b'", "a;b", "a\\", "#a", "",
  "a[", "]=1", "'a\ntwo\n'", "$(a #)",
]

data Move { row: u8, name: u8, action: Action }
type Action = pick | rename | replace | from_filter | go_back

fn App.make(edit self, move: Move) {
  step = copy @steps[@steps.size - 1]
  name = new_names[move.name % new_names.size]
  @set_filter("")
  @select(move.row % step.offers.size)
  match move.action {
    :pick => {}
    :rename => {
      @open_line()
      if @line() is some(line) {
        @write(line.replace(past_names[move.row % past_names.size], name))
      }
    }
    :replace => {
      @open_line()
      @write(name.bytes)
    }
    :from_filter => {
      @set_filter(name)
      @open_line()
    }
    :go_back => return @go_back()
  }

  @accept()
}

fn App.check_rows(self, chosen: Pattern, history: [List<u8>]) {
  gap = @steps.size - 1
  step = @steps[gap]
  fitting =
    history.map(line => Command.new(line, command.Usage {})).filter(used => chosen.fits(used))
  past = Set.of(fitting.map(used => chosen.values_of(used)[gap]))
  values = step.offers.map(offer => copy offer.value(step.choices))
  expect Set.of(values).size == values.size and Set.of(values).has_all(past)
  for row, offer in step.offers { expect offer.carried is not none or past.has(values[row]) }
  if @steps[..gap].all(earlier => earlier.line is none) {
    picks = @steps[..gap].map(earlier => earlier.pick())
    expect values == @catalog.choices(chosen, picks).map(choice => choice.value)
  }
}

test "whatever is written or carried, the past values are offered and the command keeps its shape" (
  template: u8,
  lines: [[u8; 7]; 4],
  moves: List<Move>,
) {
  history = lines[..].map(names => {
    var line = ""
    for at, part in templates[template % templates.size].split('@').list() {
      if at > 0 { line.add(past_names[names[at - 1] % past_names.size]) }
      line.add(part)
    }

    line.into_bytes()
  })

  var app = App.new(Catalog.new(history))
  chosen = copy app.catalog.patterns[0]
  if chosen.gaps.is_empty() { return }
  for move in moves.first_items(60) {
    if app.steps.is_empty() { app.accept() }
    app.check_rows(chosen, history)
    app.make(move)
    review = app.review else continue
    text = review.answer().text
    expect splitting.split(text).words.map(word => word.text) == chosen.fill(app.picks())
    expect Command.new(text, command.Usage {}).shape == chosen.model().shape
    expect review.answer().is_new == not history.has(text)
    app.go_back()
  }
}

test "a pattern is listed and found by its recent commands, and by no others" (
  lines: List<Sample>,
  drawn: u8,
) {
  history = samples.generated(lines.first_items(40))
  last = 1 + drawn % (history.size + 3)
  recent = history.last_items(last)
  var app = App.new(Catalog.new(history, last))
  listed = app.patterns.rows.map(row => app.catalog.listed()[row.item])
  expect listed.sum(holder => holder.usage().recent) == recent.size
  expect listed.all(holder => holder.commands.any(member => recent.has(member.text)))

  for line in history {
    app.set_filter(line.utf8_lossy())
    matching = recent.filter(
      text => line.words().all(word => text.lower_ascii().contains(word.lower_ascii()))
    )
    expect app.patterns.rows.size
      == listed.count(holder => holder.commands.any(member => matching.has(member.text)))
    for row in app.patterns.rows {
      expect matching.has(listed[row.item].recent_command(row.matched_text).text)
    }
  }
}
