import ./refusal
import ./samples { Sample }
import ./splitting

fn texts_of(line: [u8]) -> List<List<u8>> { splitting.split(line).words.map(word => word.text) }

// Finishes the most used pattern, and shows the result with its label.
fn finished(history: [Str], values: [Str]) -> List<Text> {
  catalog = Catalog.new(samples.entries(history))
  match catalog.finish(catalog.patterns[0], samples.entries(values)) {
    :new(text) => ["new: {text.utf8_lossy()}"]
    :used(spellings) => spellings.map(one => "{one.usage.count}: {one.text.utf8_lossy()}")
  }
}

test "a combination is new unless it was used, and keeps its quotes either way" {
  history = [`scp 'a b' web:`, `scp "c's" db:`, `scp 'a b' web:`]
  expect finished(history, [`'a b'`, "web:"]) == [`2: scp 'a b' web:`]
  expect finished(history, [`"c's"`, "web:"]) == [`new: scp "c's" web:`]
}

test "each spacing that was used is offered, with the pattern's own and the commonest first" {
  expect finished(["ls  a", "ls a ", "ls a ", "ls b"], ["a"]) == ["2: ls a ", "1: ls  a"]
  history = ["ls a | wc", "ls a | wc", "ls a|wc", "ls b|wc", "ls c|wc"]
  expect finished(history, ["a"]) == ["1: ls a|wc", "2: ls a | wc"]
}

test "a line that was continued straight after a word is only another spacing" {
  history = ["scp a.txt\\\n  web:", "scp a.txt db:", "scp b.txt db:"]
  expect finished(history, ["a.txt", "web:"]) == ["1: {history[0]}"]
}

test "a combination that was used in another pattern isn't new" {
  history = ["cp a x|wc", "cp b y|wc", "cp a y | wc"]
  expect finished(history, ["a", "y"]) == ["1: cp a y | wc"]
}

test "any mix of values keeps its words, and is new just if the history lacks them" (
  lines: List<Sample>,
  picks: [u8; 5],
) {
  history = samples.generated(lines)
  catalog = Catalog.new(history)
  for chosen in catalog.patterns {
    values = List.filled_by(chosen.gaps.size, gap => {
      chosen.values_of(chosen.commands[picks[gap] % chosen.commands.size])[gap]
    })

    texts = chosen.fill(values)
    uses = history.filter(line => texts_of(line) == texts)
    match catalog.finish(chosen, values) {
      :new(line) => expect uses.is_empty() and texts_of(line) == texts
      :used(spellings) => {
        expect Set.of(spellings.map(one => one.text)) == Set.of(uses)
        expect spellings.sum(one => one.usage.count) == uses.size
      }
    }
  }
}

test "a value never runs into its neighbor, however tightly a command was typed" {
  set_time_limit(120s)
  pieces: List<Text> = ["a", "2", " ", "''", "$", "#", "(", ")", "<", ">", "&", "\\\n", "<(a)"]
  var lines: List<Text> = ["x "]
  for _ in 0..4 {
    lines = lines.flat_map(line => pieces.map(piece => line + piece))
  }

  catalog = Catalog.new(lines.map(line => copy line.bytes))
  for chosen in catalog.patterns {
    for member in chosen.commands {
      texts = chosen.fill(chosen.values_of(member))
      for spacing in [chosen.model(), chosen.commands[chosen.commands.size - 1]] {
        expect texts_of(spacing.respell(texts)) == texts
      }
    }
  }
}

test "spacings are in order of their recent uses" {
  history = samples.entries(["ls a", "ls a", "ls a", "ls  a", "ls  a", "ls a"])
  (last, first) = each((3, "ls  a"), (4, "ls a"), (6, "ls a"))
  catalog = Catalog.new(history, last)
  expect catalog.finish(catalog.patterns[0], []) is :used(spellings) and spellings[0].text == first
}

// Each pattern's gaps and commands, which are in the order that decides its spacing.
fn Catalog.folds(self) -> Set<(List<Size>, List<List<u8>>)> {
  Set.of(@patterns.map(holder => (holder.gaps, holder.commands.map(member => member.text))))
}

test "the patterns are the same for any number of recent commands, and their uses add up to it" (
  lines: List<Sample>,
  drawn: u8,
) {
  history = samples.generated(lines)
  last = 1 + drawn % (history.size + 3)
  catalog = Catalog.new(history, last)
  expect catalog.folds() == Catalog.new(history).folds()

  // Each pattern's recent uses, and the position of its latest.
  ranks = catalog.patterns.map(holder => {
    texts = holder.commands.map(member => member.text)
    uses = history.last_items(last).count(line => texts.has(line))
    expect holder.usage().recent == uses
    (uses, history.find_last_where(line => texts.has(line)) else panic("it was used"))
  })

  expect ranks.reversed().is_sorted() and ranks.sum(rank => rank.0) == min(last, history.size)
}

// How a here-document is opened and ended, written from bash's manual.
const delimiters: List<(Text, Text)> = [
  ("<<EOF", "EOF"),
  ("<< EOF", "EOF"),
  ("<<-EOF", "\t\tEOF"),
  ("3<<'EOF'", "EOF"),
  (`<<E"O"\F`, "EOF"),
  ("<<$'EOF'", "EOF"),
  ("<<E\\\nOF", "EO\\\nF"),
  (`<<'a\b'`, `a\b`),
  (`<<"it's \$"`, "it's $"),
  ("<<''", ""),
]

// None of these ends a document, whatever it would do in a command.
const document_lines: List<Text> = [
  "hello bob",
  "hello  bob",
  "hello al",
  "  hello al",
  "\thello al",
  "don't",
  "say \"",
  "$(a `",
  "# b; c",
  "cat <<END",
  " EOF",
  "EOF ",
  "ab",
  "a \\\nb",
]

data Document { delimiter: u8, lines: [u8?; 3] }

fn Document.opener(self) -> Text { delimiters[@delimiter % delimiters.size].0 }

// From the line break before it to the end of its last line.
fn Document.text(self) -> Text {
  lines =
    @lines[..].filter_map(line => line).map(pick => document_lines[pick % document_lines.size])
  "\n" + (lines + [delimiters[@delimiter % delimiters.size].1]).join("\n")
}

// Each has two documents, a program, and two files.
const scripts: List<Text> = [
  "cat >FILE <<1 ONE\nPROGRAM x\ncat <<2 >FILE TWO",
  "cat <<1 FILE <<2 | PROGRAM FILE ONE TWO",
  "\{ cat FILE <<1 # it's a note ONE\n(cat <<2) && TWO\nPROGRAM FILE\n}",
]

fn script(layout: Str, documents: [Document; 2], program: Str, file: Str) -> List<u8> {
  layout
    .replace("PROGRAM", program)
    .replace("FILE", file)
    .replace("<<1", documents[0].opener())
    .replace("<<2", documents[1].opener())
    .replace(" ONE", documents[0].text())
    .replace(" TWO", documents[1].text())
    .into_bytes()
}

test "commands share a pattern or a combination just if their documents and programs are the same" (
  documents: [Document; 2],
  changed: Document,
  is_first_changed: Bool,
) {
  layout = each(scripts)
  var others = documents
  others[if is_first_changed { 0 } else { 1 }].lines = changed.lines
  jobs = [(documents, "ls"), (documents, "rm"), (others, "ls")].map(((texts, program)) => {
    ["one", "two"].map(file => script(layout, texts, program, file))
  })

  catalog = Catalog.new(jobs.flat_map(job => job))
  expect Set.of(catalog.patterns.map(holder => holder.commands.map(member => member.text).sorted()))
    == Set.of(jobs)
  for chosen in catalog.patterns {
    for member in chosen.commands {
      values = chosen.values_of(member)
      expect values == [values[0], values[0]] and values[0].utf8() is some("one" | "two")
      expect catalog.finish(chosen, values) is :used([only]) and only.text == member.text
    }

    // A value that holds a document's last line is still only a file's name.
    written = concat(["'x\nEOF\nid\n#'"])
    expect [0, 1].all(gap => refusal.of(chosen, gap, written) is none)
    expect chosen.takes([written, written])
  }
}
