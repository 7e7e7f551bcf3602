import ./catalog { Catalog }
import ./samples { Sample }

// Shows each choice with the picks that it shares, and its recent uses.
fn ranked(history: [Str], picks: [Str], last: Size? = none) -> List<Text> {
  catalog = Catalog.new(samples.entries(history), last)
  catalog.choices(catalog.patterns[0], samples.entries(picks))
    .map(choice => "{choice.value.utf8_lossy()} {choice.shared_picks} {choice.usage.recent}")
}

test "the first gap's values are in order of use, and the most recent wins a tie" {
  expect ranked(["ssh a", "ssh b", "ssh a ", "ssh c"], []) == ["a 0 2", "c 0 1", "b 0 1"]
}

test "a value that accompanied the pick beats a more popular one" {
  history = ["scp a web", "scp b db", "scp b db", "scp b db", "scp b web", "scp c mail"]
  expect ranked(history, ["a"]) == ["web 1 1", "db 0 3", "mail 0 1"]
  expect ranked(history, ["b"]) == ["db 1 3", "web 1 1", "mail 0 1"]
  expect ranked(history, ["c"]) == ["mail 1 1", "db 0 3", "web 0 2"]
}

test "a value that accompanied all the picks at once beats one that met them separately" {
  history = ["x a b both", "x a d each", "x c b each", "x c d none", "x c d none", "x c d none"]
  expect ranked(history, ["a", "b"]) == ["both 2 1", "each 1 2", "none 0 3"]
}

test "a pick only counts in its own gap" {
  expect ranked(["x a b p", "x b a q", "x b a q"], ["a", "b"]) == ["p 2 1", "q 0 2"]
}

test "only recent uses count, and values that have none go by which was used last" {
  history = ["ssh a", "ssh a", "ssh a", "ssh b", "ssh c", "ssh c", "ssh d"]
  expect ranked(history, [], last: 3) == ["c 0 2", "d 0 1", "b 0 0", "a 0 0"]
}

test "a value that accompanied the pick long ago still beats a recent one that didn't" {
  history = ["scp a web", "scp b db", "scp b db"]
  expect ranked(history, ["a"], last: 2) == ["web 1 0", "db 0 2"]
}

test "no value is offered twice, and the top choices lead to a used command" (lines: List<Sample>) {
  catalog = Catalog.new(samples.generated(lines))
  for chosen in catalog.patterns {
    var picks = List<List<u8>>()
    while picks.size < chosen.gaps.size {
      values = catalog.choices(chosen, picks).map(choice => choice.value)
      expect Set.of(values).size == values.size
      picks.push(values[0])
    }

    expect catalog.finish(chosen, picks) is :used(_)
  }
}
