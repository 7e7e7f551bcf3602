import ./catalog { Catalog }
import ./samples { Sample }

// Shows each choice with the picks that it shares, and its recent uses.
fn ranked(history: [Str], picks: [Str], last: Size? = none) -> List<Text> {
  catalog = Catalog.new(samples.entries(history), last)
  catalog.choices(catalog.patterns[0], picks.map(pick => some(copy pick.bytes)))
    .map(choice => "{choice.value.utf8_lossy()} {choice.shared_picks} {choice.usage.recent}")
}

test "the first gap's values are in order of use, and the most recent wins a tie" {
  expect ranked(["ssh a", "ssh b", "ssh a ", "ssh c"], []) == ["a 0 2", "c 0 1", "b 0 1"]
}

test "a value that accompanied the pick beats a more popular one" {
  history = ["scp a web", "scp b db", "scp b db", "scp b db", "scp b web", "scp c mail"]
  expect ranked(history, ["a"]) == ["web 1 1", "db 0 3", "mail 0 1"]
  expect ranked(history, ["b"]) == ["db 1 3", "web 1 1", "mail 0 1"]
  expect ranked(history, ["c"]) == ["mail 1 1", "db 0 3", "web 0 2"]
}

test "a value that accompanied all the picks at once beats one that met them separately" {
  history = ["x a b both", "x a d each", "x c b each", "x c d none", "x c d none", "x c d none"]
  expect ranked(history, ["a", "b"]) == ["both 2 1", "each 1 2", "none 0 3"]
}

test "a pick only counts in its own gap" {
  expect ranked(["x a b p", "x b a q", "x b a q"], ["a", "b"]) == ["p 2 1", "q 0 2"]
}

test "only recent uses count, and values that have none go by which was used last" {
  history = ["ssh a", "ssh a", "ssh a", "ssh b", "ssh c", "ssh c", "ssh d"]
  expect ranked(history, [], last: 3) == ["c 0 2", "d 0 1", "b 0 0", "a 0 0"]
}

test "a value that accompanied the pick long ago still beats a recent one that didn't" {
  history = ["scp a web", "scp b db", "scp b db"]
  expect ranked(history, ["a"], last: 2) == ["web 1 0", "db 0 2"]
}

test "no value is offered twice, and the top choices lead to a used command" (lines: List<Sample>) {
  catalog = Catalog.new(samples.generated(lines))
  for chosen in catalog.patterns {
    var picks = List<List<u8>>()
    while picks.size < chosen.gaps.size {
      values = catalog.choices(chosen, picks.map(pick => some(pick))).map(choice => choice.value)
      expect Set.of(values).size == values.size
      picks.push(values[0])
    }

    expect catalog.finish(chosen, picks) is :used(_)
  }
}

// Each has names that are in others, whole or in part, or that are too short to count.
const named_values: List<Text> = [
  "web1", "web10", "WEB1", "db", "db/app", "app.tgz", "web1:/app.tgz", "web1-db/web1", "tgz@web10",
]

// A slow model of a gap's order as NOTES.md gives it, for ASCII. A pick that its gap has never had
// gives no names.
fn slowly_ranked(history: [List<Text>], picks: [Text]) -> List<Text> {
  var names = Set<Text>()
  for gap, pick in picks {
    if history.any(line => line[gap] == pick) {
      for name in pick.split_in(ascii_set(":/@")) {
        if name.size >= 3 { names.add(name) }
      }
    }
  }

  shared = history
    .map(line => List.filled_by(picks.size, gap => line[gap] == picks[gap]))
    .map(matches => matches.count(is_same => is_same))
  Set.of(history.map(line => line[picks.size])).keys().sorted_by(value => {
    lines = List.filled_by(history.size, at => at).filter(at => history[at][picks.size] == value)
    most = lines.map(at => shared[at]).max() else panic("it was used")
    best = lines.filter(at => shared[at] == most)
    group = if most == picks.size { 0 } else if most > 0 { 1 } else { 2 }
    repeated = if group == 1 { names.count(name => slowly_has(value, name)) } else { 0 }
    (group, -repeated, -most, -best.size, -best[best.size - 1])
  })
}

fn slowly_has(value: Str, name: Str) -> Bool {
  any start in 0..value.size {
    value.bytes[start..].starts_with(name) and [start - 1, start + name.size].all(at => {
      value.get(at) is not some('a'..='z' | 'A'..='Z' | '0'..='9')
    })
  }
}

test "a gap's values are in the order of a slow model, whatever was picked" (
  lines: List<[u8; 4]>,
  drawn_picks: [u8; 3],
) {
  history =
    lines.first_items(12).map(line => line[..].map(pick => named_values[pick % named_values.size]))
  commands = command.all_distinct(history.map(line => concat(["x ", line.join(" ")])))
  var fitting = List<read Command>()
  for member in commands { fitting.push(member) }
  for count in 0..=3 {
    picks = drawn_picks[..count].map(pick => named_values[pick % named_values.size])

    // A pick that its gap has never had went with nothing.
    counted_as = List.filled_by(count, gap => {
      if history.any(line => line[gap] == picks[gap]) { some(copy picks[gap].bytes) } else { none }
    })

    offered = choices(fitting, [1, 2, 3, 4], counted_as)
    expect offered.map(choice => choice.value.utf8_lossy()) == slowly_ranked(history, picks)
  }
}
