fn places(texts: [Text]) -> List<List<Size>> {
  partings = Partings.new(texts)
  List.filled_by(texts.size, row => partings.of(row))
}

test places {
  []                        => []
  ["alone"]                 => [[]]
  ["same", "same"]          => [[], []]
  ["web1", "web2", "db"]    => [[3, 0], [3, 0], [0]]
  ["web", "web1", "web1.x"] => [[3], [4, 3], [4, 3]]
}

// With only three letters, drawn rows often share a start.
type Letter = a | b | c

test "the places where rows part are those that comparing every two rows finds" (
  rows: List<List<Letter>>,
) {
  texts = rows.map(letters => letters.map(letter => letter.name).join(""))
  for row, found in places(texts) {
    others = texts.filter(other => other != texts[row])
    expected = Set.of(others.map(other => texts[row].common_prefix(other).size))
    expect found == expected.keys().sorted().reversed()
  }
}
