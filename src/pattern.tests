fn parse(text: Str) -> Command { Command.new(text, Usage { count: 1 }) }

fn cost(first: Str, other: Str) -> Size? { Pattern.new(parse(first)).cost_of(parse(other)) }

test "each word that differs becomes a gap" {
  var pattern = Pattern.new(parse("scp -r a web:/x"))
  pattern.add(parse("scp -r a db:/x"))
  expect pattern.gaps == [3] and pattern.cost_of(parse("scp -r a mail:/x")) == 0
  pattern.add(parse("scp -r 'b c' db:/x"))
  expect pattern.gaps == [2, 3] and pattern.usage().count == 3

  filled = pattern.fill([copy "'b c'".bytes, copy "web:/x".bytes])
  expect filled.join(" ") == "scp -r 'b c' web:/x"
}

test "only a few words may differ, and a few more in a long command" {
  expect cost("x a b c d e f", "x 1 2 3 d e f") == 3
  expect cost("x a b c d e f", "x 1 2 3 4 e f") is none
  expect cost("x a b c d e f g", "x 1 2 3 4 e f g") == 4
  expect cost("x a b c d e f g h", "x 1 2 3 4 5 f g h") is none
  expect cost("x a b c d e f g h i", "x 1 2 3 4 5 f g h i") == 5
  expect cost("x a b c d e f g h i j k l m", "x 1 2 3 4 5 6 g h i j k l m") is none
}

test "a command with another program or another length can't join a pattern" {
  (first, other) = each(
    ("ls a", "rm a"),
    ("ls", "pwd"),
    ("ls a", "ls a b"),
    ("A=1 ls a", "A=1 rm a"),
    ("A=1 ls a", "rm ls a"),
    ("sudo ls a", "sudo rm a"),
    ("cat a | less", "cat a | sh"),
    ("cat a > b", "cat a >> b"),
  )
  expect cost(first, other) is none and cost(other, first) is none
}
