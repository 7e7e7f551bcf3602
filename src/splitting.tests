import shlex

fn texts(line: Str) -> List<Text> { split(line).words.map(word => word.text.utf8_lossy()) }

fn kinds(line: Str) -> List<Kind> { split(line).words.map(word => word.kind) }

test "blanks separate words, and are kept" {
  expect split(" ls \t-l  ") == Line {
    words: [
      Word { space: " ".bytes, text: "ls".bytes, kind: :plain, place: :start },
      Word { space: " \t".bytes, text: "-l".bytes, kind: :plain, place: :argument },
    ],
    trailing_space: "  ".bytes,
  }

  expect texts("ls \\\n  -l") == ["ls", "-l"]
  expect texts("ls 2\\\n>a") == ["ls", "2\\\n", ">", "a"]
}

test "quotes and backslashes hold a word together" {
  expect texts(`cp 'a b' "c d" e\ f ''`) == ["cp", `'a b'`, `"c d"`, `e\ f`, "''"]
  expect texts(`x "it's" 'say "hi' a"b c"'d e'f`) == ["x", `"it's"`, `'say "hi'`, `a"b c"'d e'f`]
  expect texts(`x "a\" b" 'a\' $'a\' b' "$'" y`)
    == ["x", `"a\" b"`, `'a\'`, `$'a\' b'`, `"$'"`, "y"]
  expect texts("ssh web 'ls | wc; id\n'") == ["ssh", "web", "'ls | wc; id\n'"]
}

test "a substitution is part of its word" {
  word = each(
    `$(date +"%F )")`,
    `"$(echo "a b")"`,
    `$((1 + (2 * 3)))`,
    `${name:-a b}.txt`,
    `$[a[0] + 1]`,
    `<(sort a | uniq)`,
    `2>(tee log)`,
    "`ls -l`",
    `'$('`,
  )
  expect texts("x {word} y") == ["x", word, "y"]
}

test "a subscript only holds a word together where a variable can be set" {
  expect texts("a[b c]=1 d[;]=2 e f[g h]=3") == ["a[b c]=1", "d[;]=2", "e", "f[g", "h]=3"]
  expect texts(">a[b c[d e]=1") == [">", "a[b", "c[d e]=1"]
  expect texts("A=1 >f a[;]=1") == ["A=1", ">", "f", "a[", ";", "]=1"]
  expect texts("a=(b[ c)d e") == ["a=", "(", "b[", "c", ")d", "e"]
}

test "a variable can be set after time and its options, but not after an option alone" {
  expect texts("{each("time", "time -p", "time --", "time -p --")} a[b c]=1").last() == "a[b c]=1"
  expect texts("{each("-p", "--")} a[b c]=1").last() == "c]=1"
}

test "a word that could be in a gap has no say in where a later subscript can hold spaces" {
  expect texts("for x do a[b c]=1").last() == "c]=1"
  expect texts("ls @(a[b c])") == ["ls", "@", "(", "a[b c]", ")"]
}

test "substitutions that nest more than 100 deep are read by their quotes and brackets alone" {
  (depth, kind) = each((100, Kind.unclosed), (101, Kind.plain))
  expect kinds("{"$(".repeat(depth)}#{")".repeat(depth)}") == [kind]
}

test "operators are words, with or without spaces around them" {
  expect texts("a|b&&c;d >>e 2>&1 &")
    == ["a", "|", "b", "&&", "c", ";", "d", ">>", "e", "2>&", "1", "&"]
  expect kinds("a|b >c") == [:plain, :separator, :plain, :redirection, :plain]
  expect texts("a 2 >b c2>d 3&>e") == ["a", "2", ">", "b", "c2", ">", "d", "3", "&>", "e"]
  expect texts("a \{b}>c \{}>d \{e,f}>g \{h}")
    == ["a", "\{b}>", "c", "\{}", ">", "d", "\{e,f}", ">", "g", "\{h}"]
}

test "a comment runs to the end of its line" {
  expect texts("ls a#b # it's here\npwd") == ["ls", "a#b", "# it's here", "\n", "pwd"]
}

test "a here-document is one word, whatever is in it" {
  expect texts("cat <<A x <<-B # c\nit's\nA\n\t(\n\tB\nls")
    == ["cat", "<<", "A", "x", "<<-", "B", "# c", "\nit's\nA", "\n\t(\n\tB", "\n", "ls"]
  expect kinds("cat <<A\na\\\nA\nA") == [:plain, :redirection, :plain, :document]
  expect kinds("cat <<'A'\na\\\nA\nA").last_items(3) == [:document, :separator, :plain]
  expect kinds("cat <<A\na b\n A") == [:plain, :redirection, :plain, :unclosed]
  expect texts("cat <<<A\na b") == ["cat", "<<<", "A", "\n", "a", "b"]
}

test "<< is a shift in arithmetic, but not in two subshells" {
  expect texts("((a<<b))\nls\nb") == ["(", "(", "a", "<<", "b", ")", ")", "\n", "ls", "\n", "b"]
  expect texts("((cat <<b) | wc)\nls\nb").last() == "\nls\nb"
}

test "substitutions can nest to any depth" {
  word = each("$(", "\"$(a[", "<(a $((").repeat(1000)
  expect kinds("x {word}") == [:plain, :unclosed]
  expect kinds("x {"$(a[".repeat(1000)}{"]=1)".repeat(1000)} y") == [:plain, :plain, :plain]
}

test "a word that's never closed takes the rest of the line" {
  word = each("'a b", "\"a b", "$(a b", "a\\")
  expect texts("x {word}") == ["x", word] and kinds("x {word}") == [:plain, :unclosed]
}

test "any bytes are split without loss, into words that aren't empty" (choices: List<u8>) {
  special = " \t\n\\'\"`$()\{}<>|&;#2a"
  line = choices.map(byte => if byte < 200 { special.bytes[byte % special.size] } else { byte })
  parts = split(line)
  expect parts.words.flat_map(word => word.space + word.text) + parts.trailing_space == line
  expect parts.words.all(word => not word.text.is_empty())
}

// A drawn word, and the space that follows it.
data SpacedWord { pick: u8, space: [u8?; 3] }

const plain_words: List<Text> = [
  "a",
  "2",
  "then",
  "'b c'",
  `d\ `,
  `e\\`,
  "$(f)",
  "g\\\nh",
  "'\\\n'",
]

const operators: List<Text> = ["|", "&&", ";", ")", "\n"]
const spaces: List<Text> = [" ", "\t", "\\\n"]

test "however a command is spaced or continued, it has the same words" (drawn: List<SpacedWord>) {
  choices = plain_words + operators
  expected = drawn.map(word => choices[word.pick % choices.size])
  var line = "", has_blank = true
  for at, word in drawn {
    // A continued line doesn't part two words by itself, unless just one of them is an operator.
    if not has_blank and operators.has(expected[at - 1]) == operators.has(expected[at]) {
      line.add(" ")
    }

    space = word.space.filter_map(pick => pick).map(pick => spaces[pick % spaces.size]).join("")
    line.add(expected[at] + space)
    has_blank = space.has(' ') or space.has('\t')
  }

  expect texts(line) == expected
}

test "words that another library has quoted are found again" (values: List<Text>) {
  quoted = values.map(value => shlex.quote(value))
  expect texts(quoted.join(" ")) == quoted
}
