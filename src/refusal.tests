import ./catalog { Catalog }
import ./samples { Sample }

fn only_pattern(history: [Str]) -> Pattern {
  [only] = Catalog.new(samples.entries(history)).patterns else panic("there's one pattern")
  only
}

test "each kind of refusal has its own reason" {
  chosen =
    only_pattern(["LANG=C sort -r a>out -u -s -z # one", "LANG=de sort -n b>log -u -s -z # two"])
  cases: List<(Size, Str, Refusal?)> = [
    (0, "TZ=UTC", none),
    (0, "rm", :not_a_variable),
    (0, "a.b=1", :not_a_variable),
    (0, "a[i + 1]+=$[1 + 2]", none),
    (0, "a[0][1]=1", :not_a_variable),
    (0, "a[0=1", :unclosed),
    (1, "--key=2", none),
    (1, "r", :not_an_option),
    (2, "", :empty),
    (2, "my notes", :several_words),
    (2, "'my notes'", none),
    (2, "a;reboot", :operator),
    (2, "a\nreboot", :operator),
    (2, "a>b", :operator),
    (2, "a[;reboot;]=1", :operator),
    (2, "'a", :unclosed),
    (2, `a\`, :unclosed),
    (2, "$(a", :unclosed),
    (2, "$(cat <<END)", :unclosed),
    (2, "#a", :comment),
    (2, "a #b", :comment),
    (2, "a#b", none),
    (2, "-n", :option),
    (2, "2", :merges),
    (2, "c2", none),
    (3, "-n", none),
    (3, ">(a)", :merges),
    (4, "# it's three; or four", none),
    (4, "three", :not_a_comment),
    (4, "# a\nreboot", :operator),
  ]

  for (gap, value, expected) in cases { expect of(chosen, gap, value) == expected }
}

fn check_against_the_whole_command(chosen: Pattern, value: [u8]) {
  for gap in 0..chosen.gaps.size {
    var values = chosen.values_of(chosen.model())
    values[gap] = value
    expect (of(chosen, gap, value) is none) == chosen.takes(values)
  }
}

const pieces: List<Text> = [
  "a",
  "2",
  " ",
  "'",
  "\"",
  "\\",
  "\n",
  "$",
  "#",
  "(",
  ")",
  "<",
  ">",
  "&",
  "-",
  "A=",
  "a[",
  "]=",
  "\{a}",
  "<(a)",
]

test "a short value is refused just if the whole command would no longer fit" {
  set_time_limit(120s)
  line = each(
    "x @ | y @",
    "A=@ B=@>f x",
    "sudo A=@ x -@",
    "x @>@<@",
    "x @&>@&y",
    "<@ x @\\\n>f",
    "x @\\\n|y \\\n @ ",
    "(x @) && y @()",
    "x @;y #@\nz # @",
    "git -@ @ <<<@",
    "a=(b @)c A=@ x",
    "x @ <<a >@\n'\na",
  )
  chosen = only_pattern([line.replace("@", "p"), line.replace("@", "q")])
  expect chosen.gaps.size == line.count("@")

  var values: List<Text> = [""]
  for _ in 0..3 {
    values = values.flat_map(value => pieces.map(piece => value + piece))
    for value in values { check_against_the_whole_command(chosen, value) }
  }
}

test "a drawn value is refused just if its drawn pattern would no longer fit, and a past one never is" (
  lines: List<Sample>,
  picks: List<u8>,
) {
  value = picks.first_items(6).map(pick => pieces[pick % pieces.size]).join("")
  for chosen in Catalog.new(samples.generated(lines.first_items(20))).patterns {
    check_against_the_whole_command(chosen, value)
    for member in chosen.commands {
      for gap, past in chosen.values_of(member) { expect of(chosen, gap, past) is none }
    }
  }
}

// Words that bash reads as closed, though a scan for quotes and brackets alone wouldn't.
const closed_words: List<Text> = [
  `$$'a\'`,
  `$$$'a\' b'`,
  `"$${"`,
  "$(echo a#b $# $(a)#b ''#b)",
  "$((16#f << 1))",
  "$( ((a << 1)) )",
  "$[a[0] + 1]",
  "$\\\n\{a:-b c}",
]

// The inner word takes the place of the _. Each ends with what closes it.
const word_frames: List<Text> = [
  "$(echo _)",
  `"$(echo _)"`,
  "$\{a:-_}",
  "$(echo _ # it's )\n)",
  "$(#)\necho _;#)\n)",
  "$(cat _ <<E\nit's )\nE\n)",
  "$(case _ in a) :;; (b) :;; esac)",
  "$(cat <(echo _ #)\n))",
]

test "a value is taken once all its quotes and brackets are closed, and no sooner" (
  inner: u8,
  frames: [u8?; 3],
) {
  var value = closed_words[inner % closed_words.size]
  for pick in frames[..].filter_map(frame => frame) {
    value = word_frames[pick % word_frames.size].replace("_", value)
  }

  chosen = only_pattern(["cat a | wc", "cat b | wc"])
  expect of(chosen, 0, value) is none

  // Each has opened its outermost quote or bracket within four bytes.
  for end in 4..value.size { expect of(chosen, 0, value.bytes[..end]) == :unclosed }
}
