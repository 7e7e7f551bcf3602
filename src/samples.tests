// Histories for the tests of several modules.

pub fn entries(lines: [Str]) -> List<List<u8>> { lines.map(line => copy line.bytes) }

type Pick = Int where 0 <= it < 6

// Generated commands draw on few words, so that they often nearly match.
pub data Sample {
  start: Pick?,
  program: Pick,
  arguments: [Pick; 5],
  length: Pick,
  ending: Pick?,
  is_spaced_out: Bool,
}

const programs: List<Text> = ["cp", "cp", "cp", "mv", "A=1 cp", "sudo mv"]
const arguments: List<Text> = ["a", "b", "'c d'", `"it's"`, `e\ f`, "-v"]
const starts: List<Text> = [">a ", ">b ", "2> a ", "ls a | ", "wc a | ", "ls b && "]
const endings: List<Text> = [" | wc a", " | wc b", "|wc a", " | ls a", "; ls b", " >a # b"]

// Whether the word is one that a drawn command runs. None of them is ever an argument.
pub fn is_program(word: [u8]) -> Bool { word.utf8() is some("cp" | "mv" | "sudo" | "ls" | "wc") }

pub fn Sample.text(self) -> Text {
  var text = ""
  if @start is some(pick) { text.add(starts[pick]) }
  text.add(programs[@program])
  for pick in @arguments[..@length] {
    text.add(if @is_spaced_out { "  " } else { " " })
    text.add(arguments[pick])
  }

  if @ending is some(pick) { text.add(endings[pick]) }
  text
}

// Each sample is there with and without its start and ending, so that near matches stay common.
pub fn generated(samples: [Sample]) -> List<List<u8>> {
  bare = samples.map(sample => Sample { ..sample, start: none, ending: none })
  (bare + samples).map(sample => sample.text().into_bytes())
}

// What can stand before a program, written from the shell's and the wrappers' manuals.
pub const leads: List<Text> = [
  "A=1",
  "A+='x y'",
  ">log",
  "2>&1",
  "< in",
  "\{fd}>log",
  "!",
  "time -p",
  `\time`,
  "sudo",
  "'sudo' '-u' bob",
  "/usr/bin/sudo -E",
  "sudo -Eu bob",
  "sudo -S",
  "sudo --user=bob --",
  "doas -u bob",
  "env -i",
  "env -u A",
  `env "A=b c"`,
  "nohup",
  "command -p",
  "exec -a name",
  "timeout 5s",
  "timeout $T",
  "timeout -s KILL .5",
  "timeout -sKILL 5",
  "timeout --foreground 5",
  "nice -n 5",
  "nice -n -5",
  "ionice -c3",
  "watch -n 2",
  "xargs -0",
  "xargs -I\{}",
  "xargs -E end",
]
