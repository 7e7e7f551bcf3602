// Histories for the tests of several modules.

pub fn entries(lines: [Str]) -> List<List<u8>> { lines.map(line => copy line.bytes) }

type Pick = Int where 0 <= it < 6

// Generated commands draw on few words, so that they often nearly match.
pub data Sample { program: Pick, arguments: [Pick; 5], length: Pick, is_spaced_out: Bool }

const programs: List<Text> = ["cp", "cp", "cp", "mv", "A=1 cp", "sudo mv"]
const arguments: List<Text> = ["a", "b", "'c d'", `"it's"`, `e\ f`, "-v"]

pub fn Sample.text(self) -> Text {
  var text = programs[@program]
  for pick in @arguments[..@length] {
    text.add(if @is_spaced_out { "  " } else { " " })
    text.add(arguments[pick])
  }

  text
}

pub fn generated(samples: [Sample]) -> List<List<u8>> {
  samples.map(sample => sample.text().into_bytes())
}

// What can stand before a program, written from the shell's and the wrappers' manuals.
pub const leads: List<Text> = [
  "A=1",
  "A+='x y'",
  ">log",
  "2>&1",
  "< in",
  "\{fd}>log",
  "!",
  "time -p",
  `\time`,
  "sudo",
  "'sudo' '-u' bob",
  "/usr/bin/sudo -E",
  "sudo -Eu bob",
  "sudo -S",
  "sudo --user=bob --",
  "doas -u bob",
  "env -i",
  "env -u A",
  `env "A=b c"`,
  "nohup",
  "command -p",
  "exec -a name",
  "timeout 5s",
  "timeout $T",
  "timeout -s KILL .5",
  "timeout -sKILL 5",
  "timeout --foreground 5",
  "nice -n 5",
  "nice -n -5",
  "ionice -c3",
  "watch -n 2",
  "xargs -0",
  "xargs -I\{}",
  "xargs -E end",
]
