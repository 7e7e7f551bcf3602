import ./samples { Sample }

// Shows each pattern with _ for a gap, and how often it was used.
fn outlines(history: [List<u8>]) -> List<Text> {
  fold(command.all_distinct(history)).map(folded => {
    filled = folded.fill(List.filled(folded.gaps.size, copy "_".bytes))
    "{folded.usage().count} {filled.join(" ").utf8_lossy()}"
  })
}

// The positions at which the commands don't all have the same word.
fn differences(commands: [Command]) -> List<Size> {
  first = commands[0].words
  List
    .filled_by(first.size, at => Size(at))
    .filter(at => commands.any(other => other.words[at].text != first[at].text))
}

test "commands that differ in a few words are folded, and the most used come first" {
  history = samples.entries([
    "ls",
    "scp a.txt web:/tmp",
    "scp 'b c.txt'  db:/tmp ",
    "git push origin main",
    "git pull origin main",
    "scp a.txt web:/tmp",
    "git push origin fix",
  ])
  expect outlines(history) == ["3 scp _ _", "2 git push origin _", "1 git pull origin main", "1 ls"]
}

fn folded_pair(first: Str, second: Str) -> List<Text> { outlines(samples.entries([first, second])) }

test "a subcommand that comes straight after its program keeps commands apart" {
  names = "git docker podman kubectl helm terraform apt apt-get dnf yum brew npm pip pip3 cargo go"
  program = each(names.words().list())
  start = each("", "sudo -u bob ", "cd x && /usr/bin/")
  expect folded_pair("{start}{program} push a", "{start}{program} pull a").size == 2
}

test "the program after an array's element or an old arithmetic value keeps commands apart" {
  variable = each("a[0]=1", "a[0]+=1", "a[i+1]+=1", "A=$[1 + 2]")
  history = ["ls x", "ls y", "rm x"].map(rest => concat(["{variable} {rest}"]))
  expect outlines(history) == ["2 {variable} ls _", "1 {variable} rm x"]
}

// README.md gives these limits, so change it too if a case here changes.
test "a word that says what's done can be a gap, unless it counts as a program or a subcommand" {
  (first, second, outline) = each(
    ("git -C a push", "git -C a pull", "git -C a _"),
    ("git --no-pager log", "git --no-pager diff", "git --no-pager _"),
    ("kubectl -n prod get pod x", "kubectl -n prod delete pod x", "kubectl -n prod _ pod x"),
    ("docker compose up", "docker compose down", "docker compose _"),
    ("systemctl start a", "systemctl stop a", "systemctl _ a"),
    ("ssh web ls", "ssh web reboot", "ssh web _"),
    ("sh -c ls", "sh -c reboot", "sh -c _"),
    ("echo $(ls)", "echo $(id)", "echo _"),
    ("coproc ls a", "coproc rm a", "coproc _ a"),
    ("function f \{ ls a; }", "function f \{ rm a; }", "function f \{ _ a ; }"),
    ("for x do ls a; done", "for x do rm a; done", "for x do _ a ; done"),
    ("$SUDO ls a", "$SUDO rm a", "$SUDO _ a"),
  )
  expect folded_pair(first, second) == ["2 {outline}"]
}

test "families with the same shape stay apart" {
  var history = List<List<u8>>()
  for host in ["web", "db"] {
    history.push(concat(["ssh {host} tail -n 9 log"]))
    history.push(concat(["ssh {host} du -d 1 /var"]))
  }

  expect outlines(history) == ["2 ssh _ du -d 1 /var", "2 ssh _ tail -n 9 log"]
}

test "two families that share their usual host and file stay whole" {
  var history = List<List<u8>>()
  for login in ["-P 22 -i prod.pem", "-P 2222 -i stage.pem"] {
    for rest in ["a.tgz web1:", "a.tgz web2:", "b.tgz web1:", "c.tgz web3:"] {
      history.push(concat(["scp {login} {rest}"]))
    }
  }

  expect outlines(history).sorted()
    == ["4 scp -P 22 -i prod.pem _ _", "4 scp -P 2222 -i stage.pem _ _"]
}

type Family = Int where 0 <= it < 3
type Value = Int where 0 <= it < 8

data Use { family: Family, host: Value, file: Value }

// Any two families differ in as few words as a family's own commands do.
const layouts: List<Text> = [
  "scp -P FAMILY -i FAMILY.pem FILE HOST",
  "ssh HOST tail FAMILY FILE FAMILY.out",
  "cp FILE HOST -S FAMILY -t FAMILY.d",
]

fn in_layout(layout: Str, family: Int, host: Str, file: Str) -> Text {
  layout.replace("FAMILY", "{family}").replace("HOST", host).replace("FILE", file)
}

fn agreeing_pairs(uses: [Use], part: fn(Use) -> Int) -> Int {
  uses.sum(one => uses.count(other => part(other) == part(one)))
}

test "a command that's typed with many hosts and files is one pattern, however they were paired" (
  uses: List<Use>,
) {
  layout = each(layouts)
  family_count = each(2, 3)

  // Each family has had every host and every file. What's drawn is how else they were paired.
  var all_uses = uses.filter(use => use.family < family_count)
  for family in 0..family_count {
    for value in 0..8 { all_uses.push(Use { family, host: value, file: value }) }
  }

  // Repeats can make a host or a file vary less than the family does. That's the next test's case,
  // so such a history is tried without them.
  steadiest =
    max(agreeing_pairs(all_uses, use => use.host), agreeing_pairs(all_uses, use => use.file))
  if steadiest >= agreeing_pairs(all_uses, use => use.family) { all_uses = Set.of(all_uses).keys() }

  history = all_uses.map(
    use => in_layout(layout, use.family, "host{use.host}", "file{use.file}").into_bytes()
  )
  expected = List.filled_by(family_count, family => {
    "{all_uses.count(use => use.family == family)} {in_layout(layout, family, "_", "_")}"
  })

  expect outlines(history).sorted() == expected.sorted()
}

// README.md gives these limits, so change it too if a case here changes.
test "a host that's in most of the uses gets a pattern of its own, and a near oddity opens a gap" {
  var history = List<List<u8>>()
  for family in 0..2 {
    for value in 0..8 {
      line = in_layout(layouts[0], family, "host{value}", "file{value}").into_bytes()
      history.append(List.filled(if value == 0 { 100 } else { 1 }, line))
    }
  }

  expect outlines(history)[0] == "200 scp -P _ -i _ file0 host0"
  near = ["ssh a sudo cat x", "ssh b sudo cat y"].repeat(100) + ["ssh a sudo rm x"]
  expect outlines(samples.entries(near)) == ["201 ssh _ sudo _ _"]
}

test "an oddity doesn't split a family, wherever it comes" {
  var history =
    samples.entries(["x a b c h1 f1", "x a b c h1 f2", "x a b c h2 f1", "x a b c h2 f2"])
  history.insert(each(0..=4), concat(["x p q r h1 f1"]))
  expect outlines(history) == ["4 x a b c _ _", "1 x p q r h1 f1"]
}

test "two odd commands don't break up a job that was typed 200 times" {
  job = ["web1", "web2"].flat_map(host => {
    ["a.log", "b.log"].flat_map(file => List.filled(50, concat(["ssh {host} sudo cat {file}"])))
  })

  odd = samples.entries(["ssh web1 git pull origin", "ssh web2 systemctl restart nginx"])
  expect outlines(each(job + odd, odd + job))
    == ["200 ssh _ sudo cat _", "1 ssh web2 systemctl restart nginx", "1 ssh web1 git pull origin"]
}

// A command that shares the job's host, and none of its other arguments.
data Oddity { host: u8, words: [u8; 3], place: u8 }

test "a job that was typed 200 times stays whole among 70 other commands to its hosts" (
  extra_hosts: u8,
  extra_files: u8,
  oddities: List<Oddity>,
) {
  (hosts, files) = (2 + extra_hosts % 4, 2 + extra_files % 4)
  var history =
    List.filled_by(200, at => concat(["ssh web{at % hosts} sudo cat {at / hosts % files}.log"]))
  for oddity in oddities.first_items(70) {
    rest = oddity.words[..].map(word => "w{word % 8}").join(" ")
    history.insert(oddity.place % 200, concat(["ssh web{oddity.host % hosts} {rest}"]))
  }

  expect outlines(history)[0] == "200 ssh _ sudo cat _"
}

test "the gaps are just the words that differ, and no two patterns could be one" (
  history: List<Sample>,
) {
  entries = samples.generated(history)
  patterns = fold(command.all_distinct(entries))
  expect patterns.sum(folded => folded.usage().count) == entries.size
  for at, folded in patterns {
    limit = pattern.max_gaps(folded.model().words.size)
    expect folded.gaps == differences(folded.commands) and folded.gaps.size <= limit
    for other in patterns[..at] {
      if other.model().shape == folded.model().shape {
        expect differences(other.commands + folded.commands).size > limit
      }
    }
  }
}

test "no program is ever in a gap" (history: List<Sample>) {
  for folded in fold(command.all_distinct(samples.generated(history))) {
    for member in folded.commands {
      expect not folded.values_of(member).any(value => samples.is_program(value))
    }
  }
}

// One program of a drawn line, with what joins it to the one before it.
data Stage { joiner: u8, leads: [u8?; 3], has_argument: Bool }

const joiners: List<Text> = [
  " | ", "|", " |& ", " && ", " || ", "; ", " & ", "\n", "; then ", "; do ", " && (",
]

// Writes the stages, with `program` in the one at `chosen` and ls in the others.
fn line_of(stages: [Stage], chosen: Int, program: Str, last_word: Str) -> List<u8> {
  var line = ""
  for at, stage in stages {
    if at > 0 { line.add(joiners[stage.joiner % joiners.size]) }
    for lead in stage.leads {
      if lead is some(pick) { line.add("{samples.leads[pick % samples.leads.size]} ") }
    }

    line.add(if at == chosen { program } else { "ls" })
    if stage.has_argument { line.add(" a") }
  }

  concat([line, " a {last_word}"])
}

test "lines that differ in any one program stay apart, and those that differ in a file don't" (
  first: Stage,
  rest: List<Stage>,
) {
  stages = [first] + rest.first_items(4)
  for chosen in 0..stages.size {
    var history = List<List<u8>>()
    for program in ["rm", "cat"] {
      for file in ["x", "y"] { history.push(line_of(stages, chosen, program, file)) }
    }

    folded = fold(command.all_distinct(history))
      .map(one => Set.of(one.commands.map(member => member.text)))
    expect folded == [Set.of(history[2..]), Set.of(history[..2])]
  }
}

// The parts of a variable's setting, written from bash's manual.
const subscripts: List<Text> = [
  "",
  "[0]",
  "[i+1]",
  "[i + 1]",
  "[b[0]]",
  "[(i|1) < 2]",
  "[1<<2]",
  `["]" x]`,
  "[$(a b)]",
  "\\\n",
]

const value_parts: List<Text> = [
  "1",
  "'a b'",
  "$[1 + 2]",
  "$[b[0] << (1)]",
  `"$[1]"`,
  "$((1 + 2))",
  "$\{b:-c d}",
  "[",
  "]=",
]

// What can come before a variable.
const openings: List<Text> = ["", "ls; ", "ls | ", "(", "if ", "! ", "time -p ", ">log ", "ls\n"]

data Setting { subscript: u8, appends: Bool, has_list: Bool, value: [u8?; 2] }

fn Setting.text(self) -> Text {
  value = @value[..].filter_map(part => part).map(pick => value_parts[pick % value_parts.size])
  operator = if @appends { "+=" } else { "=" }
  list = if @has_list { "(b c)" } else { "" }
  "a{subscripts[@subscript % subscripts.size]}{operator}{list}{value.join("")}"
}

test "whichever variables are set before a program, it keeps commands apart and its file doesn't" (
  first: Setting,
  second: Setting?,
) {
  start = "{each(openings)}{first.text()} {second?.text() else ""}"
  history = ["ls x", "ls y", "rm x"].map(rest => concat(["{start} {rest}\nid"]))
  folded = fold(command.all_distinct(history))
  expect folded.map(one => one.commands.size) == [2, 1]
  expect folded[0].values_of(folded[0].model()) == ["y".bytes]
}
