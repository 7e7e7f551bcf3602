// A Session runs the view with no terminal.
import ./app { Answer }
import ./catalog { Catalog }
import ./history as history_file
import ./samples { Sample }

const down = "\x1b[B"
const right = "\x1b[C"
const escape = "\x1b"

const history: List<Str> = [
  "scp app.tgz web1:/srv",
  "scp app.tgz web1:/srv",
  "scp app.tgz web2:/srv",
  "scp 'My Notes.txt' backup:/home",
  "uptime",
  "uptime  ",
  "ls",
]

type Player { app: App, session: ui.Session, field: Field = Field.new("") }

fn Player.new(lines: [Str], size: (Int, Int) = (70, 16)) -> Player {
  Player { app: App.new(Catalog.new(samples.entries(lines))), session: ui.Session.new(size) }
}

fn Player.render(edit self) -> tui.Frame {
  @session.render((edit provider) => with ui.View = edit provider { show(edit @app, edit @field) })
}

// Returns the screen's text with each run of spaces as one, so that a test needn't count columns.
fn Player.press(edit self, keys: Str) -> Text {
  @session.send_keys(keys)
  @render().text().lines().map(line => line.words().list().join(" ")).join("\n")
}

fn Player.has_accepted(self, text: Str, is_new: Bool) -> Bool {
  @session.has_quit() and @app.outcome == :accepted(Answer { text: text.bytes, is_new })
}

test "the patterns are listed with their uses, and an example of the selected one" {
  var player = Player.new(history)
  screen = player.press("")
  expect screen.contains("3 of 3") and screen.contains("4 scp ‹1› ‹2›")
  expect screen.contains("scp app.tgz web1:/srv")
}

test "the command is shown as it's put together, and its companions come first" {
  var player = Player.new(history)
  expect player.press("\r").contains("scp app.tgz ‹2›")
  expect player.press(down).contains("scp 'My Notes.txt' ‹2›")
  screen = player.press("\r")
  expect screen.contains("gap 2 of 2") and screen.contains("scp 'My Notes.txt' backup:/home")
  expect screen.contains("1 all backup:/home") and screen.contains("2 none web1:/srv")
}

test "a value that went with some of the picks says how many" {
  var player = Player.new(["x a b both", "x a b both", "x a d some", "x c d never"])
  screen = player.press("\r\r\r")
  expect screen.contains("2 all both")
    and screen.contains("1 1 of 2 some")
    and screen.contains("1 none never")
}

test "a command that fits two patterns lends its values to both" {
  var player = Player.new([
    "scp -P 80 -i old.pem b.tgz web:",
    "scp -P 2222 -i old.pem c.tgz mail:",
    "scp -P 22 -i new.pem c.tgz db:",
    "scp -P 22 -i old.pem a.tgz mail:",
    "scp -P 22 -i own.pem a.tgz db:",
  ])
  screen = player.press("")
  expect screen.contains("3 scp -P 22 -i ‹1› ‹2› ‹3›")
    and screen.contains("2 scp -P ‹1› -i old.pem ‹2› ‹3›")

  expect player.press("{down}\r").contains("3 of 3")
  expect player.press("\r").contains("1 all a.tgz")
  expect player.press("\r").contains("1 all mail:")
  expect player.press("\r").contains("Used 1 time before")
  _ = player.press("\r")
  expect player.has_accepted("scp -P 22 -i old.pem a.tgz mail:", is_new: false)
}

test "a used command is reviewed, and then accepted" {
  var player = Player.new(history)
  screen = player.press("\r\r\r")
  expect screen.contains("Used 2 times before") and not screen.contains("NEW")
  expect player.app.outcome is none
  _ = player.press("\r")
  expect player.has_accepted("scp app.tgz web1:/srv", is_new: false)
}

test "a new combination is labeled before it's accepted" {
  var player = Player.new(history)
  expect player.press("\r{down}\r{down}\r").contains("NEW") and player.app.outcome is none
  _ = player.press("\r")
  expect player.has_accepted("scp 'My Notes.txt' web1:/srv", is_new: true)
}

test "the filter finds a pattern by a value in a gap, and shows that example" {
  var player = Player.new(history)
  screen = player.press("notes")
  expect screen.contains("1 of 3")
    and screen.contains("scp ‹1› ‹2›")
    and not screen.contains("uptime")
  expect screen.contains("scp 'My Notes.txt' backup:/home")
}

test "each gap has a filter of its own, which is still there after going back" {
  var player = Player.new(history)
  expect player.press("scp\rmy\rweb").contains("2 of 3")
  expect player.press(escape).contains("Filter: my")
  _ = player.press("\rweb2\r\r")
  expect player.has_accepted("scp 'My Notes.txt' web2:/srv", is_new: true)
}

test "Enter does nothing while nothing matches" {
  var player = Player.new(history)
  expect player.press("?\r").contains("Nothing matches") and player.app.steps.is_empty()
  screen = player.press("\x7f\r?\r")
  expect screen.contains("Nothing matches") and screen.contains("scp ‹1› ‹2›")
  expect player.app.steps.size == 1
}

test "a long command doesn't hide the label, even on a small screen" {
  long = "z".repeat(2000)
  var player = Player.new(["cp {long} a 1", "cp {long} b 2"], (20, 5))
  expect player.press("\r\r{down}\r").contains("NEW")
}

test "a long command doesn't hide the lists on half a screen" {
  long = "--option=value ".repeat(30)
  var player = Player.new(["rsync {long} web", "rsync {long} db"], (80, 12))
  expect player.press("").contains("2 rsync")
  screen = player.press("\r")
  expect screen.contains("1 db") and screen.contains("1 web")
}

test "each spacing of a command can be chosen" {
  var player = Player.new(history)
  expect player.press("{down}\r").contains("uptime··")
  expect player.press(right).contains("Spacing 2 of 2")
  _ = player.press("\r")
  expect player.has_accepted("uptime", is_new: false)
}

test "Esc goes back a step at a time, and a changed pick changes the order" {
  var player = Player.new(history)
  _ = player.press("\r{down}\r{down}\r")
  expect player.press(escape).contains("scp 'My Notes.txt' web1:/srv")
  expect player.press(escape).contains("scp 'My Notes.txt' ‹2›")
  expect player.press("\x1b[A\r").contains("2 all web1:/srv")
  for _ in 0..2 { _ = player.press(escape) }
  expect player.app.outcome is none
  _ = player.press(escape)
  expect player.session.has_quit() and player.app.outcome == :abandoned
}

test "whatever keys are pressed, what's accepted was shown, with the right label" (
  choices: List<u8>,
) {
  var player = Player.new(history), screen = player.press("")
  for choice in choices.first_items(40) {
    events = player.session.active_events()
      + [:key(:char('b'), :plain), :key(:char('2'), :plain), :key(:backspace, :plain)]
    player.session.send_event(events[choice % events.size])
    next_screen = player.press("")
    if player.session.has_quit() { break }
    screen = next_screen
  }

  // Drawn keys seldom get to the end, so clear any filter that hides everything, and go on.
  for _ in 0..50 {
    if player.session.has_quit() { break }
    next_screen = player.press(if screen.contains("Nothing matches") { "\x05\x7f" } else { "\r" })
    if not player.session.has_quit() { screen = next_screen }
  }

  if player.app.outcome is some(:accepted(answer)) {
    text = answer.text.utf8_lossy()
    expect screen.contains(text.trim()) and answer.is_new == screen.contains("NEW")
    expect answer.is_new == not history.has(text)
  }
}

test "the values that she finds by name are the ones in the command" {
  (file, file_filter) = each(("app.tgz", "app"), ("'My Notes.txt'", "notes"))
  target = each("web1:/srv", "web2:/srv", "backup:/home")
  text = "scp {file} {target}"
  var player = Player.new(history)
  screen = player.press("scp\r{file_filter}\r{target}\r")
  expect screen.contains(text) and screen.contains("NEW") == not history.has(text)
  _ = player.press("\r")
  expect player.has_accepted(text, is_new: not history.has(text))
}

// The smallest has room for a list's frame, filter and heading, one of its rows, and the keys.
type Columns = Int where 40 <= it <= 120
type Rows = Int where 6 <= it <= 30

test "the selected row is on the screen, whatever its size and the command's length" (
  columns: Columns,
  rows: Rows,
  length: u8,
) {
  long = "word ".repeat(Int(length))
  var player = Player.new(["cp {long}a x", "cp {long}b y", "cp {long}c z"], (columns, rows))
  expect player.press("").contains("3 cp")
  expect player.press("\r{down}{down}").contains("1 a")
  expect player.press("\r{down}{down}").contains("1 none y")
}

test "a screen of any size can be drawn" (columns: u8, rows: u8) {
  var player = Player.new(history, (Int(columns), Int(rows)))
  for keys in ["", "\r", "\r", "\r"] { _ = player.press(keys) }
}

// Returns the list's rows as they're drawn, from the last column's heading to the scroll bar.
fn Player.listed(edit self) -> List<Text> {
  lines = @render().text().lines().map(line => copy line)
  heading = lines.find_where(line => line.starts_with("│   Uses ")) else return []
  indent = if lines[heading].contains("With picks") { 20 } else { 9 }
  var rows = List<Text>()
  for line in lines[heading + 1..] {
    inside = line.strip_suffix("│") else break
    row = inside.trim_suffix("┃")["│".size + indent - 1..].trim_end()
    if not row.is_empty() { rows.push(row) }
  }

  rows
}

fn Player.of(lines: [Text], size: (Int, Int) = (80, 24)) -> Player {
  Player.new(lines.map(line => line[..]), size)
}

fn backup(day: Int) -> Text {
  folder = "s3://company-prod-backups-eu-west-1/databases/postgres/shop/daily/2026/12"
  "aws s3 cp {folder}/shop-2026-12-0{day}.dump.gz /restore/"
}

test "long values show where they differ, on a short screen and after filtering too" {
  backups = List.filled_by(8, at => backup(at + 1))
  var player = Player.of(backups), short = Player.of(backups, (80, 8))
  _ = player.press("\r")
  rows = player.listed()
  expect rows.size == 8 and rows.all(row => row.starts_with("s3://compa"))
  expect rows[0].contains("-12-08.dump") and rows[7].contains("-12-01.dump")

  _ = short.press("\r")
  expect short.listed() == rows[..3]
  _ = short.press(down.repeat(7))
  expect short.listed() == rows[5..]

  _ = player.press("daily 12-03")
  expect player.listed() == [rows[5]]
  expect not player.press("\r").contains("NEW")
  _ = player.press("\r")
  expect player.has_accepted(backup(3), is_new: false)
}

test "a long value shows each place where it differs" {
  pairs = [("live", "mon"), ("live", "tue"), ("test", "mon"), ("test", "tue")]
  var player = Player.of(pairs.map(((stage, day)) => {
    folder = "s3://company-backups-eu-west-1/databases/{stage}/postgres/shop/daily/full/compressed"
    "aws s3 cp {folder}/shop-{day}.dump ."
  }))

  _ = player.press("\r")
  rows = player.listed()
  for at, (stage, day) in pairs.reversed() {
    expect rows[at].contains("/{stage}/") and rows[at].contains("-{day}.")
  }
}

test "long patterns show where they differ, and are whole if there's room" {
  start = "kubectl --kubeconfig /home/admin/.kube/production-eu-west-1.yaml --namespace shop"
  commands: List<Text> = ["{start} get pods | wc -l", "{start} get pods | sort"]
  var player = Player.of(commands)
  rows = player.listed()
  expect rows.size == 2 and rows.all(row => row.starts_with("kubectl --"))
  expect rows[0].contains("| sort") and rows[1].contains("| wc -l")

  player.session.resize((120, 24))
  expect player.listed() == commands.reversed()
}

// Returns what the screen has in the style, which a selected row would add to.
fn Player.text_in(edit self, style: Style) -> List<Text> {
  runs = @render().runs().flat_map(line => line.filter(run => run.style == style))
  runs.map(run => run.text)
}

test "a pattern that's cut keeps the color of its gaps" {
  long = "--option=value ".repeat(8)
  var player =
    Player.of(["cp a {long}x -v", "cp b {long}y -v", "cp c {long}-z", "cp d {long}-z"], (80, 8))
  expect player.listed()[1].contains("…") and player.listed()[1].ends_with("‹2› -v")
  expect player.text_in(open_gap).filter(text => text.contains("‹")) == ["‹1›", "‹2›"]
}

test "the filter finds what's left out of a row" {
  (start, end) = ("s".repeat(100), "e".repeat(100))
  var player = Player.of(["cat a{start}needle{end}", "cat b{start}{end}"])
  _ = player.press("\rneedle")
  [row] = player.listed() else panic("one row is left")
  expect row.starts_with("as") and not row.contains("needle")
  _ = player.press("\r\r")
  expect player.has_accepted("cat a{start}needle{end}", is_new: false)
}

// A drawn row is the start of one long word, with a few of its characters replaced. No two of that
// word's characters are the same, so a part that's shown can only have come from one place.
type Position = Int where 0 <= it < 150
data Variant { missing: Position, changes: [(Position, u8)?; 6] }

// Each is one character to her, whatever its bytes and its width.
const replacements: List<Text> = ["x", "y", "é", "è", "日", "e\u{301}", "❤\u{fe0f}", "\x01"]

fn Variant.characters(self) -> List<Text> {
  var characters = List.filled_by(150, at => "{Char.of(u32(0x100 + at)) else panic("a letter")}")
  for change in @changes {
    if change is some((at, pick)) { characters[at] = replacements[pick % replacements.size] }
  }

  characters[..150 - @missing]
}

fn as_shown(characters: [Text]) -> Text { characters.join("").replace("\x01", `\x01`) }

// The places where the row first differs from another, the latest first.
fn places_in(row: [Text], rows: [List<Text>]) -> List<Int> {
  others = rows.filter(other => other != row)
  others.map(other => Int(row.common_prefix(other).size)).sorted().reversed()
}

// The row's first ten characters and the surroundings of these places, and nothing more.
fn least_cut(row: [Text], places: [Int]) -> Text {
  var cut = ""
  for at in 0..row.size {
    if at < 10 or places.any(place => (at - place).abs() <= 5) {
      cut.add(as_shown(row[at..at + 1]))
    } else if not cut.ends_with("…") {
      cut.add("…")
    }
  }

  cut
}

// Whether `cut` is `whole` with a … for each part that's left out.
fn is_cut_from(cut: Str, whole: Str) -> Bool {
  (first, some(rest)) = cut.cut_text("…") else return cut == whole
  after = whole.strip_prefix(first) else return false
  not rest.starts_with("…") and any at in 1..=after.size {
    after.slice(at, after.size) is some(tail) and is_cut_from(rest, tail)
  }
}

type Listing = patterns | first_gap | second_gap

// Returns how a list shows these words, and how many columns it has for each.
fn list_words(words: [Text], listing: Listing, columns: Int) -> (List<Text>, Int) {
  latest_last = words.reversed()
  (lines, keys, margins) = match listing {
    :patterns => (latest_last, "", 11)
    :first_gap => (latest_last.map(word => "cat {word}"), "\r", 11)
    :second_gap => (latest_last.flat_map(word => ["cp a {word}", "cp b {word}"]), "\r\r", 22)
  }

  var player = Player.of(lines, (columns, 24))
  _ = player.press(keys)
  (player.listed(), columns - margins)
}

fn check_cuts(variants: [Variant], listing: Listing, columns: Int) {
  rows = Set.of(variants.first_items(8).map(variant => variant.characters())).keys()
  if rows.size < 2 { return }
  (listed, room) = list_words(rows.map(row => row.join("")), listing, columns)
  expect listed.size == rows.size
  for at, row in rows {
    (whole, shown, places) = (as_shown(row), listed[at], places_in(row, rows))
    if tui.display_width(whole) <= room {
      expect shown == whole
      continue
    }

    // The room is used up, but for less than the widest character.
    expect is_cut_from(shown, whole) and tui.display_width(shown) > room - 4
    expect shown.contains(as_shown([row[min(places[0], row.size - 1)]]))
    for count in 1..=places.size {
      least = least_cut(row, places[..count])
      if tui.display_width(least) > room { break }
      for part in least.split_text("…") { expect shown.contains(part) }
    }
  }
}

test "a row shows its start and the places where it differs, as many of the later ones as fit" (
  first: Variant,
  others: List<Variant>,
  listing: Listing,
  columns: Columns,
) {
  // Each row has the changes of the one before it but for one, so that they part in many places.
  var variants: List<Variant> = [first]
  for at, other in others {
    var next = variants[at]
    next.changes[at % 6] = other.changes[0]
    variants.push(
      if other.changes[1] is none { next } else { Variant { ..next, missing: other.missing } }
    )
  }

  check_cuts(variants, listing, each(columns, 80))
}

test "so does a row with seven such places, however far apart they are" {
  (listing, columns) = (each(Listing.all), each(40, 60, 80))
  for distance in 1..=20 {
    variants = List.filled_by(8, at => Variant {
      missing: 0,
      changes: [(149 - at * distance, u8(at)), none, none, none, none, none],
    })

    check_cuts(variants, listing, columns)
  }
}

// Returns the rows of a gap's preview, which has none if the screen is short.
fn Player.previewed(edit self) -> List<Text> {
  screen = @render().text()
  if not screen.starts_with("╭ Command ") { return [] }
  inside = screen.cut_text("╰").0.lines()[1..]
  inside.map(line => copy line.trim_prefix("│").trim_suffix("│").trim_end())
}

test "the preview of a very long command shows the selected value" {
  settings = List.filled_by(20, at => "-e SETTING_{(at + 1).zero_pad(2)}=some-long-value").join(" ")
  var player = Player.of(["docker run --rm {settings} app:1", "docker run --rm {settings} app:2"])
  _ = player.press("\r")
  expect player.previewed().any(row => row.contains("app:2"))
  _ = player.press(down)
  expect player.previewed().any(row => row.contains("app:1"))
}

// How many parts a stretch of a command has, and how long each is.
data Stretch { parts: PartCount, part_size: PartSize }
type PartCount = Int where 0 <= it <= 12
type PartSize = Int where 1 <= it <= 70

fn Stretch.text(self, letter: Str, joint: Str) -> Text {
  "{letter.repeat(@part_size)}{joint}".repeat(@parts)
}

// A row can end at any space, so what's shown is compared without them.
fn ink(text: Str) -> Text { text.replace(" ", "") }

// Checks that the preview shows `value`, which is in the gap that's being filled in `whole`.
fn Player.check_preview(edit self, whole: Str, value: Str, size: (Int, Int)) {
  (columns, rows) = (size.0 - 2, min(size.1 - 10, 5))
  shown = ink(@previewed().join(""))
  expect shown.is_empty() == (rows < 1)
  if rows < 1 { return }

  // Each row can waste a column before a wide character, and the ellipses take two.
  room = (columns - 1) * rows - 1
  expect is_cut_from(shown, ink(whole))
  expect shown.contains(ink(tui.truncate(value, room).trim_suffix("…")))
}

test "a preview shows the gap that's being filled, and marks what it leaves out" (
  before: Stretch,
  inside: Stretch,
  after: Stretch,
  columns: Columns,
  rows: Rows,
) {
  (letter, joint) = each(("v", " "), ("v", "/"), ("v", ""), ("日", " "))
  (start, end) = (before.text("b", " "), after.text("a", " "))
  (long, short) = ("'<{inside.text(letter, joint)}>'", "'<short>'")
  var player = Player.of(
    ["cp old {start}{short} {end}last", "cp new {start}{long} {end}final"],
    (columns, rows),
  )

  for (keys, values, current) in [
    ("\r", ["new", "‹2›", "‹3›"], 0),
    ("\r", ["new", long[..], "‹3›"], 1),
    (down, ["new", short, "‹3›"], 1),
    ("\r", ["new", short, "final"], 2),
    ("?", ["new", short, "‹3›"], 2),
  ] {
    _ = player.press(keys)
    whole = "cp {values[0]} {start}{values[1]} {end}{values[2]}"
    player.check_preview(whole, values[current], (columns, rows))
  }
}

const lookalikes: List<Text> = ["ping web1", "ping web1\u{a0}", "ping web1\u{200b}"]

test "an invisible character is shown by its bytes, and printed as it is" {
  var player = Player.of(lookalikes)
  _ = player.press("\r")
  expect player.listed() == [`web1\xe2\x80\x8b`, `web1\xc2\xa0`, "web1"]
  screen = player.press("\r")
  expect screen.contains(`ping web1\xe2\x80\x8b`) and screen.contains("Used 1 time before")
  _ = player.press("\r")
  expect player.has_accepted("ping web1\u{200b}", is_new: false)
}

test "other scripts are shown as they are" {
  var player = Player.of(["cat Größe", "cat 日本"])
  _ = player.press("\r")
  expect player.listed() == ["日本", "Größe"]
}

test "every screen spells such a character, and the filter finds it as it's typed or as it's shown" {
  (hidden, spelled) = each(
    ("\u{a0}", `\xc2\xa0`),
    ("\u{ad}", `\xc2\xad`),
    ("\u{200d}", `\xe2\x80\x8d`),
    ("\u{3000}", `\xe3\x80\x80`),
    ("\u{feff}", `\xef\xbb\xbf`),
    ("\u{e0041}", `\xf3\xa0\x81\x81`),
  )
  typed = each(hidden, spelled)
  var player = Player.of(["cat{hidden} a{hidden}b", "cat{hidden} ab", "cat ab"])
  command = "cat{spelled} a{spelled}b"

  screen = player.press("A{typed}b")
  expect player.listed() == ["cat{spelled} ‹1›"] and screen.contains(command)
  expect screen.contains("Filter: A{spelled}b")

  _ = player.press("\ra{typed}B")
  expect player.listed() == ["a{spelled}b"] and player.previewed() == [command]
  expect player.press("\r").contains(command)
  _ = player.press("\r")
  expect player.has_accepted("cat{hidden} a{hidden}b", is_new: false)
}

test "a tab that's pasted into the filter separates its words" {
  var player = Player.new(history)
  expect player.press("\x1b[200~notes\tscp\x1b[201~").contains("1 of 3")
}

const up = "\x1b[A"
const left = "\x1b[D"
const backspace = "\x7f"

// Opens the line unless it's open, and replaces what's in it.
fn rewrite(value: Str) -> Text { "\t\x05\x15{value}" }

// Starts at the first gap of a history's only pattern.
fn Player.at_first_gap(lines: [Str], size: (Int, Int) = (80, 24)) -> Player {
  var player = Player.new(lines, size)
  expect player.app.catalog.patterns.size == 1
  _ = player.press("\r")
  player
}

fn Player.prints(edit self, keys: Str, text: Str, is_new: Bool = true) -> Bool {
  _ = @press(keys)
  @has_accepted(text, is_new)
}

const pings: List<Str> = ["ping -c 3 web01", "ping -c 3 web02"]

test "Tab opens a line with the selected value, which is still open after going back" {
  var player = Player.at_first_gap(pings)
  list = player.press("")
  expect list.contains("Tab write") and player.press("\t").contains("Write: web02 ")
  _ = player.press("{backspace}{backspace}13")
  expect player.previewed() == ["ping -c 3 web13"] and player.press("\r").contains("NEW")
  expect player.press(escape).contains("Write: web13 ")
  expect player.press(escape) == list and player.previewed() == ["ping -c 3 web02"]

  expect player.press("db7\r").contains("Nothing matches") and player.app.review is none
  expect player.press("\t").contains("Write: db7 ") and player.prints("\r\r", "ping -c 3 db7")
}

test "a past value that's written isn't new" {
  var player = Player.at_first_gap(pings)
  screen = player.press("\t{backspace}1\r")
  expect screen.contains("Used 1 time before") and not screen.contains("NEW")
  expect player.prints("\r", "ping -c 3 web01", is_new: false)
}

const cats: List<Str> = ["cat a.txt | wc -l", "cat b.txt | wc -l"]

test "a refused value stays on the line with its reason, on a short screen too" {
  (value, reason) = each(
    ("", "empty"),
    ("  ", "empty"),
    ("my notes.txt", "Use quotes"),
    ("a;reboot", "operator"),
    ("a>b", "operator"),
    ("'a", "left open"),
    (`a\`, "left open"),
    ("#a", "comment"),
    ("-n", "option"),
  )
  var player = Player.at_first_gap(cats, each((80, 24), (80, 6), (40, 6)))
  expect not player.press(rewrite(value)).contains(reason)
  screen = player.press("\r")
  expect screen.contains(reason) and screen.contains("Write: {value.trim()}")
  expect player.press(left).contains(reason) and not player.press(rewrite("c")).contains(reason)
  expect player.prints("\r\r", "cat c | wc -l")
}

test "Esc drops a refused value and its reason" {
  var player = Player.at_first_gap(cats)
  list = player.press("")
  _ = player.press("\t x\r")
  expect player.press(escape) == list and player.prints("\r\r", cats[1], is_new: false)
}

test "a value is printed as it was written, without the spaces around it" {
  value = each("'my notes.txt'", `my\ notes.txt`, "'a;b'", `"$HOME"/*.txt`, "c.txt", `c\ `, "' c '")
  space = each("", " ")
  var player = Player.at_first_gap(cats)
  expect player.prints(rewrite("{space}{value}{space}\r\r"), "cat {value} | wc -l")
}

test "a variable can't become a program, nor a file a descriptor" {
  var player = Player.at_first_gap(["LANG=C sort a>out", "LANG=de sort b>out"])
  expect player.press(rewrite("rm\r")).contains("run as a program")
  expect player.press(rewrite("TZ=UTC\r")).contains("gap 2 of 2")
  expect player.press(rewrite("2\r")).contains("merge")
  expect player.prints(rewrite("c2\r\r"), "TZ=UTC sort c2>out")
}

test "a comment can be rewritten, and one that's left alone keeps its last space" {
  var player = Player.at_first_gap(["ls # one", "ls # two "])
  if each(true, false) {
    expect player.prints("\t\r\r", "ls # two ", is_new: false)
  } else {
    expect player.prints("\tor three \r\r", "ls # two or three")
  }
}

test "the list is as it was after Esc, whatever was pressed in the line" {
  var player = Player.of(List.filled_by(60, at => "ping web{at}"))
  list = player.press("\rweb{down.repeat(40)}{up.repeat(3)}")
  _ = player.press("\tx{up.repeat(30)}\x1b[5~\x1b[6~\x1b[6~\x1b[1;5H\x0e\x10\t{down}")
  expect player.press("").contains("Write: web22x ") and player.press(escape) == list
  expect player.press("7").contains("Filter: web7")
}

test "each gap keeps its own line, and the cursor comes back at its end" {
  var player = Player.at_first_gap(["cp a x", "cp b y"])
  _ = player.press("\tc{left}\r\tz\r")
  for _ in 0..3 { _ = player.press(escape) }
  expect player.press("d").contains("Write: bcd ") and player.previewed() == ["cp bcd ‹2›"]
  _ = player.press(rewrite(""))
  expect player.previewed() == ["cp ‹1› ‹2›"]
}

test "Tab opens nothing on the other screens" {
  var player = Player.new(pings)
  for keys in ["", "\r\r"] { expect player.press(keys) == player.press("\t") }
}

test "a hidden character keeps its bytes from the filter to the line, and its spelling stays literal" {
  typed = each("\u{200c}", `\xe2\x80\x8c`)
  var player = Player.at_first_gap(pings)
  expect player.press("b{typed}c\x01a\t").contains(`Write: ab\xe2\x80\x8cc `)
  expect player.prints("\r\r", "ping -c 3 ab{typed}c")
}

// Returns a later gap's rows, each with its uses and what it says under "With picks".
fn Player.rows_after(edit self, keys: Str) -> List<Text> {
  lines = @press(keys).lines().map(line => copy line)
  heading = lines.find_where(line => line.contains("Uses With picks")) else return []
  rows = lines[heading + 1..].filter_map(line => line.strip_prefix("│")?.strip_suffix("│")?.trim())
  rows.filter(row => not row.is_empty()).map(row => copy row)
}

const copies: List<Str> = ["cp a x", "cp b y", "cp c z"]

test "a new value counts as the row that it began from, and a past one as its own" {
  var player = Player.at_first_gap(copies)
  expect player.rows_after("{down}{rewrite("new")}\r") == ["1 all y", "1 none z", "1 none x"]
  _ = player.press(escape)
  expect player.rows_after("{rewrite(" a ")}\r") == ["1 all x", "1 none z", "1 none y"]
}

test "one that began from the filter went with nothing, unless it became a past one" {
  var player = Player.at_first_gap(copies)
  expect player.rows_after("an\t\r") == ["1 none z", "1 none y", "1 none x"]
  _ = player.press(escape)
  expect player.rows_after("{backspace}\r") == ["1 all x", "1 none z", "1 none y"]
}

test "a new release and a new host are each carried to their later gap" {
  install = "scp FILE HOST:/tmp/ && ssh HOST sudo install /tmp/FILE /opt/app/"
  lines = [("app-1.1.tar.gz", "web01"), ("nginx.conf", "db02"), ("nginx.conf", "db02")].map(
    ((file, host)) => install.replace("FILE", file).replace("HOST", host)
  )
  var player = Player.of(lines)
  expect player.rows_after("\r{down}{rewrite("app-1.2.tar.gz")}\r")
    == ["1 all web01:/tmp/", "2 none db02:/tmp/"]
  expect player.rows_after(rewrite("web13:/tmp/\r"))
    == ["carried web13", "1 all web01", "2 none db02"]
  expect player.rows_after("\r")
    == ["carried /tmp/app-1.2.tar.gz", "1 all /tmp/app-1.1.tar.gz", "2 none /tmp/nginx.conf"]
  expect player.press("\r").contains("NEW")
  expect player.prints(
    "\r",
    "scp app-1.2.tar.gz web13:/tmp/ && ssh web13 sudo install /tmp/app-1.2.tar.gz /opt/app/",
  )
}

const logs: List<Str> = ["ssh web1 uptime > web1/web1.log", "ssh web10 uptime > web10/web10.log"]

test "a rename goes when its pick is changed" {
  var player = Player.at_first_gap(logs)
  expect player.rows_after("{down}{rewrite("db3")}\r")
    == ["carried db3/db3.log", "1 all web1/web1.log", "1 none web10/web10.log"]
  _ = player.press(escape)
  expect player.rows_after(rewrite("web10\r")) == ["1 all web10/web10.log", "1 none web1/web1.log"]
  expect player.press("\r").contains("Used 1 time before")
}

test "a value that began from the filter carries nothing" {
  var player = Player.at_first_gap(logs)
  expect player.rows_after("db3\t\r") == ["1 none web10/web10.log", "1 none web1/web1.log"]
}

test "only one name of three characters or more is carried" {
  cases: List<(Str, Str, Str, Size)> = [
    (down, "db/one.txt", "carried bak/db/one.txt", 3),
    (down, "lib/six.txt", "1 all bak/src/one.txt", 2),
    ("", "lib/two.txt", "1 all bak/db/two.txt", 2),
  ]

  for (keys, value, top, count) in cases {
    var player =
      Player.at_first_gap(["cp src/one.txt bak/src/one.txt", "cp db/two.txt bak/db/two.txt"])
    rows = player.rows_after("{keys}{rewrite(value)}\r")
    expect rows[0] == top and rows.size == count
  }
}

test "a value is listed once, at its highest place" {
  var player =
    Player.at_first_gap(["scp f web01:/tmp/ && ssh web01 ls", "scp f db02:/tmp/ && ssh web13 ls"])
  expect player.rows_after("{down}{rewrite("web13:/tmp/")}\r") == ["carried web13", "1 all web01"]
  _ = player.press(escape)
  expect player.rows_after(rewrite("web01.new:/tmp/\r"))
    == ["carried web01.new", "1 all web01", "1 none web13"]

  player = Player.at_first_gap(["cp one/ two", "cp six/ one"])
  expect player.rows_after("{down}{rewrite("two/")}\r") == ["1 all two", "1 none one"]
}

test "a carried value that would be refused isn't listed" {
  var player = Player.at_first_gap(["cp ./two x/one>out", "cp ./one one>out"])
  name = each("-n", "22")
  expect player.rows_after(rewrite("./{name}\r"))
    == ["1 all one", "carried x/{name}", "1 none x/one"]
}

const hosts: List<Str> = ["x db02: web13 db02.log", "x web01: web01 web01.log"]

test "a carried row can be filtered and picked, and counts as the row that it was made from" {
  var player = Player.at_first_gap(hosts)
  expect player.rows_after("{rewrite("new:")}\rNEW") == ["carried new"]
  expect player.rows_after("\r") == ["carried new.log", "1 all web01.log", "1 none db02.log"]
  expect player.prints("\r\r", "x new: new new.log")
}

test "one that the gap has had before counts as itself, even if it's then edited" {
  var player = Player.at_first_gap(hosts)
  expect player.rows_after("{rewrite("web13:")}\r{each("", "\tx")}\r")
    == ["carried web13.log", "1 1 of 2 web01.log", "1 1 of 2 db02.log"]
}

test "editing a carried row renames the name that it showed" {
  var player = Player.at_first_gap(["x db02 db02 new.log", "x web01 web01 web01.log"])
  expect player.rows_after("{rewrite("new")}\r\ter\r")
    == ["carried new.log", "1 all web01.log", "carried newer.log"]
}

fn Player.with_last(last: Size, lines: [Str]) -> Player {
  Player {
    app: App.new(Catalog.new(samples.entries(lines), last)),
    session: ui.Session.new((80, 24)),
  }
}

// Returns the list's rows, each with its uses.
fn Player.counted_rows(edit self, keys: Str) -> List<Text> {
  lines = @press(keys).lines().map(line => copy line)
  heading = lines.find_where(line => line.starts_with("│ Uses ")) else return []
  var rows = List<Text>()
  for line in lines[heading + 1..] {
    row = line.strip_prefix("│")?.strip_suffix("│")?.trim() else break
    if not row.is_empty() { rows.push(row) }
  }

  rows
}

// Returns the title of the screen's first panel.
fn Player.title(edit self) -> Text {
  @press("").lines()[0].replace("─", "").replace("╭", "").replace("╮", "").trim()
}

test "only the patterns of the recent commands are listed, and the title says so" {
  lines = ["ls -la", "ls -la", "ls -la", "ping web01", "ping web02", "df -h"]
  var player = Player.with_last(3, lines), plain = Player.new(lines, (80, 24))
  expect player.counted_rows("") == ["2 ping ‹1›", "1 df -h"]
  expect player.title() == "Patterns in the last 3 commands" and player.press("").contains("2 of 2")
  expect player.press("ls").contains("Nothing matches")
  expect player.prints("{backspace}{backspace}\r\r\r", "ping web02", is_new: false)

  expect plain.counted_rows("") == ["3 ls -la", "2 ping ‹1›", "1 df -h"]
  expect plain.title() == "Patterns"
}

test "the title has the number that was asked for" {
  (last, title) = each((1, "1 command"), (1000, "1,000 commands"))
  var player = Player.with_last(last, history)
  expect player.title() == "Patterns in the last {title}"
}

test "the uses, the example and the order of a gap's values go by the recent commands" {
  lines = ["ping web01"].repeat(5) + ["ping web02", "ping web01", "ping web02"]
  (last, uses, example, rows) = each(
    (3, 3, "ping web02", "2 web02, 1 web01"),
    (8, 8, "ping web01", "6 web01, 2 web02"),
    (1000, 8, "ping web01", "6 web01, 2 web02"),
  )
  var player = Player.with_last(last, lines)
  expect player.counted_rows("") == ["{uses} ping ‹1›"] and player.press("").contains(example)
  expect player.counted_rows("\r").join(", ") == rows
}

test "a tie in recent uses goes to the pattern that was used last" {
  (last, rows) = each((3, "2 df -h, 1 id"), (4, "2 df -h, 2 id"), (5, "3 id, 2 df -h"))
  var player = Player.with_last(last, ["id", "id", "id", "id", "df -h", "id", "df -h"])
  expect player.counted_rows("").join(", ") == rows
}

test "a name is carried among the recent commands" {
  var player =
    Player.with_last(2, ["ls", "ssh web01 uptime > web01.log", "ssh web02 uptime > web02.log"])
  expect player.counted_rows("") == ["2 ssh ‹1› uptime > ‹2›"]
  expect player.rows_after("\r{rewrite("web13")}\r")
    == ["carried web13.log", "1 all web02.log", "1 none web01.log"]
  expect player.prints("\r\r", "ssh web13 uptime > web13.log")
}

test "an old command isn't found by the filter, but its values are offered and it isn't new" {
  var player = Player.with_last(1, ["cp old x", "cp old x", "cp old x", "cp now y"])
  expect player.press("").contains("cp now y") and player.press("old").contains("Nothing matches")
  expect player.counted_rows("{backspace.repeat(3)}\r") == ["1 now", "0 old"]
  expect player.rows_after("{down}\r") == ["0 all x", "1 none y"]
  expect player.press("\r").contains("Used 3 times before")
  expect player.prints("\r", "cp old x", is_new: false)
}

test "a combination from a pattern that isn't listed isn't new either" {
  var player = Player.with_last(2, ["cp a y | wc", "cp a x|wc", "cp b y|wc"])
  expect player.counted_rows("") == ["2 cp ‹1› ‹2›|wc"]
  expect player.prints("\ra\ry\r\r", "cp a y | wc", is_new: false)
}

test "the filter shows the recent command that it found" {
  var player = Player.with_last(3, ["ssh web1", "ssh web1", "ssh db", "ssh db", "ssh web2"])
  expect player.press("").contains("ssh db") and player.press("web").contains("ssh web2")
}

test "a row isn't cut to tell it from a pattern that isn't listed" {
  start = "echo {"a".repeat(100)}"
  var player = Player.with_last(1, ["{start} | wc", "{start} | sort"])
  var alone = Player.of(["{start} | sort"])
  expect player.listed() == alone.listed()
}

test "if all the commands are recent, only the title is different" (
  lines: List<Sample>,
  extra: u8,
) {
  texts = lines.first_items(20).map(line => line.text()) + ["ls"]
  var plain = Player.of(texts)
  var player = Player.with_last(texts.size + extra % 3, texts.map(text => text[..]))
  for keys in ["", down, "a", "\r", down, "\r"] {
    expect player.press(keys).lines()[1..] == plain.press(keys).lines()[1..]
  }
}

fn install(file: Str, host: Str) -> Text {
  "scp {file} {host}:/tmp/ && ssh {host} sudo install /tmp/{file} /opt/app/"
}

fn Player.with_releases() -> Player {
  Player.of([install("app-1.0.tar.gz", "web02"), install("app-1.1.tar.gz", "web01")], (100, 24))
}

test "a past file that's sent to another past host is the one that's installed, on that host" {
  var player = Player.with_releases()
  expect player.rows_after("\rapp-1.1\rweb02\r") == ["1 1 of 2 web02", "1 1 of 2 web01"]
  expect player.rows_after("\r") == ["1 1 of 3 /tmp/app-1.1.tar.gz", "1 2 of 3 /tmp/app-1.0.tar.gz"]
  expect player.prints("\r\r", install("app-1.1.tar.gz", "web02"))
}

test "so is a new file that began from that one" {
  var player = Player.with_releases()
  expect player.rows_after("\rapp-1.1{rewrite("app-1.2.tar.gz")}\rweb02\r")[0] == "1 1 of 2 web02"
  expect player.rows_after("\r") == [
    "carried /tmp/app-1.2.tar.gz",
    "1 1 of 3 /tmp/app-1.1.tar.gz",
    "1 2 of 3 /tmp/app-1.0.tar.gz",
  ]
  expect player.prints("\r\r", install("app-1.2.tar.gz", "web02"))
}

test "a name doesn't lift a value above one that went with all the picks" {
  var player = Player.of(["cp web.conf /etc/app.conf", "cp app.conf /etc/main"], (100, 24))
  expect player.rows_after("\r\r") == ["1 all /etc/main", "1 none /etc/app.conf"]
}

test "a value that began from the filter gives no names" {
  var player = Player.at_first_gap(["cp a x new.log", "cp b x old.log", "cp b y old.log"])
  expect player.rows_after("new\t\rx\r") == ["1 1 of 2 old.log", "1 1 of 2 new.log"]
}

test "whichever past file and past host she picks, the top rows finish that job" (
  earlier: List<(u8, u8)>,
  file_pick: u8,
  host_pick: u8,
) {
  jobs = ([(u8(0), u8(0)), (1, 1)] + earlier.first_items(20)).map(
    ((file, host)) => ("app-1.{file % 4}.tgz", "web0{host % 4}")
  )
  (file, host) = (jobs[file_pick % jobs.size].0, jobs[host_pick % jobs.size].1)
  var player = Player.of(jobs.map(job => install(job.0, job.1)))
  expect player.prints(
    "\r{file}\r{host}\r\r\r\r",
    install(file, host),
    is_new: not jobs.has((file, host)),
  )
}

fn Player.from_bash_file(file: Str, last: Size? = none) -> Player {
  Player {
    app: App.new(Catalog.new(history_file.parse(file, :bash), last)),
    session: ui.Session.new((100, 24)),
  }
}

fn timed(commands: [Text]) -> Text { commands.map(text => "#1700000001\n{text}\n").join("") }

test "commands are two patterns if they differ in a here-document, or in a program between two" {
  (text, first, second) = each(
    ("\{ cat > a <<EOF\nwe don't\nEOF\n@ x\ncat > b <<EOF\nwe won't\nEOF\n}", "ls", "rm"),
    ("cat > motd <<EOF\nhello @\nEOF", "bob", "al"),
  )
  commands: List<Text> = [text.replace("@", first), text.replace("@", second)]
  var player = Player.from_bash_file(timed(commands))
  expect player.counted_rows("") == commands.reversed().map(one => "1 {one.replace("\n", "↵")}")
}

test "a here-document keeps its indentation, and another's makes no combination used" {
  var player = Player.from_bash_file(timed([
    "cat > a.txt <<EOF\ndon't go\nEOF",
    "cat > b.txt <<EOF\ndon't go\nEOF",
    "cat > c.txt <<EOF\n  don't go\nEOF",
  ]))
  expect player.listed() == ["cat > ‹1› <<EOF↵don't go↵EOF", "cat > c.txt <<EOF↵  don't go↵EOF"]
  expect player.counted_rows("").map(row => row.first_bytes(2)) == ["2 ", "1 "]
  expect player.prints("\r{rewrite("c.txt")}\r\r", "cat > c.txt <<EOF\ndon't go\nEOF")
}

test "a finished command doesn't swallow the untimed commands after it" {
  first = each(
    "ops=(select insert update)",
    "(( mask = 1 << 4 ))",
    "for ((i=1; i<256; i<<=1)); do echo $i; done",
    `echo $$'a\'`,
  )
  file = "#1700000001\n{first}\nid\nuptime\n"
  var player = Player.from_bash_file(file), latest = Player.from_bash_file(file, last: 1)
  expect player.counted_rows("") == ["1 uptime", "1 id", "1 {first}"]
  expect latest.counted_rows("") == ["1 uptime"]
}

test "a value is refused if a process id or a comment leaves it open, and its lookalike is taken" {
  (open, closed) = each((`$$'a\' b'`, `$'a\' b'`), ("$(echo #)", "$(echo a#b)"))
  var player = Player.at_first_gap(cats, (100, 24))
  expect player.press(rewrite("{open}\r")).contains("left open")
  expect player.prints(rewrite("{closed}\r\r"), "cat {closed} | wc -l")
}
