// How a row that's too wide is cut.
import extra/tui
import ../keys { down }
import ./player { Columns, Player }

fn backup(day: Int) -> Text {
  folder = "s3://company-prod-backups-eu-west-1/databases/postgres/shop/daily/2026/12"
  "aws s3 cp {folder}/shop-2026-12-0{day}.dump.gz /restore/"
}

test "long values show where they differ, on a short screen and after filtering too" {
  backups = List.filled_by(8, at => backup(at + 1))
  var player = Player.new(backups), short = Player.new(backups, size: (80, 8))
  rows = player.press("\r").labels()
  expect rows.size == 8 and rows.all(row => row.starts_with("s3://compa"))
  expect rows[0].contains("-12-08.dump") and rows[7].contains("-12-01.dump")

  expect short.press("\r").labels() == rows[..3]
  expect short.press(down.repeat(7)).labels() == rows[5..]

  expect player.press("daily 12-03").labels() == [rows[5]]
  expect not player.press("\r").contains("NEW")
  expect player.prints("\r", backup(3), is_new: false)
}

test "a long value shows each place where it differs" {
  pairs = [("live", "mon"), ("live", "tue"), ("test", "mon"), ("test", "tue")]
  var player = Player.new(pairs.map(((stage, day)) => {
    folder = "s3://company-backups-eu-west-1/databases/{stage}/postgres/shop/daily/full/compressed"
    "aws s3 cp {folder}/shop-{day}.dump ."
  }))

  rows = player.press("\r").labels()
  for at, (stage, day) in pairs.reversed() {
    expect rows[at].contains("/{stage}/") and rows[at].contains("-{day}.")
  }
}

test "long patterns show where they differ, and are whole if there's room" {
  start = "kubectl --kubeconfig /home/admin/.kube/production-eu-west-1.yaml --namespace shop"
  commands: List<Text> = ["{start} get pods | wc -l", "{start} get pods | sort"]
  var player = Player.new(commands)
  rows = player.screen().labels()
  expect rows.size == 2 and rows.all(row => row.starts_with("kubectl --"))
  expect rows[0].contains("| sort") and rows[1].contains("| wc -l")

  player.session.resize((120, 24))
  expect player.screen().labels() == commands.reversed()
}

test "the filter finds what's left out of a row" {
  (start, end) = ("s".repeat(100), "e".repeat(100))
  var player = Player.new(["cat a{start}needle{end}", "cat b{start}{end}"])
  [row] = player.press("\rneedle").labels() else panic("one row is left")
  expect row.starts_with("as") and not row.contains("needle")
  expect player.prints("\r\r", "cat a{start}needle{end}", is_new: false)
}

// A drawn row is the start of one long word, with a few of its characters replaced. No two of that
// word's characters are the same, so a part that's shown can only have come from one place.
type Position = Int where 0 <= it < 150
data Variant { missing: Position, changes: [(Position, u8)?; 6] }

// Each is one character to her, whatever its bytes and its width.
const replacements: List<Text> = ["x", "y", "é", "è", "日", "e\u{301}", "❤\u{fe0f}", "\x01"]

fn Variant.characters(self) -> List<Text> {
  var characters = List.filled_by(150, at => "{Char.of(u32(0x100 + at)) else panic("a letter")}")
  for change in @changes {
    if change is some((at, pick)) { characters[at] = replacements[pick % replacements.size] }
  }

  characters[..150 - @missing]
}

fn as_shown(characters: [Text]) -> Text { characters.join("").replace("\x01", `\x01`) }

// The places where the row first differs from another, the latest first.
fn places_in(row: [Text], rows: [List<Text>]) -> List<Int> {
  others = rows.filter(other => other != row)
  others.map(other => Int(row.common_prefix(other).size)).sorted().reversed()
}

// The row's first ten characters and the surroundings of these places, and nothing more.
fn least_cut(row: [Text], places: [Int]) -> Text {
  var cut = ""
  for at in 0..row.size {
    if at < 10 or places.any(place => (at - place).abs() <= 5) {
      cut.add(as_shown(row[at..at + 1]))
    } else if not cut.ends_with("…") {
      cut.add("…")
    }
  }

  cut
}

// Whether `cut` is `whole` with a … for each part that's left out.
pub fn is_cut_from(cut: Str, whole: Str) -> Bool {
  (first, some(rest)) = cut.cut_text("…") else return cut == whole
  after = whole.strip_prefix(first) else return false
  not rest.starts_with("…") and any at in 1..=after.size {
    after.slice(at, after.size) is some(tail) and is_cut_from(rest, tail)
  }
}

type Listing = patterns | first_gap | second_gap

// Returns how a list shows these words, and how many columns it has for each.
fn list_words(words: [Text], listing: Listing, columns: Int) -> (List<Text>, Int) {
  latest_last = words.reversed()
  (lines, keys, margins) = match listing {
    :patterns => (latest_last, "", 11)
    :first_gap => (latest_last.map(word => "cat {word}"), "\r", 11)
    :second_gap => (latest_last.flat_map(word => ["cp a {word}", "cp b {word}"]), "\r\r", 22)
  }

  var player = Player.new(lines, size: (columns, 24))
  (player.press(keys).labels(), columns - margins)
}

fn check_cuts(variants: [Variant], listing: Listing, columns: Int) {
  rows = Set.of(variants.first_items(8).map(variant => variant.characters())).keys()
  if rows.size < 2 { return }
  (listed, room) = list_words(rows.map(row => row.join("")), listing, columns)
  expect listed.size == rows.size
  for at, row in rows {
    (whole, shown, places) = (as_shown(row), listed[at], places_in(row, rows))
    if tui.display_width(whole) <= room {
      expect shown == whole
      continue
    }

    // The room is used up, but for less than the widest character.
    expect is_cut_from(shown, whole) and tui.display_width(shown) > room - 4
    expect shown.contains(as_shown([row[min(places[0], row.size - 1)]]))
    for count in 1..=places.size {
      least = least_cut(row, places[..count])
      if tui.display_width(least) > room { break }
      for part in least.split_text("…") { expect shown.contains(part) }
    }
  }
}

test "a row shows its start and the places where it differs, as many of the later ones as fit" (
  first: Variant,
  others: List<Variant>,
  listing: Listing,
  columns: Columns,
) {
  // Each row has the changes of the one before it but for one, so that they part in many places.
  var variants: List<Variant> = [first]
  for at, other in others {
    var next = variants[at]
    next.changes[at % 6] = other.changes[0]
    variants.push(
      if other.changes[1] is none { next } else { Variant { ..next, missing: other.missing } }
    )
  }

  check_cuts(variants, listing, each(columns, 80))
}

test "a row that differs in seven places shows the later ones, however far apart they are" {
  (listing, columns) = (each(Listing.all), each(40, 60, 80))
  for distance in 1..=20 {
    variants = List.filled_by(8, at => Variant {
      missing: 0,
      changes: [(149 - at * distance, u8(at)), none, none, none, none, none],
    })

    check_cuts(variants, listing, columns)
  }
}
