fn rename(from: Str, to: Str) -> Rename { Rename { from: from.bytes, to: to.bytes } }

test "changing one name into another is a rename" {
  expect between("deploy@web01:/srv/", "deploy@web13:/srv/") == rename("web01", "web13")
  expect between("app-1.1.tar.gz", "app-1.2.tar.gz") == rename("app-1.1.tar.gz", "app-1.2.tar.gz")
  expect between("src/one.txt", "db/one.txt") == rename("src", "db")
  expect between("'my_old notes'", "'x notes'") == rename("my_old", "x")
  expect between("web01:/web01/", each("web13:/web13/", "web01:/web13/"))
    == rename("web01", "web13")
}

test "a change is no rename unless it turns just one long name into another" {
  (before, after) = each(
    ("web01", "web01"),
    ("src/one.txt", "lib/six.txt"),
    ("src/one", "lib/lib"),
    ("src/src", "lib/bin"),
    ("db/two.txt", "lib/two.txt"),
    ("web01:/tmp/", "web13:/tmp"),
    ("web01:/tmp/", ":/tmp/"),
    ("web01", "'web01'"),
    ("web01", "me@web13"),
    ("web01", "***"),
    ("***", "web01"),
    ("a:::b", "a///b"),
  )
  expect between(before, after) is none
}

test "a name can be in any script, and is measured in characters" {
  expect between("a/Größe.txt", "a/Grüße.txt") == rename("Größe.txt", "Grüße.txt")
  expect between("日本語/a", "英語/a") == rename("日本語", "英語")
  expect between(each("日本", "ée", "e\u{301}e"), "other") is none
  expect between(concat(["é", [u8(0xa9)], "one"]), concat(["é", [u8(0xa9)], "two"]))
    == rename("one", "two")
}

fn applied(renames: [Rename], value: Str) -> Text? { apply(renames, value)?.utf8_lossy() }

test "a rename replaces its old name wherever no letter or digit is beside it" {
  renames = [rename("web1", "db3")]
  expect applied(renames, "web1/web1.log") == "db3/db3.log"
  expect applied(renames, "web10-web1_x→web1") == "web10-db3_x→db3"
  expect applied(renames, each("web10", "myweb1", "WEB1", "éweb1", "web1日", "web1\u{301}")) is none
}

test "several renames apply together, and what's put in isn't renamed again" {
  expect applied([rename("one", "two"), rename("two", "one")], "one/two") == "two/one"
  expect applied([rename("one", "one.one")], "one") == "one.one"
}

test "where two renames overlap the earlier wins, wherever it starts" {
  (late, early) = (rename("b.c", "X"), rename("a.b", "Y"))
  expect applied([late, early], "a.b.c/a.b") == "a.X/Y"
  expect applied([early, late], "a.b.c/b.c") == "Y.c/X"
  expect applied([rename("a.a", "X")], "a.a.a") == "X.a"
}

// A slow model of how renames apply, for ASCII. Each place is claimed first, and then all are
// replaced.
fn slowly_applied(renames: [Rename], value: [u8]) -> List<u8> {
  var cells = value.map(byte => concat([[byte]])), is_claimed = List.filled(value.size, false)
  for next in renames {
    for start in 0..value.size {
      end = start + next.from.size
      if not value[start..].starts_with(next.from) or is_claimed[start..end].has(true) { continue }
      if [start - 1, end].any(at => value.get(at) is some('a'..='z' | '0'..='9')) { continue }
      for at in start..end { (cells[at], is_claimed[at]) = ([], true) }
      cells[start] = next.to
    }
  }

  cells.flat_map(cell => cell)
}

const names: List<Text> = ["a.a", "a.b", "b.a", "a.b.a", "ab1", ".a.", "b-a"]
const pieces: List<Text> = ["a", "b", "a.", "b.", ".", "-", "/", "1", "a.b", "ab1"]

test "drawn renames agree with a slow model" (pairs: List<(u8, u8)>, picks: List<u8>) {
  renames = pairs.first_items(4)
    .map(((from, to)) => rename(names[from % names.size], names[to % names.size]))
  value = picks.map(pick => pieces[pick % pieces.size]).join("").into_bytes()
  expected = slowly_applied(renames, value)
  expect apply(renames, value) == if expected == value { none } else { expected }
}
