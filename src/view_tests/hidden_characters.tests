// Characters that are shown by their bytes.
import ./player { Player }

const lookalikes: List<Text> = ["ping web1", "ping web1\u{a0}", "ping web1\u{200b}"]

test "an invisible character is shown by its bytes, and printed as it is" {
  var player = Player.new(lookalikes)
  expect player.press("\r").labels() == [`web1\xe2\x80\x8b`, `web1\xc2\xa0`, "web1"]
  screen = player.press("\r")
  expect screen.contains(`ping web1\xe2\x80\x8b`) and screen.contains("Used 1 time before")
  expect player.prints("\r", "ping web1\u{200b}", is_new: false)
}

test "the letters of any script are shown as they are" {
  var player = Player.new(["cat Größe", "cat 日本"])
  expect player.press("\r").labels() == ["日本", "Größe"]
}

test "every screen spells a hidden character, and the filter finds it as it's typed or shown" {
  (hidden, spelled) = each(
    ("\u{a0}", `\xc2\xa0`),
    ("\u{ad}", `\xc2\xad`),
    ("\u{200d}", `\xe2\x80\x8d`),
    ("\u{3000}", `\xe3\x80\x80`),
    ("\u{feff}", `\xef\xbb\xbf`),
    ("\u{e0041}", `\xf3\xa0\x81\x81`),
  )
  typed = each(hidden, spelled)
  var player = Player.new(["cat{hidden} a{hidden}b", "cat{hidden} ab", "cat ab"])
  command = "cat{spelled} a{spelled}b"

  screen = player.press("A{typed}b")
  expect screen.labels() == ["cat{spelled} ‹1›"] and screen.contains(command)
  expect screen.contains("Filter: A{spelled}b")

  expect player.press("\ra{typed}B").labels() == ["a{spelled}b"]
    and player.screen().preview() == [command]
  expect player.press("\r").contains(command)
  expect player.prints("\r", "cat{hidden} a{hidden}b", is_new: false)
}
