fn sample() -> Menu {
  Menu.new(
    ["ssh ‹1›", "ping db", "cat Été.txt"],
    [["ssh web", "ssh DB"], ["ping db"], ["cat Été.txt"]],
  )
}

fn found(filter: Str) -> List<(Int, Int)> {
  var menu = sample()
  menu.set_filter(filter)
  menu.rows.map(row => (Int(row.item), Int(row.matched_text)))
}

test "a blank filter keeps everything" { expect found(each("", " ")) == [(0, 0), (1, 0), (2, 0)] }

test "a filter ignores case" {
  expect found("dB") == [(0, 1), (1, 0)] and found("éTÉ") == [(2, 0)]
}

test "a filter's words can come in any order, but have to be in one text" {
  expect found("db ss") == [(0, 1)] and found("db web").is_empty()
}

test "a new filter selects its first row, if it has one" {
  var menu = sample()
  menu.select(2)
  menu.set_filter("db")
  expect menu.current()?.item == 0
  menu.set_filter("nothing")
  expect menu.current() is none
}
