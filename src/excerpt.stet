// Fits a line into the room that it has, with … for each part that's left out.
import extra/tui { Run, StyledRange }
import ./display { Line, Span }

// What a row keeps, in characters: at its start, and on either side of a place where it differs.
const start_size = 10
const context_size = 5

// The size of a preview.
pub data Room { columns: Size, rows: Size }

// A line whose characters are numbered.
type Characters { text: Str, styles: [StyledRange], boundaries: List<Size> }

// The characters that a row shows so far, and the columns that they and its ellipses leave.
type Selection { is_kept: List<Bool>, spare: Int }

// Returns one row of a list. `partings` has the offsets at which it first differs from the others,
// the latest first.
pub fn row(line: Line, styles: [StyledRange], partings: [Size], columns: Size) -> List<Run> {
  if tui.display_width(line.text) <= columns { return tui.styled_runs(line.text, styles) }

  characters = Characters.new(line, styles)
  count = characters.count()
  places = partings.map(offset => surroundings(characters.number_at(offset), count))
  var selection = Selection { is_kept: List.filled(count, false), spare: columns - 1 }

  // Where it parts from the row that's most like it comes first, so that nothing can crowd it out.
  if places.first() is some(latest) { selection.keep_each(characters, latest[..1]) }
  selection.keep_each(characters, List.filled_by(min(start_size, count), at => at))
  for place in places { selection.keep_each(characters, place) }

  // Spare room goes to the parts that it can show whole, and then to the first of the others.
  for (from, to) in selection.left_out() { _ = selection.keep(characters, from, to) }
  selection.keep_each(characters, List.filled_by(count, at => at))

  var runs = List<Run>(), shown_from = 0
  for (from, to) in selection.left_out() {
    runs.append(characters.runs(shown_from, from))
    runs.push(characters.ellipsis(from, to))
    shown_from = to
  }

  runs + characters.runs(shown_from, count)
}

// Returns the characters at and around a place, the nearest first.
fn surroundings(place: Size, count: Size) -> List<Size> {
  var nearest: List<Int> = [place]
  for distance in 1..=context_size { nearest.extend([place - distance, place + distance]) }
  nearest.filter_map(at => if 0 <= at < count { Size(at) } else { none })
}

// Keeps these characters in turn, until one doesn't fit.
fn Selection.keep_each(edit self, characters: Characters, wanted: [Size]) {
  for at in wanted {
    if not @is_kept[at] and not @keep(characters, at, at + 1) { return }
  }
}

// Keeps some characters that were left out, if they fit. Their ellipsis goes, and whatever is still
// left out on each side of them needs one.
fn Selection.keep(edit self, characters: Characters, from: Size, to: Size) -> Bool {
  ellipses = [from - 1, to].count(side => @is_kept.get(side) == false)
  cost = characters.width(from, to) + ellipses - 1
  if cost > @spare { return false }
  @spare -= cost
  for at in from..to { @is_kept[at] = true }
  true
}

// Returns the start and the end of each part that's left out.
fn Selection.left_out(self) -> List<(Size, Size)> {
  var parts = List<(Size, Size)>(), from = 0
  for part in @is_kept.chunks_by(is_kept => is_kept) {
    if not part[0] { parts.push((from, from + part.size)) }
    from += part.size
  }

  parts
}

// Returns as much of the line as can be wrapped into the room, with `focus` in it, or else the
// start of `focus`. What comes before it has the first call on the room, after a few characters
// that show where it ends.
pub fn around(line: Line, styles: [StyledRange], focus: Span, room: Room) -> List<Run> {
  whole = tui.styled_runs(line.text, styles)
  if room.holds(whole) { return whole }

  characters = Characters.new(line, styles)
  var from = characters.number_at(focus.start), to = characters.number_at(focus.end - 1) + 1
  if not room.holds(characters.between(from, to)) { return characters.packed(from, room) }

  (count, cells) = (characters.count(), room.columns * room.rows)
  to += most(min(count - to, context_size), more => room.holds(characters.between(from, to + more)))
  from -= most(min(from, cells), more => room.holds(characters.between(from - more, to)))
  to += most(min(count - to, cells), more => room.holds(characters.between(from, to + more)))
  characters.between(from, to)
}

fn Room.holds(self, runs: [Run]) -> Bool { tui.wrap(runs, @columns).size <= @rows }

// Returns how many more characters fit, up to `limit`. That's tried first, since reaching the end
// of the line saves an ellipsis.
fn most(limit: Size, fits: fn(Size) -> Bool) -> Size {
  if fits(limit) { return limit }
  List.filled_by(limit, at => at + 1).partition_point(more => fits(more))
}

fn Characters.new(line: Line, styles: [StyledRange]) -> Characters {
  Characters { text: line.text, styles, boundaries: line.boundaries() }
}

fn Characters.count(self) -> Size { @boundaries.size - 1 }

// Returns the character that has this byte, or their count for the line's end.
fn Characters.number_at(self, offset: Size) -> Size {
  @boundaries.partition_point(boundary => boundary <= offset) - 1
}

fn Characters.slice(self, from: Size, to: Size) -> Str { @text[@boundaries[from]..@boundaries[to]] }

fn Characters.width(self, from: Size, to: Size) -> Size { tui.display_width(@slice(from, to)) }

fn Characters.runs(self, from: Size, to: Size) -> List<Run> {
  tui.styled_runs(@slice(from, to), @styles, @boundaries[from])
}

// Returns these characters, and an ellipsis on each side that has more.
fn Characters.between(self, from: Size, to: Size) -> List<Run> {
  var runs = @runs(from, to)
  if from > 0 { runs.insert(0, @ellipsis(0, from)) }
  if to < @count() { runs.push(@ellipsis(to, @count())) }
  runs
}

// Fills each row to its edge, which shows more of a long value than wrapping it at its spaces does.
fn Characters.packed(self, from: Size, room: Room) -> List<Run> {
  var runs: List<Run> = if from > 0 { [@ellipsis(0, from)] } else { [] }
  var rows = 1, column = tui.row_width(runs)
  for at in from..@count() {
    end = column + @width(at, at + 1)
    needs_ellipsis = rows == room.rows and at + 1 < @count()
    if end + Int(needs_ellipsis) > room.columns {
      if rows == room.rows { return runs + [@ellipsis(at, @count())] }
      runs.push(Run { text: "\n" })
      (rows, column) = (rows + 1, 0)
    }

    runs.append(@runs(at, at + 1))
    column += @width(at, at + 1)
  }

  runs
}

// It has the style of the characters that it stands for, if they all have one.
fn Characters.ellipsis(self, from: Size, to: Size) -> Run {
  around =
    @styles.first_where(range => range.start <= @boundaries[from] and @boundaries[to] <= range.end)
  Run { text: "…", style: around?.style else tui.Style {} }
}
