// What the screen shows, and what each key does.
import extra/term_ui as ui
import extra/tui { Run, Style, StyledRange }
import ./app { App, Review }
import ./display { Line }
import ./excerpt { Room }
import ./menu { Menu }
import ./outline { Outline }
import ./pattern { Pattern }
import ./ranking { Choice }
import ./refusal { Refusal }
import ./step { Step }
import ./value_input { Field }

const muted = Style { dim: true }
const open_gap = Style { color: :cyan }
const picked = Style { color: :green, bold: true }
const current_gap = Style { color: :cyan, bold: true, reverse: true }
const new_label = Style { color: :yellow, bold: true, reverse: true }
const warning = Style { color: :red, bold: true }

// A preview, with its frame, only gets the rows that three of the list's and the keys leave.
const min_preview_rows = 3
const max_preview_rows = 7
const reserved_rows = 8

// The rows, and the columns, that a panel's frame takes.
const frame_size = 2

const uses_heading = ui.TableColumn { title: "Uses", width: :fixed(7), align: :right }

table PatternColumn | heading: ui.TableColumn {
  uses              | uses_heading
  pattern           | ui.TableColumn { title: "Pattern" }
}

table ValueColumn | heading: ui.TableColumn {
  uses            | uses_heading
  with_picks      | ui.TableColumn { title: "With picks", width: :fixed(10) }
  value           | ui.TableColumn { title: "Value" }
}

// What a key or a widget asks for. It's applied once the screen has been described.
type Request = filter(Text) | select(Size) | open_line | write | accept | go_back | next_spelling

// `field` has the cursor and the undo steps of the line that's open.
pub fn show(edit app: App, edit field: Field) {
  var requests = List<Request>()
  ui.with_size((columns, rows) => ui.component("step {app.steps.size}", () => {
    preview = preview_room(columns, rows)
    if app.review is some(review) {
      review_screen(review, edit requests)
    } else if app.pattern() is some(chosen) and app.steps.last() is some(step) {
      gap_screen(app, chosen, step, preview, field, edit requests)
    } else {
      patterns_screen(app, preview, edit requests)
    }
  }))

  if app.line() is not none {
    ui.intercept_keys(event => line_key(event, edit field, edit requests))
  }

  if ui.is_pressed(:escape) { requests.push(:go_back) }
  for request in requests {
    match request {
      :filter(text) => app.set_filter(text)
      :select(row) => app.select(row)
      :open_line => app.open_line()
      :write => app.write(field.value())
      :accept => app.accept()
      :go_back => app.go_back()
      :next_spelling => app.next_spelling()
    }

    if request is :open_line | :go_back and app.line() is some(line) { field = Field.new(line) }
    if app.outcome is not none { return ui.quit() }
  }
}

// Takes every key but those that work everywhere, so that the table under the line doesn't scroll.
fn line_key(event: tui.Event, edit field: Field, edit requests: List<Request>) -> Bool {
  match event {
    :key(:escape, _) | :key(:char('c' | 'l' | 'z'), :ctrl) => return false
    :key(:enter, :plain) => requests.push(:accept)
    else => {
      before = field.value()
      if field.handle(event) and field.value() != before { requests.push(:write) }
    }
  }

  true
}

fn patterns_screen(app: App, preview: Room?, edit requests: List<Request>) {
  title = if app.catalog.last is some(last) {
    "Patterns in the last {last.with_noun("command")}"
  } else {
    "Patterns"
  }

  headings = PatternColumn.all.map(column => column.heading)
  menu_panel(title, app.patterns, none, headings, edit requests, (item, at) => {
    pattern_cell(app, item, PatternColumn.all[at])
  })

  if preview is some(room) and app.patterns.current() is some(row) {
    chosen = app.catalog.listed()[row.item]
    example = chosen.recent_command(row.matched_text)
    shown = Outline.new(chosen, example, chosen.values_of(example))
    runs = tui.styled_runs(shown.line.text, gap_styles(shown, _ => open_gap))
    preview_panel("For example", room, runs)
  }

  ui.label(" ↑↓ move   Enter open   Esc quit", style: muted)
}

fn pattern_cell(app: App, item: Size, column: PatternColumn) {
  listed = app.catalog.listed()[item]
  match column {
    :uses => ui.label(listed.usage().recent.with_commas(), align: :right)
    :pattern => {
      shown = outline.of(listed)
      item_label(shown.line, gap_styles(shown, _ => open_gap), app.patterns.partings.of(item))
    }
  }
}

fn gap_screen(
  app: App,
  chosen: Pattern,
  step: Step,
  preview: Room?,
  field: Field,
  edit requests: List<Request>,
) {
  gap = app.steps.size - 1
  if preview is some(room) { command_preview(chosen, app.picks(), gap, room) }
  values_panel(chosen, gap, step, field, edit requests)
  gap_help(step, app.refused, edit requests)
}

// Shows the command so far, around the gap that she's filling.
fn command_preview(chosen: Pattern, picks: [List<u8>], current: Size, room: Room) {
  shown = Outline.new(chosen, chosen.model(), picks)
  styles = gap_styles(shown, gap => {
    if gap >= picks.size { open_gap } else if gap == current { current_gap } else { picked }
  })

  preview_panel("Command", room, excerpt.around(shown.line, styles, shown.gaps[current], room))
}

fn values_panel(
  chosen: Pattern,
  gap: Size,
  step: Step,
  field: Field,
  edit requests: List<Request>,
) {
  title = "Values for gap {gap + 1} of {chosen.gaps.size}"

  // The first gap has no earlier picks, and so no carried rows either.
  columns = ValueColumn.all.filter(column => gap > 0 or column != :with_picks)
  headings = columns.map(column => column.heading)
  open_field: read Field? = if step.line is none { none } else { field }
  menu_panel(title, step.menu, open_field, headings, edit requests, (item, at) => {
    value_cell(step, item, columns[at], gap)
  })
}

fn value_cell(step: Step, item: Size, column: ValueColumn, pick_count: Size) {
  offer = step.offers[item]
  choice = step.choices[offer.choice]
  is_carried = offer.carried is not none
  style = if choice.company is :all_picks { Style {} } else { muted }
  match column {
    :uses if is_carried => ui.label("")
    :uses => ui.label(choice.usage.recent.with_commas(), style: style, align: :right)
    :with_picks if is_carried => ui.label("carried", style: style)
    :with_picks => ui.label(company_label(choice, pick_count), style: style)
    :value => {
      line = Line.new(offer.value(step.choices))
      whole = StyledRange { start: 0, end: line.text.size, style }
      item_label(line, [whole], step.menu.partings.of(item))
    }
  }
}

fn company_label(choice: Choice, pick_count: Size) -> Text {
  match choice.company {
    :all_picks => "all"
    :some_picks(_) => "{choice.shared_picks} of {pick_count}"
    :no_picks => "none"
  }
}

// Shows the keys, or else why the line was refused.
fn gap_help(step: Step, refused: Refusal?, edit requests: List<Request>) {
  if refused is some(reason) {
    ui.label(" {reason.message}", style: warning)
  } else if step.line is not none {
    ui.label(" Enter pick   Esc back to the list", style: muted)
  } else {
    ui.label(" ↑↓ move   Enter pick   Tab write   Esc back", style: muted)
    if ui.is_pressed(:tab) { requests.push(:open_line) }
  }
}

// The label comes first, so that no command is long enough to push it off the screen.
fn review_screen(review: Review, edit requests: List<Request>) {
  var shown = display.text(review.answer().text)
  match review.finished {
    :new(_) => ui.label(" NEW: you have never used this combination ", style: new_label)
    :used(spellings) => {
      uses = spellings.sum(spelling => spelling.usage.count)
      ui.label(" Used {uses.with_noun("time", "times")} before", style: picked)
      if spellings.size > 1 {
        ui.label(
          " Spacing {review.spelling + 1} of {spellings.size}, with · for a space. Press → for the next.",
          style: muted,
        )
        shown = shown.replace(" ", "·")
        if ui.is_pressed(:right) { requests.push(:next_spelling) }
      }
    }
  }

  ui.panel("Command", () => ui.scroll("command", () => ui.text(shown.replace("↵", "↵\n"))))
  ui.label(" Enter print   Esc back", style: muted)
  if ui.is_pressed(:enter) { requests.push(:accept) }
}

// Letters go to the filter and the arrows to the table. An open field takes the filter's place,
// and the table stays, so that it keeps its scroll position. `cell` draws an item's column.
fn menu_panel(
  title: Str,
  menu: Menu,
  open_field: read Field?,
  columns: [ui.TableColumn],
  edit requests: List<Request>,
  cell: fn(Size, Size),
) {
  ui.panel(title, height: :fill, () => {
    var filter = menu.filter
    ui.row(gap: 1, () => {
      if open_field is some(field) {
        ui.label("Write:", style: open_gap)
        return field.show()
      }

      ui.label("Filter:", style: muted)
      if ui.text_input("filter", edit filter, placeholder: "type to search") {
        requests.push(:accept)
      }

      ui.label("{menu.rows.size.with_commas()} of {menu.item_count().with_commas()}", style: muted)
    })

    if filter != menu.filter { requests.push(:filter(filter)) }

    if menu.rows.is_empty() { return ui.label("Nothing matches.") }
    selected = ui.table_list(
      "menu",
      columns,
      menu.rows.size,
      menu.selected,
      takes_focus: false,
      (row, column) => cell(menu.rows[row].item, column),
    )
    if selected != menu.selected { requests.push(:select(selected)) }
  })
}

fn item_label(line: Line, styles: [StyledRange], partings: [Size]) {
  ui.with_size(height: :fixed(1), (columns, _) => {
    ui.styled_text(excerpt.row(line, styles, partings, columns), wraps: false)
  })
}

// Returns the room inside a preview's frame, or none if the screen is too small for one.
fn preview_room(screen_columns: Size, screen_rows: Size) -> Room? {
  rows = min(screen_rows - reserved_rows, max_preview_rows)
  if rows < min_preview_rows { return none }
  Room { columns: try Size.of(screen_columns - frame_size), rows: rows - frame_size }
}

fn preview_panel(title: Str, room: Room, take runs: List<Run>) {
  ui.panel(title, height: :at_most(room.rows + frame_size), () => ui.styled_text(runs))
}

fn gap_styles(shown: Outline, style_of: fn(Size) -> Style) -> List<StyledRange> {
  List.filled_by(shown.gaps.size, gap => {
    StyledRange { start: shown.gaps[gap].start, end: shown.gaps[gap].end, style: style_of(gap) }
  })
}
