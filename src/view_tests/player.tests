// Runs the view with no terminal. A Player presses the keys, and a Screen is what it then sees.
import extra/term_ui as ui
import extra/tui
import ../app { Answer, App }
import ../catalog { Catalog }
import ../value_input { Field }
import ../view

// The smallest has room for a list's frame, filter and heading, one of its rows, and the keys.
pub type Columns = Int where 40 <= it <= 120
pub type Rows = Int where 6 <= it <= 30

pub data Player { app: App, session: ui.Session, field: Field }

// `last` is the N of --last, and `size` is the screen's columns and rows.
pub fn Player.new(commands: [Text], last: Size? = none, size: (Int, Int) = (80, 24)) -> Player {
  Player {
    app: App.new(Catalog.new(commands.map(text => copy text.bytes), last)),
    session: ui.Session.new(size),
    field: Field.new(""),
  }
}

pub fn Player.render(edit self) -> tui.Frame {
  @session.render((edit provider) => with ui.View = edit provider {
    view.show(edit @app, edit @field)
  })
}

pub fn Player.screen(edit self) -> Screen {
  Screen { lines: @render().text().lines().map(line => copy line) }
}

pub fn Player.press(edit self, keys: Str) -> Screen {
  @session.send_keys(keys)
  @screen()
}

pub fn Player.open_only_pattern(edit self) {
  expect @app.catalog.patterns.size == 1
  _ = @press("\r")
}

// Whether the keys end the program with this command.
pub fn Player.prints(edit self, keys: Str, text: Str, is_new: Bool) -> Bool {
  _ = @press(keys)
  @session.has_quit() and @app.outcome == :accepted(Answer { text: text.bytes, is_new })
}

pub data Screen { lines: List<Text> }

// Each run of spaces counts as one, so that a test needn't count columns.
pub fn Screen.contains(self, text: Str) -> Bool {
  @lines.any(line => line.words().list().join(" ").contains(text))
}

// Returns the title of the first panel.
pub fn Screen.title(self) -> Text {
  @lines[0].replace("─", "").replace("╭", "").replace("╮", "").trim()
}

// Returns the rows of a gap's preview, which has none if the screen is short.
pub fn Screen.preview(self) -> List<Text> {
  if not @lines[0].starts_with("╭ Command ") { return [] }
  inside_frame(@lines[1..])
}

// Returns the list's rows, as in "2 all web1", with a space between the cells that aren't blank.
pub fn Screen.rows(self) -> List<Text> {
  @cells().map(row => row.filter(cell => not cell.is_empty()).join(" "))
}

// Returns just the pattern or the value in each of those rows.
pub fn Screen.labels(self) -> List<Text> { @cells().map(row => row[2]) }

// Returns each row's uses, what it says under "With picks" if there's such a column, and its label.
fn Screen.cells(self) -> List<[Text; 3]> {
  heading = @lines.find_where(line => line.starts_with("│   Uses ")) else return []
  uses_end = "   Uses ".size
  label_start = uses_end
    + if @lines[heading].contains("Uses With picks") { "With picks ".size } else { 0 }
  inside_frame(@lines[heading + 1..])
    .map(line => copy line.trim_suffix("┃").trim_end())
    .filter(row => not row.is_empty())
    .map(row => [
      copy row[..uses_end].trim(),
      copy row[uses_end..label_start].trim(),
      copy row[label_start..],
    ])
}

// Returns the lines down to the bottom of their panel, without its sides.
fn inside_frame(lines: [Text]) -> List<Text> {
  bottom = lines.find_where(line => line.starts_with("╰")) else panic("a panel has a bottom")
  lines[..bottom].map(line => copy line.trim_prefix("│").trim_suffix("│").trim_end())
}
