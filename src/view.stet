// What the screen shows, and what each key does.
import extra/term_ui as ui
import ./app { App }

pub fn show(edit app: App, commands: [List<u8>]) {
  ui.panel("Commands", () => {
    app.selected = ui.list("commands", commands.size, app.selected, row => {
      ui.label(commands[row].utf8_lossy())
    })
  })

  if ui.is_pressed(:enter, help: "print") { app.confirm(commands) }
  if ui.is_pressed(:escape, help: "quit") or app.chosen is not none { ui.quit() }
  ui.key_help()
}
