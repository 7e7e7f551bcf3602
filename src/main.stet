// histpick [--last N] [FILE]
//
// Lets the user put together a command from her shell history, and prints it.
import cli
import io
import screen_io { ScreenIo }
import settings
import terminal
import extra/term_ui as ui
import ./app { App }
import ./catalog { Catalog }
import ./history
import ./value_input { Field }
import ./view

// The command is only ever printed.
claim never uses programs

// Nothing reaches standard output but the help, the screen and the chosen command.
claim never uses Stdout except [cli.read, cli.report, run_on_screen, print]

// Picks a command from your shell history, and prints it without running it.
data Options {
  file: cli.File?,  // the history, if it isn't $HISTFILE or your shell's usual file
  shell: history.Shell?,  // the shell that wrote the history, if the guess is wrong
  last: Last?,  // list only the patterns of the last N commands, and count only those as uses
}

Options is cli.Cli { file as "FILE", shell as "--shell", last as "--last N" }

// A number of commands. An Int would refuse a very large one, which only means the whole history.
type Last { count: Size } where count >= 1

Last is Shown {
  fn text(self) -> Text { "{@count}" }
}

Last is FromText {
  misfit = "must be a whole number from 1 up"

  fn read(text: Str) -> Last? {
    count = try text.bytes.parse_size_clamped()
    if count == 0 { none } else { Last { count } }
  }
}

// How long the program has to finish after a signal such as SIGTERM.
const time_to_stop = 5s

const new_label: LogLine = "histpick: NEW: you have never used this combination"

const redirected_input: LogLine = "histpick: keys are read from standard input, so it has to be the terminal. The history is read from a file, as in: histpick FILE"

const exit_nothing_chosen: u8 = 1
const exit_trouble: u8 = 2
const exit_interrupted: u8 = 130  // as a shell reports Ctrl-C

// Shells don't usually export HISTFILE, so the login shell's usual file is the fallback.
fn default_file() -> Path {
  uses_zsh = Env.get("SHELL") is some(shell) and shell.ends_with("zsh")
  usual = if uses_zsh {
    settings.path("HOME/.zsh_history")
  } else {
    settings.path("HOME/.bash_history")
  }

  settings.path("HISTFILE") else usual else fail settings.invalid("HOME", "it isn't set")
}

fn read_history(options: Options) -> List<List<u8>> {
  path = options.file?.path() else default_file()
  file = io.read(path)
  history.parse(file, options.shell else history.guess_shell(path.display(), file))
}

// The screen is drawn on the terminal even if the output is captured, as in `x=$(histpick)`.
fn run_on_screen(edit app: App) -> ui.Ending {
  var field = Field.new("")
  (ending, received) = terminal.take_over_output(() => {
    terminal.full_screen(time_to_stop, screen => with ScreenIo = screen.io() {
      ui.run_without_undo(
        ui.Options { uses_mouse: false },
        (edit provider) => with ui.View = edit provider { view.show(edit app, edit field) },
      )
    })
  })

  // If a signal stopped the program, it exits by that signal once main has returned.
  if received is some(signal) { Signals.exit_with_signal(signal) }
  ending
}

// The label is repeated here, since the screen is gone by now, and keys that were typed ahead may
// have rushed past it.
fn print(app: App) {
  // Only an accepted command is written. A new one has had the label first, and a used one never
  // has.
  claim before io.write_stdout(_) {
    app.outcome is some(:accepted(answer))
      and if answer.is_new {
        any Log.line(message) returned _ { message == new_label }
      } else {
        Log.line never called
      }
  }

  claim if succeeds and app.outcome is some(:accepted(answer)) {
    io.printed() == answer.text + ['\n']
  }

  some(:accepted(answer)) = app.outcome else return
  if answer.is_new { Log.line(new_label) }

  io.write_stdout(concat([answer.text, "\n"]))
}

fn main() -> u8 {
  // The screen is only tried once standard input is known to be the terminal.
  claim before run_on_screen(_) { Terminal.is_terminal(:input) returned true }

  // A command is printed once at most, and not after Ctrl-C or a signal.
  claim print.calls.size <= 1
  claim before print(_) { last run_on_screen returned :quit }

  // Whatever is printed without the label is a command that was read from the history.
  claim before print(app) {
    any read_history returned entries {
      app.outcome is some(:accepted(answer)) and (answer.is_new or entries.has(answer.text))
    }
  }

  // None of what was read is left out of the patterns, so a used command can't pass for a new one.
  claim before print(app) {
    any read_history returned entries {
      every entry in entries {
        any holder in app.catalog.patterns {
          any member in holder.commands { member.text == entry }
        }
      }
    }
  }

  options = cli.read<Options>("histpick") catch e { return cli.report(e) }
  if not Terminal.is_terminal(:input) { return io.report(exit_trouble, redirected_input) }

  commands = read_history(options) catch e {
    return io.report(exit_trouble, "histpick: can't read the history: {e}")
  }

  if commands.is_empty() {
    return io.report(exit_trouble, "histpick: the history has no commands")
  }

  var app = App.new(Catalog.new(commands, options.last?.count))
  ending = run_on_screen(edit app) catch e {
    return io.report(exit_trouble, "histpick: can't use the terminal: {e}")
  }

  if ending is :interrupted { return exit_interrupted }
  if app.outcome is not some(:accepted(_)) { return exit_nothing_chosen }
  print(app) catch e {
    return io.report(exit_trouble, "histpick: can't print the command: {e}")
  }

  0
}
