// editions LIST
//
// Sorts the captured pages in LIST into dated editions of their site.
import cli
import io
import screen_io { ScreenIo }
import system
import terminal
import extra/term_ui as ui
import ./app { App }
import ./capture_list
import ./view

// Sorts captured web pages into dated editions of a site.
data Options {
  list: cli.File,  // the captures, as CSV
}

Options is cli.Cli { list as "LIST" }

// How long the program has to finish after a signal such as SIGTERM.
const time_to_stop = 5s

type Failure { message: LogLine }

fn load(list: Path) -> App {
  text = io.read_text(list) catch e { fail Failure { message: "can't read the list: {e}" } }
  archive = capture_list.parse(text) catch e {
    fail Failure { message: "line {e.line} of the list: {system.unquoted_line(e.reason)}" }
  }

  App.new(archive)
}

fn run(list: Path) -> ui.Ending {
  var app = load(list)

  // With the mouse left to the terminal, the curator can select an address and copy it.
  options = ui.Options { theme: view.theme, uses_mouse: false }
  (ending, received) = terminal.full_screen(time_to_stop, screen => with ScreenIo = screen.io() {
    ui.run(edit app, options, (edit draft, edit provider) => with ui.View = edit provider {
      view.show(edit draft)
    })
  }) catch e {
    fail Failure { message: "can't use the terminal: {e}" }
  }

  // If a signal stopped the program, it exits by that signal once main has returned.
  if received is some(signal) { Signals.exit_with_signal(signal) }
  ending
}

fn main() -> u8 {
  options = cli.read<Options>("editions") catch e { return cli.report(e) }
  ending = run(options.list.path()) catch e { return io.report(1, "editions: {e.message}") }
  match ending {
    :quit => 0
    :interrupted => 130  // as a shell reports Ctrl-C
  }
}
