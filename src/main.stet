// editions LIST FOLDER
//
// Sorts the captured pages in LIST into dated editions of their site, which are kept in FOLDER.
import cli
import io
import screen_io { ScreenIo }
import system
import terminal
import extra/term_ui as ui
import ./app { App }
import ./archive { Archive }
import ./capture_list
import ./export
import ./saved
import ./view
import ./workspace { Workspace }

// Sorts captured web pages into dated editions of a site.
data Options {
  list: cli.File,    // the captures, as CSV
  folder: cli.File,  // where the editions are kept
}

Options is cli.Cli { list as "LIST", folder as "FOLDER" }

// How long the program has to finish after a signal such as SIGTERM.
const time_to_stop = 5s

type Failure { message: LogLine }

fn read_list(list: Path) -> Archive {
  text = io.read_text(list) catch e { fail Failure { message: "can't read the list: {e}" } }
  capture_list.parse(text) catch e {
    fail Failure { message: "line {e.line} of the list: {system.unquoted_line(e.reason)}" }
  }
}

// Two curators in one folder would each overwrite the other's work.
fn lock_folder(folder: Path) -> io.Lock {
  io.make_folders(folder) catch e { fail Failure { message: "can't make the folder: {e}" } }
  io.lock("{folder}/", 0s) catch e {
    if e.reason is :busy {
      fail Failure { message: "that folder is open in another window" }
    }

    fail Failure { message: "can't lock the folder: {e}" }
  }
}

fn open_workspace(folder: Path, archive: Archive) -> Workspace {
  Workspace.open(folder, archive) catch e {
    reason: LogLine = match e {
      io.Error(problem) => "{problem}"
      saved.BadBoard(problem) => system.unquoted_line(problem.reason)
    }

    fail Failure { message: "can't use editions.json: {reason}" }
  }
}

fn check_apart(list: Path, folder: Path) {
  is_inside = io.is_within(list, export.folder_in(folder)) catch e {
    // A list such as <(cat list.csv) can be read, but has no place to compare with the folder's.
    if e.path == list.display() {
      fail Failure { message: "can't use the list: give it as an ordinary file" }
    }

    fail Failure { message: "can't use the folder: {e}" }
  }

  if is_inside {
    fail Failure { message: "the list is in the export folder, so an export could erase it" }
  }
}

fn run(list: Path, folder: Path) -> ui.Ending {
  archive = read_list(list)
  _lock = lock_folder(folder)
  check_apart(list, folder)
  workspace = open_workspace(folder, archive)
  var app = App.new(archive, workspace)

  // With the mouse left to the terminal, the curator can select an address and copy it.
  options = ui.Options { theme: view.theme, uses_mouse: false }
  (ending, received) = terminal.full_screen(time_to_stop, screen => with ScreenIo = screen.io() {
    ui.run(edit app, options, (edit draft, edit provider) => with ui.View = edit provider {
      view.show(edit draft)
    })
  }) catch e {
    fail Failure { message: "can't use the terminal: {e}" }
  }

  // If a signal stopped the program, it exits by that signal once main has returned.
  if received is some(signal) { Signals.exit_with_signal(signal) }
  ending
}

fn main() -> u8 {
  options = cli.read<Options>("editions") catch e { return cli.report(e) }
  ending = run(options.list.path(), options.folder.path()) catch e {
    return io.report(1, "editions: {e.message}")
  }

  match ending {
    :quit => 0
    :interrupted => 130  // as a shell reports Ctrl-C
  }
}
