// Types into the built program, PROGRAM, on a terminal of its own, and checks what it draws.
import exec
import io
import net
import settings
import tasks
import extra/tui

pub const down = "\x1b[B"
pub const right = "\x1b[C"
pub const home = "\x1b[H"
pub const end = "\x1b[F"
pub const clear = "\x15"

// Cuts each run of spaces down to one.
fn squeezed(text: Str) -> Text {
  text.split(' ').filter(word => not word.is_empty()).join(" ")
}

// Plays the program's output on `screen`, which is a terminal emulator, until that shows `text`.
fn wait_for(terminal: net.Conn, edit screen: tui.Pane, text: Str, limit: Duration) {
  started = Clock.monotonic()
  while not squeezed(screen.frame(0).text()).contains(squeezed(text)) {
    output = tasks.limit_waits(limit, () => terminal.next()) catch _ { none }
    _ = screen.push(
      output else panic("it didn't show {text} within {limit}, but {screen.frame(0).text()}")
    )
  }

  taken = Clock.monotonic() - started
  if taken > limit { panic("it took {taken} to show {text}") }
}

// Gives the next run this list, and no saved work.
pub fn start_afresh(list: Str) {
  io.remove_tree("work")
  io.save("list.csv", list)
}

// Runs the program, typing each step's keys and waiting for its text, and then quits.
pub fn run(steps: [(Str, Str)], max_step: Duration = 60s, max_start: Duration = 60s) {
  program = settings.program("PROGRAM") else panic("PROGRAM isn't set")
  options = exec.Start {
    input: :terminal,
    output: :terminal,
    rows: 24,
    columns: 80,
    input_permit: exec.any_input(),
  }

  :started(child) = exec.start("{program} list.csv work", options) else panic("it didn't start")
  terminal = Exec.stream(child, :input) else panic("it has no terminal")
  var screen = tui.Pane.new(80, 24, 0)
  wait_for(terminal, edit screen, "Unsorted", max_start)
  for (keys, text) in steps {
    terminal.add(keys.bytes)
    wait_for(terminal, edit screen, text, max_step)
  }

  terminal.add("q".bytes)

  // Read to the end, since it can't end while the terminal's buffer is full.
  while tasks.limit_waits(60s, () => terminal.next()) is not none {}
  if not exec.wait_for_end(child) is :exited(0) { panic("it didn't end cleanly") }
}
