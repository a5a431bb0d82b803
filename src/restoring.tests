// What a window does once a restored backup, or another window, has changed the saved work.
import io
import system { FakeDisk }
import ./desk { Desk, clear, down, end, escape, has_lines, left, right }
import ./samples

with Fs, Disk, FileInfo, FileControl = FakeDisk.new()

const changed_elsewhere = "The saved work was changed elsewhere."

// Every file in the folder, with its contents.
fn files_on_disk() -> Map<Text, List<u8>> { copy Fs.files }

test "an edition that another window made outlasts this one's move, undo and export" {
  var first = Desk.new(size: (80, 24))
  _ = first.press("n\r1")
  var second = Desk.new(size: (80, 24))
  expect second.press("n{clear}2004-07-01\rx").contains("Exported 2 editions")
  (files, lanes) = (files_on_disk(), copy first.app.lanes)
  for key in ["1", "u", "x"] {
    expect has_lines(first.press(key), [changed_elsewhere])
      and first.app.notice?.text.contains("estart") == true
    expect first.app.lanes == lanes and files_on_disk() == files
  }

  restarted = Desk.new()
  expect restarted.lane_names() == ["Unsorted", "1999-05-12", "2004-07-01"]
  expect restarted.labels(1) == ["home-1"] and restarted.labels(2).is_empty()
}

test "saved work that's copied or missing is written as usual, but a restored backup isn't" {
  var desk = Desk.new(size: (80, 24))
  _ = desk.press("n\r1")
  backup = io.read("editions.json")
  io.save("editions.json", backup)
  expect desk.press("1").contains("Moved") and desk.labels(1).size == 2
  io.remove("editions.json")
  expect desk.press("1").contains("Moved") and Desk.new().labels(1).size == 3
  io.save("editions.json", backup)
  expect desk.press("1").contains(changed_elsewhere) and desk.labels(1).size == 3
  expect Desk.new().labels(1) == ["home-1"]
}

type Event = first_window | second_window | back_up | restore | remove

// Each of these is a whole change, an undo or an export, from the top of the lanes.
const actions: List<Text> = [
  "n\r",
  "n{clear}2002-01-01\r",
  "1",
  "m\r",
  "u",
  "x",
  "{right}0",
  "{right}f\r",
  "{right}d\r",
  "{right}e\tT\r",
  "{right}e{clear}2002-01-01\r\r",
  "{right}c{end}\r",
  "{right}\rc{end}\r",
]

test "a window touches nothing while the saved work isn't what it last saw, and otherwise works" (
  events: [(Event, u8); 16],
) {
  _ = Desk.in_edition()
  var desks = List.filled_by(2, _ => Desk.new(samples.two_visits, (80, 24)))
  var backup = io.read("editions.json"), seen = [copy backup, copy backup]
  for (event, pick) in events {
    before = files_on_disk()
    work = before.get("editions.json")
    match event {
      :back_up => backup = work else continue
      :restore => io.save("editions.json", backup)
      :remove => io.remove("editions.json")
      :first_window | :second_window => {
        at = Int(event is :second_window)
        board = desks[at].app.workspace.board
        screen = desks[at].press("{escape}{escape}{left.repeat(9)}{actions[pick % actions.size]}")
        if work is some(bytes) and bytes != seen[at] {
          expect files_on_disk() == before and desks[at].app.workspace.board == board
          expect desks[at].app.notice is none or desks[at].app.notice?.is_problem == true
        } else {
          expect not screen.contains(changed_elsewhere) and not screen.contains("couldn't be saved")
          seen[at] = Fs.files.get("editions.json") else continue
        }
      }
    }
  }
}

// A desk that has been restarted on an edition with one page.
fn Desk.restarted() -> Desk {
  var first = Desk.new(size: (80, 24))
  _ = first.press("n\r1")
  Desk.new(size: (80, 24))
}

test "changed work refuses u with nothing to undo, and refuses a question only at its Enter" {
  var desk = Desk.restarted()
  expect desk.press("u").contains("There's nothing to undo.")
  work = io.read_text("editions.json") + "\n"
  io.save("editions.json", work)
  refusal = "{changed_elsewhere} Quit and restart to see it."
  expect desk.press("u").contains(refusal)
  expect desk.press("{right}d").contains("Delete edition 1999-05-12?")
  expect desk.press("\r").contains(refusal) and io.read_text("editions.json") == work
}

test "if the saved work can't be read, a move, an undo and an export each say so in their own words" {
  var desk = Desk.restarted()
  io.remove("editions.json")
  io.make_folders("editions.json")
  expect desk.press("{right}0").contains("\nNot done, because it couldn't be saved:")
  expect desk.press("u").contains("\nNot undone, because it couldn't be saved:")
  expect desk.press("x").contains("\nThe export didn't finish:")
}

test "a digit that would replace a page asks nothing over changed work, but does if it's unreadable" {
  var desk = Desk.restarted()
  io.save("editions.json", "")
  screen = desk.press("{down}{down}1")
  expect screen.contains(changed_elsewhere) and not screen.contains("This sends")
  Fs.denied = ["editions.json"]
  expect desk.press("1").contains("This sends") and desk.app.notice is none
  expect desk.press("\r").contains("Not done")
}
