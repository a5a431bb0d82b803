import bytes
import sim
import system { FakeDisk }
import tasks
import time { Date }
import ./archive { Capture }
import ./samples { capture, day }

with Fs, Disk, FileInfo, FileControl = FakeDisk.new()

fn board_of(dates: [Str]) -> Board {
  var board = Board.new()
  for date in dates { board.add_edition(day(date), "") }
  board
}

fn reopen() -> Workspace { Workspace.open(".", Archive.new([])) }

test "each commit and each undo is on the disk" {
  var workspace = reopen()
  workspace.commit(board_of(["2001-01-01"]), "first")
  workspace.commit(board_of(["2002-01-01"]), "second")
  expect reopen().board.value == board_of(["2002-01-01"])
  expect workspace.undo() == "second" and reopen().board.value == board_of(["2001-01-01"])
  expect workspace.undo() == "first" and reopen().board.value == Board.new()
  expect workspace.undo() is none
}

test "what can't be saved isn't done" {
  var workspace = reopen()
  workspace.commit(board_of(["2001-01-01"]), "first")
  Fs.free_bytes = 0
  expect workspace.commit(board_of(["2002-01-01"]), "second") fails io.Error { .. }
  expect workspace.undo() fails io.Error { .. }
  expect workspace.board.value == board_of(["2001-01-01"]) and reopen().board == workspace.board
  Fs.free_bytes = 1 << 20
  expect workspace.undo() == "first"
}

test "on a failing disk, a commit that succeeds is kept, and one that fails damages nothing" {
  var workspace = reopen()
  (first, second) = (board_of(["2001-01-01"]), board_of(["2002-01-01"]))
  workspace.commit(first, "first")
  simulate(() => {
    workspace.commit(second, "second") catch _ {}
  })

  Disk.restart(Sim.below(9))
  expect reopen().board == workspace.board or reopen().board.value == second
}

test "a save that fails, however late, isn't taken for someone else's work" {
  var workspace = reopen()
  workspace.commit(board_of(["2001-01-01"]), "first")
  Fs.failing_changes = [each(0..12)]
  workspace.commit(board_of(["2002-01-01"]), "second") catch io.Error(_) {}
  Fs.failing_changes = []
  workspace.commit(board_of(["2003-01-01"]), "third")
  expect reopen().board.value == board_of(["2003-01-01"])
}

test "work that appears in an empty folder, or that can't be read, isn't overwritten" {
  var workspace = reopen(), other = reopen()
  other.commit(board_of(["2001-01-01"]), "first")
  expect workspace.commit(board_of(["2002-01-01"]), "second") fails ChangedElsewhere {}
  expect workspace.undo() fails ChangedElsewhere {}
  Fs.denied = ["editions.json"]
  expect workspace.commit(board_of(["2002-01-01"]), "second") fails io.Error { .. }
  Fs.denied = []
  expect reopen().board == other.board
}

// Returns the date if an edition of that date was saved.
fn try_to_make(take workspace: Workspace, date: Str) -> Date? {
  workspace.commit(board_of([date]), "") catch _ { return none }
  day(date)
}

test "of two windows that save at once, at most one succeeds, and its work is kept" {
  var start = reopen()
  if each(false, true) { start.commit(Board.new(), "") }
  simulate(() => {
    made = tasks.map(["2001-01-01", "2002-01-01"], date => try_to_make(copy start, date))
    dates = made.filter_map(date => date)
    expect dates.size <= 1
    if dates is [date] {
      expect (reopen() catch io.Error(_) { return }).board.dates() == [date]
    }
  })
}

fn page(path: Str) -> Capture { capture(:page, path, "2001-01-01", "P") }

// The memory that's kept to undo the last commit.
fn undo_size(workspace: Workspace) -> Int {
  bytes.memory_size(workspace.steps[workspace.steps.size - 1]) else panic("it can be measured")
}

test "a move into a large edition keeps little memory for undo" {
  var workspace = reopen()
  var board = board_of(["2001-01-01"])
  board.fill(day("2001-01-01"), List.filled_by(1000, at => page("{at}")))
  workspace.commit(copy board, "filled")
  board.place(page("new"), day("2001-01-01"))
  workspace.commit(board, "moved")
  expect undo_size(workspace) < 2000
}

fn has_pin(board: Board, date: Date, file: Capture) -> Bool {
  board.editions.get(date) is some(edition) and edition.pins.get(file.address) == file
}

type Edit = add | remove | revise | join | place | unsort | fill | pin | unpin

test "undo brings back each earlier board, and keeps memory only for the pages and pins that changed" (
  edits: List<(Edit, u8, u8)>,
) {
  dates = [day("2001-01-01"), day("2002-01-01"), day("2003-01-01")]
  pages = List.filled_by(40, at => capture(:page, "{at % 30}", "2001-01-01", "{at}"))
  files = List.filled_by(6, at => capture(:image, "{at % 3}", "2001-01-01", "{at}"))
  var workspace = reopen(), earlier = List<Board>()
  var board = board_of(["2001-01-01"])
  board.fill(dates[0], pages)
  workspace.commit(copy board, "")
  for (change, lane, pick) in edits {
    before = copy board
    date = dates[lane % 3]
    if change is not (:add | :unsort) and not board.editions.has(date) { continue }
    match change {
      :add => board.add_edition(date, "{pick}") catch _ {}
      :remove => board.remove_edition(date)
      :revise => board.revise_edition(date, dates[pick % 3], "{pick}") catch _ {}
      :join => if dates[pick % 3] != date and board.editions.has(dates[pick % 3]) {
        board.join(date, dates[pick % 3], "{pick}")
      }
      :place => board.place(pages[pick % 40], date)
      :unsort => board.unsort(pages[pick % 40])
      :fill => board.fill(date, pages.filter(one => board.is_unsorted(one)))
      :pin => board.set_pin(date, files[pick % 6].address, files[pick % 6])
      :unpin => board.set_pin(date, files[pick % 6].address, none)
    }

    workspace.commit(copy board, "")
    moved = pages.count(one => dates.any(at => board.holds(at, one) != before.holds(at, one)))
    repinned =
      files.count(one => dates.any(at => has_pin(board, at, one) != has_pin(before, at, one)))
    expect undo_size(workspace) < 1000 * (1 + moved + repinned)
    earlier.push(before)
  }

  for expected in reverse earlier {
    _ = workspace.undo()
    expect workspace.board.value == expected
  }
}
