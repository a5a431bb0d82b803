// The board as it's kept in the curator's folder, with the changes that undo takes back.
import file_changes { Snapshot }
import io
import ./archive { Archive }
import ./board { Board }
import ./changes { Change }
import ./saved

data Step { changes: List<Change>, description: Text }

pub type Workspace {
  pub readonly folder: Path,
  pub readonly board: Frozen<Board>,
  // What the file held when it was last read or saved here, or none if there has been no file.
  seen: Frozen<List<u8>>? = none,
  steps: List<Frozen<Step>> = [],
}
  // **Saved first.** No method changes the board without a save that succeeds.
  claim every method {
    identical(@board, old @board) or Snapshot.replace_if_unchanged returned _
  }

// The file holds work that this workspace hasn't seen, such as a backup that was restored.
pub data ChangedElsewhere {}

fn board_file(folder: Path) -> Path { "{folder}/editions.json" }

// The caller has to hold the folder's lock for as long as it uses the workspace.
pub fn Workspace.open(folder: Path, archive: Archive) -> Workspace {
  bytes = io.read(board_file(folder)) catch io.Error { reason: :missing, .. } {
    return Workspace { folder, board: Frozen.of(Board.new()) }
  }

  Workspace { folder, board: Frozen.of(saved.decode(bytes, archive)), seen: Frozen.of(bytes) }
}

// Returns the file as it is now, unless it has work that wasn't seen here. The lock doesn't rule
// that out, since a restore ignores it, and a copy of the folder has a lock of its own.
pub fn Workspace.check_unchanged(self) -> Snapshot {
  claim if succeeds { result.bytes is none or result.bytes == @seen?.value }

  found = file_changes.snapshot(board_file(@folder))
  if found.bytes is some(bytes) and @seen?.value != bytes { fail ChangedElsewhere {} }
  found
}

// Takes a board into use, but only once it's on the disk.
fn Workspace.adopt(edit self, board: Frozen<Board>) {
  claim if succeeds {
    Snapshot.replace_if_unchanged returned _ and identical(@board, board)
  }

  claim if fails { identical(@board, old @board) }
  claim before Snapshot.replace_if_unchanged(_, _, bytes, _) { bytes == saved.encode(board.value) }

  // **Nothing unseen is overwritten.**
  claim never uses files except [files.read, Snapshot.replace_if_unchanged]
  claim before Snapshot.replace_if_unchanged(expected, _, _, _) {
    expected.bytes is none or expected.bytes == (old @seen)?.value
  }

  file = board_file(@folder)
  bytes = Frozen.of(saved.encode(board.value).into_bytes())
  @check_unchanged().replace_if_unchanged(file, bytes.value) catch io.Error(e) {
    if e.reason is :changed { fail ChangedElsewhere {} }

    // A save that fails at its very end has replaced the file, and that's no one else's work.
    if (io.read(file) == bytes.value) catch _ { false } { @seen = bytes }
    fail e
  }

  (@board, @seen) = (board, bytes)
}

pub fn Workspace.commit(edit self, take board: Board, description: Str) {
  step = Step { changes: changes.between(@board.value, board), description }
  @adopt(Frozen.of(board))
  @steps.push(Frozen.of(step))
}

// Takes back the last commit and returns its description, or none if there's none left.
pub fn Workspace.undo(edit self) -> Text? {
  _ = @check_unchanged()
  step = try @steps.last()
  @adopt(Frozen.of(changes.revert(@board.value, step.changes)))
  _ = @steps.pop()
  step.description
}
