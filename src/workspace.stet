// The board as it's kept in the curator's folder, with the changes that undo takes back.
import io
import ./archive { Archive }
import ./board { Board }
import ./changes { Change }
import ./saved

data Step { changes: List<Change>, description: Text }

pub type Workspace {
  pub readonly folder: Path,
  pub readonly board: Frozen<Board>,
  steps: List<Frozen<Step>> = [],
}
  // **Saved first.** No method changes the board without a save that succeeds.
  claim every method { identical(@board, old @board) or io.save returned _ }

fn board_file(folder: Path) -> Path { "{folder}/editions.json" }

// The caller has to hold the folder's lock for as long as it uses the workspace.
pub fn Workspace.open(folder: Path, archive: Archive) -> Workspace {
  bytes = io.read(board_file(folder)) catch io.Error { reason: :missing, .. } {
    return Workspace { folder, board: Frozen.of(Board.new()) }
  }

  Workspace { folder, board: Frozen.of(saved.decode(bytes, archive)) }
}

// Takes a board into use, but only once it's on the disk.
fn Workspace.adopt(edit self, board: Frozen<Board>) {
  claim if succeeds { io.save returned _ and identical(@board, board) }
  claim if fails { identical(@board, old @board) }
  claim before io.save(_, bytes, _) { bytes == saved.encode(board.value) }

  io.save(board_file(@folder), saved.encode(board.value))
  @board = board
}

pub fn Workspace.commit(edit self, take board: Board, description: Str) {
  step = Step { changes: changes.between(@board.value, board), description }
  @adopt(Frozen.of(board))
  @steps.push(Frozen.of(step))
}

// Takes back the last commit and returns its description, or none if there's none left.
pub fn Workspace.undo(edit self) -> Text? {
  step = try @steps.last()
  @adopt(Frozen.of(changes.revert(@board.value, step.changes)))
  _ = @steps.pop()
  step.description
}
