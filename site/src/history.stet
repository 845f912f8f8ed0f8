// The moves that Undo and Redo go through.
import extra/undo
import ./rules/grid { Cell }
import ./rules/notes { Note }

// The notes after a move, and the cell where it was made.
data Snapshot { notes: List<Note>, moved_at: Cell }

pub type History { now: Snapshot, others: undo.History<Snapshot> }

// No move led to these notes, and so nothing ever reads their cell.
pub fn History.new(take notes: List<Note>) -> History {
  History { now: Snapshot { notes, moved_at: 0 }, others: undo.History<Snapshot>.new() }
}

pub fn History.notes(self) -> read List<Note> { @now.notes }

pub fn History.can_undo(self) -> Bool { @others.can_undo() }

pub fn History.can_redo(self) -> Bool { @others.can_redo() }

// Adds a move that was made in `cell`, and left these notes.
pub fn History.record(edit self, take notes: List<Note>, cell: Cell) {
  @others.record(replace(edit @now, Snapshot { notes, moved_at: cell }))
}

// These two return the move's cell, or none if there's no move. It's kept with the notes after the
// move, so Undo has it from the snapshot that it leaves, and Redo from the one that it comes to.
pub fn History.undo(edit self) -> Cell? {
  cell = @now.moved_at
  if @others.undo(edit @now) { cell } else { none }
}

pub fn History.redo(edit self) -> Cell? {
  if @others.redo(edit @now) { @now.moved_at } else { none }
}
