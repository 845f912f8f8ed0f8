fn written(number: Int) -> List<Note> { [Note { written: number }] }

test "Undo and Redo of a move both give its own cell, and the notes on their side of it" {
  var history = History(written(1))
  history.record(written(2), 5)
  history.record(written(3), 9)
  expect history.redo() is none
  expect history.undo() == 9 and history.notes() == written(2)
  expect history.undo() == 5 and history.notes() == written(1)
  expect history.undo() is none and history.notes() == written(1)
  expect history.redo() == 5 and history.notes() == written(2)
  expect history.redo() == 9 and history.notes() == written(3)
}
