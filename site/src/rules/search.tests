import ./grid { Cell, Line }
import ./hints { Confining, Forcing, Need, Placing }
import ./notes { first_notes }
import ./sample { sample_puzzle }
import ./sketch { confined_board, puzzle_of, spoken_for_board }

fn hint_after(changes: [(Cell, Note)]) -> Hint? {
  puzzle = sample_puzzle()
  var notes = first_notes(puzzle)
  for (cell, note) in changes { notes[cell] = note }
  next_hint(puzzle, notes, :hard)
}

fn written(number: Int) -> Note { Note { written: number } }

test "with nothing to go on, there's no hint" { expect hint_after([]) is none }

test "a cell with one option left gets that number" {
  expect hint_after([(0, written(1)), (1, written(2)), (7, written(3))])
    == :place(Placing { cell: 3, thickness: 4, reason: :last_option })
}

test "one thicker cell fills a patch of three, and the others are forced thinner" {
  patch = sample_puzzle().patches[0]
  expect hint_after([(0, Note { least: 3 })])
    == :force(Forcing { patch, threshold: 2, side: :thinner, cells: [1, 4] })
}

test "a patch of five forces nothing until its second place is taken" {
  patch = sample_puzzle().patches[3]
  thin = Note { most: 2 }
  expect hint_after([(14, thin)]) is none
  expect hint_after([(14, thin), (15, thin)])
    == :force(Forcing { patch, threshold: 2, side: :thicker, cells: [8, 12, 13] })
}

test "the hoofprint's own number goes in the only cell of its patch that can take it" {
  patch = sample_puzzle().patches[1]
  expect hint_after([(0, written(3)), (1, written(2)), (4, written(1))])
    == :place(Placing { cell: 7, thickness: 3, reason: :only_place_for_hoofprint(patch) })
}

test "a number goes in the only cell of a row that can take it" {
  thick = Note { least: 2 }
  row = Line { direction: :row, index: 3 }
  expect hint_after([(12, thick), (13, thick), (14, thick)])
    == :place(Placing { cell: 15, thickness: 1, reason: :only_place_in(row) })
}

test "a hoofprint's value that's confined to a line is struck from the rest of it" {
  puzzle = puzzle_of(confined_board)
  var notes = first_notes(puzzle)
  row = Line { direction: :row, index: 1 }
  hint = Hint.confine(Confining { patch: puzzle.patches[2], line: row, cells: [4] })
  expect next_hint(puzzle, notes, :gentle) is none and next_hint(puzzle, notes, :hard) == hint
  hint.apply(edit notes)
  expect notes[4] == Note { struck: [2] } and all_options(notes, 4)[4] == [3]
  expect notes[..4] + [Note {}] + notes[5..] == first_notes(puzzle)
}

test "once a line's need takes a patch's last room, its other undecided cells are forced" {
  puzzle = puzzle_of(spoken_for_board)
  var notes = first_notes(puzzle)
  need = Need { line: Line { direction: :row, index: 1 }, thickness: 4, places: [6, 7] }
  forcing = Forcing { patch: puzzle.patches[1], threshold: 2, side: :thinner, cells: [3] }
  hint = Hint.spoken_for(forcing, need)
  expect next_hint(puzzle, notes, :gentle) is none and next_hint(puzzle, notes, :hard) == hint
  hint.apply(edit notes)
  expect notes[3] == Note { most: 2 } and all_options(notes, 4)[3] == [2]
  expect notes[..3] + [Note {}] + notes[4..] == first_notes(puzzle)
}
