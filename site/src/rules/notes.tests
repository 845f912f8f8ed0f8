import ./sample { sample_puzzle }

test "a cell's options leave out the numbers in its row and its column, and no others" {
  // These give a 1 in its row, a 4 in its column, and a 3 in neither.
  notes = first_notes(sample_puzzle(given_cells: [0, 9, 7]))
  expect options_at(1, notes, 4) == [2, 3]
  expect options_at(9, notes, 4) == [4]
}

test "marks narrow the options from either end" {
  var notes = first_notes(sample_puzzle())
  notes[5] = Note {}.marked(:thicker, 1)
  expect options_at(5, notes, 4) == [2, 3, 4]
  notes[5] = notes[5].marked(:thinner, 3)
  expect options_at(5, notes, 4) == [2, 3]
}

test "a looser mark doesn't undo a tighter one" {
  expect Note {}.marked(:thinner, 2).marked(:thinner, 3) == Note { most: 2 }
  expect Note {}.marked(:thicker, 3).marked(:thicker, 2) == Note { least: 4 }
}

test "a mark replaces one that it contradicts" {
  expect Note {}.marked(:thinner, 2).marked(:thicker, 2) == Note { least: 3 }
  expect Note {}.marked(:thicker, 3).marked(:thinner, 1) == Note { most: 1 }
}

test "a cell is tinted only if all of its options are on one side" {
  expect tint([1, 2], 2) == :thinner
  expect tint([3, 4], 2) == :thicker
  expect tint([2, 3], 2) is none
  expect tint([], 2) is none
}
