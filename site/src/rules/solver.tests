import ./puzzle { Patch }
import ./sample { sample_answer, sample_puzzle }

test "a puzzle with enough given is solved" {
  expect solve(sample_puzzle(given_cells: [0, 3, 5, 9, 14]), :gentle) == sample_answer
}

test "a puzzle with two answers isn't solved" {
  // The 1s and 2s in the bottom right corner can be swapped.
  expect solve(sample_puzzle(given_cells: [0, 1, 2, 3, 4, 5, 6, 7, 8, 9, 12, 13]), :hard) is none
}

test "a puzzle with no answer isn't solved" {
  puzzle = sample_puzzle(given_cells: grid.all_cells(4))
  var patches = puzzle.patches
  patches[0] = Patch { ..patches[0], hoofprint: 1 }
  expect solve(Puzzle { ..puzzle, patches }, :hard) is none
}
