// A puzzle that's small enough to work out by hand. These are its patches, and its answer.
//
//     a a b b     1 2 3 4
//     a c c b     2 1 4 3
//     d c c c     3 4 1 2
//     d d d d     4 3 2 1
import ./puzzle { Patch, Puzzle }

pub const sample_answer: List<Int> = [1, 2, 3, 4, 2, 1, 4, 3, 3, 4, 1, 2, 4, 3, 2, 1]

pub fn sample_puzzle(given_cells: [Int] = []) -> Puzzle {
  Puzzle {
    width: 4,
    patches: [
      Patch { cells: [0, 1, 4], hoofprint: 2 },
      Patch { cells: [2, 3, 7], hoofprint: 3 },
      Patch { cells: [5, 6, 9, 10, 11], hoofprint: 2 },
      Patch { cells: [8, 12, 13, 14, 15], hoofprint: 3 },
    ],
    givens: List.filled_by(16, cell => if given_cells.has(cell) {
      sample_answer[cell]
    } else {
      none
    }),
  }
}
