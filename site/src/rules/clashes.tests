import random
import ./median { Threshold, side_of }
import ./notes { first_notes }
import ./pasture { numbered }
import ./sample { sample_answer, sample_puzzle }

const no_clashes = Clashes { repeated: [], stuck: [], crowded: [] }

fn clashes_after(changes: [(Cell, Note)]) -> Clashes {
  var notes = first_notes(sample_puzzle())
  for (cell, note) in changes { notes[cell] = note }
  find_clashes(sample_puzzle(), notes)
}

test "both cells of a repeat are reported, in a row or in a column" {
  other = each(3, 12)
  expect clashes_after([(0, Note { written: 2 }), (other, Note { written: 2 })])
    == Clashes { ..no_clashes, repeated: [0, other] }
}

test "a number may repeat within a patch" {
  expect clashes_after([(1, Note { written: 2 }), (4, Note { written: 2 })]) == no_clashes
}

test "a cell whose only option is taken is stuck" {
  expect clashes_after([(0, Note { most: 1 }), (3, Note { written: 1 })])
    == Clashes { ..no_clashes, stuck: [0] }
}

test "a patch is crowded by too many cells on either side, whether written, marked or struck" {
  note = each(Note { written: 1 }, Note { least: 3 }, Note { struck: [2, 1] })
  expect clashes_after([(1, note), (4, note)])
    == Clashes { ..no_clashes, crowded: [sample_puzzle().patches[0]] }
}

test "right notes never clash" (steps: List<(u8, Threshold?)>) {
  changes = steps.map(((place, mark)) => {
    truth = sample_answer[place % 16]
    note = if mark is some(threshold) {
      Note {}.marked(side_of(truth, threshold), threshold)
    } else {
      Note { written: truth }
    }

    (Int(place % 16), note)
  })

  expect clashes_after(changes) == no_clashes
}

test "a full grid has a clash unless it solves the puzzle" (swaps: List<(u8, u8)>) {
  // Swapping whole rows leaves only the hoofprints to go wrong.
  var rows: List<Int> = [0, 1, 2, 3]
  for (a, b) in swaps { rows.swap(a % 4, b % 4) }
  crust = rows.flat_map(row => sample_answer[row * 4..row * 4 + 4].map(it => it))
  clashes = find_clashes(sample_puzzle(), crust.map(number => Note { written: number }))
  expect (clashes == no_clashes) == sample_puzzle().is_solved_by(crust)
}

test "in every size, a full grid's crowded patches are just those with the wrong median" {
  width: Width = each(4, 5, 6, 7)
  puzzle = numbered(width, 1).puzzle
  var rng = random.new(width)
  for _ in 0..200 {
    crust = List.filled_by(width * width, _ => rng.between(1, width))
    wrong = puzzle.patches.filter(patch => {
      patch.cells.map(cell => crust[cell]).sorted()[patch.cells.size / 2] != patch.hoofprint
    })

    expect find_clashes(puzzle, crust.map(number => Note { written: number })).crowded == wrong
  }
}
