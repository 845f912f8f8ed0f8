import ./sample { sample_answer, sample_puzzle }

test "the answer solves the puzzle" {
  expect sample_puzzle(given_cells: [0, 6]).is_solved_by(sample_answer)
}

test "a repeat in a row is refused, though the columns and the medians are right" {
  expect not sample_puzzle().is_solved_by([2, 2, 3, 4, 1, 1, 4, 3, 3, 4, 1, 2, 4, 3, 2, 1])
}

test "a repeat in a column is refused, though the rows and the medians are right" {
  expect not sample_puzzle().is_solved_by([2, 1, 3, 4, 2, 1, 4, 3, 3, 4, 1, 2, 4, 3, 2, 1])
}

test "a wrong median is refused, though the rows and the columns are right" {
  expect not sample_puzzle().is_solved_by([2, 1, 3, 4, 1, 2, 4, 3, 3, 4, 1, 2, 4, 3, 2, 1])
}

test "an answer has to keep what's given" {
  other_answer = [1, 2, 3, 4, 2, 1, 4, 3, 3, 4, 2, 1, 4, 3, 1, 2]
  expect sample_puzzle().is_solved_by(other_answer)
  expect not sample_puzzle(given_cells: [15]).is_solved_by(other_answer)
}

test "a grid that's too short is refused" {
  expect not sample_puzzle().is_solved_by(sample_answer[..15])
}
