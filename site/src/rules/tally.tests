const five_cells = Patch { cells: [0, 1, 2, 3, 4], hoofprint: 3 }
const options: List<List<Int>> = [[1], [1, 2], [2, 3, 4], [5], [3, 4]]

test "above the hoofprint, it's the thicker cells that take up room" {
  tally = count_up(five_cells, options, 3)
  expect tally == Tally { side: :thinner, room: 2, across: [3], undecided: [2, 4] }
  expect tally.room_left() == 1
}

test "below the hoofprint, it's the thinner cells that take up room" {
  tally = count_up(five_cells, options, 2)
  expect tally == Tally { side: :thicker, room: 2, across: [0, 1], undecided: [2] }
  expect tally.room_left() == 0
}

test "two cells of the same thickness take up two places" {
  expect count_up(five_cells, [[1], [1], [1, 4], [1, 4], [3]], 1).room_left() == 0
}

test "sorted tints run from thinner to thicker" {
  expect sorted_tints(five_cells, options, 3) == [:thinner, :thinner, none, none, :thicker]
}
