test "the median is the middle value, and not the mean or the middle position" {
  expect median([4]) == 4
  expect median([7, 1, 2]) == 2
  expect median([5, 7, 1, 6, 2]) == 5
}

test "repeated values count separately" {
  expect median([1, 4, 1]) == 1
  expect median([5, 1, 5, 2, 5]) == 5
  expect median([2, 3, 2, 4, 5]) == 3
}

test "the threshold 2 lies between 2 and 3" {
  expect side_of(2, 2) == :thinner and side_of(3, 2) == :thicker
}
