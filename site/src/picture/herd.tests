import random

test "wherever the spots are, each ends up dug out, with its own reindeer's muzzle in it" (
  width: Width,
  seed: u32,
) {
  var columns = List.filled_by(width, column => column), rng = random.new(seed)
  rng.shuffle(edit columns)
  herd =
    digging(List.filled_by(width, row => row * width + columns[row]), width, time_to_settle(width))
  expect herd.deer.map(deer => deer.number).sorted() == columns.sorted()
  expect herd.holes.size == width

  size = board_size / F64(width)
  for row, hole in herd.holes {
    expect ((hole.at.x / size).floor(), (hole.at.y / size).floor()) == (F64(columns[row]), F64(row))
    expect hole.depth == 1.0 and not hole.is_being_dug
    expect herd.deer.any(deer => {
      muzzle = deer.at.x + deer.facing * deer.scale * reindeer.reach
      (muzzle - hole.at.x).abs() < hole.radius and (deer.at.y - hole.at.y).abs() < hole.radius / 2.0
    })
  }
}
