test "each row and column of a crust holds every thickness once" (width: Width, seed: u32) {
  var rng = random.new(seed)
  crust = random_crust(width, edit rng)
  for line in grid.all_lines(width) {
    expect line.cells(width).map(cell => crust[cell]).sorted() == thicknesses(width)
  }
}

test "every cell is in just one patch, of three or five cells that join up" (
  width: Width,
  seed: u32,
) {
  var rng = random.new(seed)
  outlines = random_outlines(width, edit rng)
  expect outlines.flat_map(cells => cells).sorted() == grid.all_cells(width)
  for cells in outlines {
    expect cells.size is 3 | 5
    expect reached_from_first(cells, width) == cells.size
  }
}

fn reached_from_first(cells: [Cell], width: Int) -> Int {
  var reached: List<Cell> = [cells[0]]
  for _ in cells {
    for cell in cells {
      touches = reached.any(
        other => (cell / width - other / width).abs() + (cell % width - other % width).abs() == 1
      )
      if touches and not reached.has(cell) { reached.push(cell) }
    }
  }

  reached.size
}
