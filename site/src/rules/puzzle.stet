// A puzzle's clues, and what it takes to solve it.
import ./grid { Cell, Line, Width, all_lines, thicknesses }
import ./median { Threshold, median }

// The hoofprint gives the median thickness of the cells. Only an odd number of them has a middle
// one.
pub data Patch { cells: List<Cell>, hoofprint: Int }
  where cells.size % 2 == 1 and 1 <= hoofprint <= 7

// How many of the cells can be on the other side of a threshold from the hoofprint.
pub fn Patch.room(self) -> Int { @cells.size / 2 }

// The thresholds just below and just above the hoofprint. One that's further off can only say less.
pub fn Patch.telling_thresholds(self) -> List<Threshold> {
  claim never panics
  claim every threshold: Threshold {
    result.has(threshold) == (threshold == @hoofprint or threshold + 1 == @hoofprint)
  }

  [@hoofprint - 1, @hoofprint].filter_map(below => Threshold.of(below))
}

pub fn Patch.median_in(self, crust: [Int]) -> Int { median(@cells.map(cell => crust[cell])) }

// `givens` has an item for each cell, which is its thickness if that's shown from the start.
pub data Puzzle { width: Width, patches: List<Patch>, givens: List<Int?> }
  where givens.size == width * width
    and patches.all(patch => patch.cells.all(cell => 0 <= cell < givens.size))

// The rules of the game. `crust` has a thickness for each cell.
pub fn Puzzle.is_solved_by(self, crust: [Int]) -> Bool {
  crust.size == @givens.size
    and crust.all(thickness => 1 <= thickness <= @width)
    and grid.all_cells(@width).all(cell => @givens[cell] is none or @givens[cell] == crust[cell])
    and all_lines(@width).all(line => holds_each_once(line, @width, crust))
    and @patches.all(patch => patch.median_in(crust) == patch.hoofprint)
}

fn holds_each_once(line: Line, width: Width, crust: [Int]) -> Bool {
  cells = line.cells(width)
  thicknesses(width).all(thickness => cells.count(cell => crust[cell] == thickness) == 1)
}

pub proof fn never_repeats(puzzle: Puzzle, crust: [Int], line: Line, cell: Cell) {
  require puzzle.is_solved_by(crust), all_lines(puzzle.width).has(line)
  require line.cells(puzzle.width).has(cell)
  claim every other in line.cells(puzzle.width) { other == cell or crust[other] != crust[cell] }

  prove holds_each_once(line, puzzle.width, crust)
  prove thicknesses(puzzle.width)[crust[cell] - 1] == crust[cell]
}

pub fn Puzzle.patch_of(self, cell: Cell) -> Patch? {
  @patches.first_where(patch => patch.cells.has(cell))
}

pub fn Puzzle.patch_cells(self, cell: Cell) -> List<Cell> {
  claim result.has(cell) == any patch in @patches { patch.cells.has(cell) }
  claim result.size == 0 or any patch in @patches { patch.cells == result }

  @patch_of(cell)?.cells else []
}
