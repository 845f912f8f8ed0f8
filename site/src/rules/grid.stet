// The square of cells, and its rows and columns.

pub type Width = Int where 4 <= it <= 7

// Cells are numbered from 0, in reading order.
pub type Cell = Int

pub type Direction = row | column

// A row or a column.
pub data Line { direction: Direction, index: Int }

pub fn row_of(cell: Cell, width: Width) -> Line { Line { direction: :row, index: cell / width } }

pub fn column_of(cell: Cell, width: Width) -> Line {
  Line { direction: :column, index: cell % width }
}

pub fn all_cells(width: Width) -> List<Cell> { List.filled_by(width * width, cell => cell) }

pub fn all_lines(width: Width) -> List<Line> {
  List.filled_by(width, index => Line { direction: :row, index })
    + List.filled_by(width, index => Line { direction: :column, index })
}

pub fn thicknesses(width: Width) -> List<Int> { List.filled_by(width, index => index + 1) }

pub fn Line.cells(self, width: Width) -> List<Cell> {
  require 0 <= @index < width
  claim result.size == width
  claim every cell in result { 0 <= cell < width * width }
  claim every cell in result {
    self == row_of(cell, width) or self == column_of(cell, width)
  }

  match @direction {
    :row => List.filled_by(width, step => @index * width + step)
    :column => List.filled_by(width, step => step * width + @index)
  }
}

pub proof fn lines_cross_at(cell: Cell, width: Width) {
  require 0 <= cell < width * width
  claim all_lines(width).has(row_of(cell, width)) and all_lines(width).has(column_of(cell, width))
  claim row_of(cell, width).cells(width).has(cell) and column_of(cell, width).cells(width).has(cell)

  prove all_lines(width)[cell / width] == row_of(cell, width)
  prove all_lines(width)[width + cell % width] == column_of(cell, width)
  prove row_of(cell, width).cells(width)[cell % width] == cell

  // The column has it too, as many steps down as its row.
  prove column_of(cell, width).cells(width)[cell / width] == cell
}

pub spec fn share_a_line(a: Cell, b: Cell, width: Width) -> Bool {
  a / width == b / width or a % width == b % width
}

pub proof fn lines_hold_their_cells(cell: Cell, width: Width) {
  require 0 <= cell < width * width
  claim every other in 0..width * width {
    share_a_line(cell, other, width)
      == (row_of(cell, width).cells(width).has(other)
        or column_of(cell, width).cells(width).has(other))
  } by {
    lines_cross_at(other, width)
  }
}

// The cell that's so many rows down and columns across, or none if that's off the grid.
pub fn step_from(cell: Cell, down: Int, across: Int, width: Width) -> Cell? {
  (row, column) = (cell / width + down, cell % width + across)
  if 0 <= row < width and 0 <= column < width { row * width + column } else { none }
}

expect row_of(7, 5).cells(5) == [5, 6, 7, 8, 9]
expect column_of(7, 5).cells(5) == [2, 7, 12, 17, 22]
expect all_lines(4).size == 8
expect step_from(7, 1, -1, 5) == 11
expect step_from(4, 0, 1, 5) is none and step_from(2, -1, 0, 5) is none
