// Broken rules that anyone could see on the grid. These don't look at the answer, so they give
// nothing away.
import ./grid { Cell, Width, all_cells, column_of, row_of }
import ./notes { Note, all_options }
import ./puzzle { Patch, Puzzle }
import ./tally { count_up }

pub data Clashes {
  // Cells whose number is written again in their row or column.
  repeated: List<Cell>,
  // Empty cells that have no options left.
  stuck: List<Cell>,
  // Patches with more cells on one side of their hoofprint than there's room for.
  crowded: List<Patch>,
}

pub fn find_clashes(puzzle: Puzzle, notes: [Note]) -> Clashes {
  cells = all_cells(puzzle.width)
  options = all_options(notes, puzzle.width)
  Clashes {
    repeated: cells.filter(cell => is_repeated(cell, notes, puzzle.width)),
    stuck: cells.filter(cell => options[cell].is_empty()),
    crowded: puzzle.patches.filter(patch => is_crowded(patch, options)),
  }
}

fn is_repeated(cell: Cell, notes: [Note], width: Width) -> Bool {
  number = notes[cell].written else return false
  crossing = row_of(cell, width).cells(width) + column_of(cell, width).cells(width)
  crossing.any(other => other != cell and notes[other].written == number)
}

fn is_crowded(patch: Patch, options: [List<Int>]) -> Bool {
  patch.telling_thresholds().any(threshold => count_up(patch, options, threshold).room_left() < 0)
}
