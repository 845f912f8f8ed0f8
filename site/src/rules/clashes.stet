// Broken rules that anyone could see on the grid. These don't look at the answer, so they give
// nothing away.
import ./grid { Cell, Width, all_cells, column_of, row_of }
import ./median { Threshold, side_of }
import ./notes { Note, all_options, options_at, is_true_to }
import ./puzzle { Patch, Puzzle, never_repeats }
import ./tally { count_up }

pub data Clashes {
  // Cells whose number is written again in their row or column.
  repeated: List<Cell>,
  // Empty cells that have no options left.
  stuck: List<Cell>,
  // Patches with more cells on one side of their hoofprint than there's room for.
  crowded: List<Patch>,
}

pub fn find_clashes(puzzle: Puzzle, notes: [Note]) -> Clashes {
  claim every cell in 0..notes.size {
    result.repeated.has(cell) == is_written_again(cell, notes, puzzle.width)
  }

  claim every cell in 0..notes.size {
    result.stuck.has(cell) == options_at(cell, notes, puzzle.width).is_empty()
  }

  claim every patch in puzzle.patches {
    result.crowded.has(patch) == is_overfull(patch, all_options(notes, puzzle.width))
  }

  cells = all_cells(puzzle.width)
  options = all_options(notes, puzzle.width)
  Clashes {
    repeated: cells.filter(cell => is_repeated(cell, notes, puzzle.width)),
    stuck: cells.filter(cell => options[cell].is_empty()),
    crowded: puzzle.patches.filter(patch => is_crowded(patch, options)),
  }
}

// Unless the player has made a mistake, nothing is shown in red.
pub proof fn right_notes_never_clash(puzzle: Puzzle, notes: [Note], crust: [Int]) {
  require is_true_to(notes, puzzle, crust)
  claim if find_clashes(puzzle, notes) returns found { found.is_empty() }

  spec options = all_options(notes, puzzle.width)
  tally.all_options_hold_the_truth(puzzle, notes, crust)
  prove every cell in 0..notes.size { not is_repeated(cell, notes, puzzle.width) } by {
    grid.lines_cross_at(cell, puzzle.width)
    never_repeats(puzzle, crust, row_of(cell, puzzle.width), cell)

    // The same goes for the column.
    never_repeats(puzzle, crust, column_of(cell, puzzle.width), cell)
  }

  prove every patch in puzzle.patches {
    every threshold: Threshold { count_up(patch, options, threshold).room_left() >= 0 }
  } by {
    tally.never_overflows(patch, options, crust, threshold)
  }
}

spec fn Clashes.is_empty(self) -> Bool {
  @repeated.size == 0 and @stuck.size == 0 and @crowded.size == 0
}

fn is_repeated(cell: Cell, notes: [Note], width: Width) -> Bool {
  require notes.size == width * width, 0 <= cell < notes.size
  claim result == is_written_again(cell, notes, width)

  proof grid.lines_hold_their_cells(cell, width)
  number = notes[cell].written else return false
  crossing = row_of(cell, width).cells(width) + column_of(cell, width).cells(width)
  crossing.any(other => other != cell and notes[other].written == number)
}

spec fn is_written_again(cell: Cell, notes: [Note], width: Width) -> Bool {
  notes[cell].written is not none and any other in 0..notes.size {
    other != cell
      and grid.share_a_line(cell, other, width)
      and notes[other].written == notes[cell].written
  }
}

fn is_crowded(patch: Patch, options: [List<Int>]) -> Bool {
  require every cell in patch.cells { 0 <= cell < options.size }
  claim result == is_overfull(patch, options)

  prove every threshold: Threshold {
    (count_up(patch, options, threshold).room_left() < 0)
      == is_mostly_across(patch, options, threshold)
  }

  patch.telling_thresholds().any(threshold => count_up(patch, options, threshold).room_left() < 0)
}

// Whether more than half of the cells are sure to be below the hoofprint, or sure to be above it.
spec fn is_overfull(patch: Patch, options: [List<Int>]) -> Bool {
  any threshold in patch.telling_thresholds() { is_mostly_across(patch, options, threshold) }
}

spec fn is_mostly_across(patch: Patch, options: [List<Int>], threshold: Threshold) -> Bool {
  across = side_of(patch.hoofprint, threshold).opposite()
  2 * patch.cells.count(cell => notes.tint(options[cell], threshold) == across) > patch.cells.size
}
