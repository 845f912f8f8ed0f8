// Searches for the four gentle steps.
import ./grid { Cell, all_lines }
import ./hints { Area, Forcing, Hint, Placing, is_only_place }
import ./median { Threshold }
import ./notes { Note }
import ./puzzle { Patch, Puzzle }
import ./tally { count_up }

pub fn find_gentle_hint(puzzle: Puzzle, notes: [Note], options: [List<Int>], area: Area) -> Hint? {
  require notes.size == puzzle.givens.size, options.size == notes.size
  claim if result is some(hint) {
    hint.level() == :gentle
      and hint.is_justified(puzzle, options)
      and hint.is_new(notes)
      and hint.reaches(area)
  }

  claim if result is none {
    every hint: Hint {
      if hint.level() == :gentle and hint.is_justified(puzzle, options) {
        not (hint.is_new(notes) and hint.reaches(area))
      }
    }
  }

  if find_last_option(puzzle, notes, options, area) is some(placing) { return :place(placing) }
  if find_full_patch(puzzle, options, area) is some(forcing) { return :force(forcing) }
  if find_place_for_hoofprint(puzzle, notes, options, area) is some(placing) {
    return :place(placing)
  }

  if find_place_in_line(puzzle, notes, options, area) is some(placing) { return :place(placing) }

  prove every hint: Hint {
    if hint.level() == :gentle and hint.is_justified(puzzle, options) {
      not (hint.is_new(notes) and hint.reaches(area))
    }
  } by {
    match hint {
      :confine(_) | :spoken_for(_, _) => {}
      :force(forcing) => {
        if forcing.cells.first_where(it => area.has(it)) is some(cell) {
          prove count_up(forcing.patch, options, forcing.threshold).undecided.has(cell)
        }
      }
      :place(placing) => match placing.reason {
        :last_option => {}
        :only_place_in(line) => {
          prove has_nothing_to_place(
            placing.thickness,
            line.cells(puzzle.width),
            notes,
            options,
            area,
          )
        }
        :only_place_for_hoofprint(patch) => {
          prove has_nothing_to_place(patch.hoofprint, patch.cells, notes, options, area)
        }
      }
    }
  }

  none
}

fn find_last_option(puzzle: Puzzle, notes: [Note], options: [List<Int>], area: Area) -> Placing? {
  claim if result is some(placing) {
    placing.is_justified(puzzle, options) and placing.is_new(notes) and area.has(placing.cell)
  }

  claim if result is none {
    every cell in 0..puzzle.givens.size {
      notes[cell].written is not none or options[cell].size != 1 or not area.has(cell)
    }
  }

  for cell in 0..puzzle.givens.size {
    if notes[cell].written is none and options[cell] is [thickness] and area.has(cell) {
      return Placing { cell, thickness, reason: :last_option }
    }
  }

  none
}

fn find_full_patch(puzzle: Puzzle, options: [List<Int>], area: Area) -> Forcing? {
  require options.size == puzzle.givens.size
  claim if result is some(forcing) {
    forcing.is_justified(puzzle, options) and area.has_any(forcing.cells)
  }

  claim if result is none {
    every patch in puzzle.patches {
      every threshold in patch.telling_thresholds() {
        not is_full_and_undecided(patch, options, threshold, area)
      }
    }
  }

  for patch in puzzle.patches {
    for threshold in patch.telling_thresholds() {
      tally = count_up(patch, options, threshold)
      if tally.room_left() == 0 and area.has_any(tally.undecided) {
        prove patch.cells.count(
          cell => notes.tint(options[cell], threshold) == tally.side.opposite()
        ) == tally.across.size
        return Forcing { patch, threshold, side: tally.side, cells: tally.undecided }
      }
    }
  }

  none
}

fn find_place_for_hoofprint(
  puzzle: Puzzle,
  notes: [Note],
  options: [List<Int>],
  area: Area,
) -> Placing? {
  claim if result is some(placing) {
    placing.is_justified(puzzle, options) and placing.is_new(notes) and area.has(placing.cell)
  }

  claim if result is none {
    every patch in puzzle.patches {
      has_nothing_to_place(patch.hoofprint, patch.cells, notes, options, area)
    }
  }

  for patch in puzzle.patches {
    cell = only_place(patch.hoofprint, patch.cells, options) else continue
    if notes[cell].written is none and area.has(cell) {
      return Placing { cell, thickness: patch.hoofprint, reason: :only_place_for_hoofprint(patch) }
    }
  }

  none
}

fn find_place_in_line(puzzle: Puzzle, notes: [Note], options: [List<Int>], area: Area) -> Placing? {
  claim if result is some(placing) {
    placing.is_justified(puzzle, options) and placing.is_new(notes) and area.has(placing.cell)
  }

  claim if result is none {
    every line in all_lines(puzzle.width) {
      every thickness in 1..=puzzle.width {
        has_nothing_to_place(thickness, line.cells(puzzle.width), notes, options, area)
      }
    }
  }

  for line in all_lines(puzzle.width) {
    cells = line.cells(puzzle.width)
    for thickness in 1..=puzzle.width {
      cell = only_place(thickness, cells, options) else continue
      if notes[cell].written is none and area.has(cell) {
        return Placing { cell, thickness, reason: :only_place_in(line) }
      }
    }
  }

  none
}

fn only_place(thickness: Int, cells: [Cell], options: [List<Int>]) -> Cell? {
  claim every cell: Cell {
    (result == cell) == is_only_place(thickness, cell, cells, options)
  }

  cell = try cells.first_where(other => options[other].has(thickness))
  if cells.all(other => other == cell or not options[other].has(thickness)) { cell } else { none }
}

spec fn is_full_and_undecided(
  patch: Patch,
  options: [List<Int>],
  threshold: Threshold,
  area: Area,
) -> Bool {
  tally = count_up(patch, options, threshold)
  tally.room_left() == 0 and area.has_any(tally.undecided)
}

spec fn has_nothing_to_place(
  thickness: Int,
  cells: [Cell],
  notes: [Note],
  options: [List<Int>],
  area: Area,
) -> Bool {
  every cell in cells {
    if is_only_place(thickness, cell, cells, options) and area.has(cell) {
      0 <= cell < notes.size and notes[cell].written is not none
    }
  }
}
