// Searches for the two hard steps, Confined and Spoken for.
import ./grid { Cell, Line, Width, all_lines, thicknesses }
import ./hints { Confining, Forcing, Need, room_is_counted }
import ./median { Threshold, side_of }
import ./puzzle { Patch, Puzzle }
import ./tally { Tally, count_up }

pub fn find_confined(puzzle: Puzzle, options: [List<Int>]) -> Confining? {
  require options.size == puzzle.givens.size
  claim if result is some(confining) {
    confining.is_justified(puzzle, options) and confining.cells.size > 0
  }

  claim if result is none {
    every confining: Confining {
      if confining.is_justified(puzzle, options) { confining.cells.size == 0 }
    }
  }

  for done, patch in puzzle.patches {
    invariant every earlier in puzzle.patches[..done] {
      every line in all_lines(puzzle.width) {
        shut_out(earlier, line.cells(puzzle.width), options).size == 0
      }
    }

    for line in all_lines(puzzle.width) {
      cells = shut_out(patch, line.cells(puzzle.width), options)
      if not cells.is_empty() { return Confining { patch, line, cells } }
    }
  }

  prove every confining: Confining {
    if confining.is_justified(puzzle, options) { confining.cells.size == 0 }
  } by {
    if confining.cells.size > 0 {
      spec cells = shut_out(confining.patch, confining.line.cells(puzzle.width), options)
      prove cells.has(confining.cells[0])
    }
  }

  none
}

// The cells along a line that lose the hoofprint's value, if the patch can only have it there.
fn shut_out(patch: Patch, along: [Cell], options: [List<Int>]) -> List<Cell> {
  require every cell in patch.cells { 0 <= cell < options.size }
  require every cell in along { 0 <= cell < options.size }
  claim never panics

  if patch.cells.any(cell => options[cell].has(patch.hoofprint) and not along.has(cell)) {
    return []
  }

  along.filter(cell => options[cell].has(patch.hoofprint) and not patch.cells.has(cell))
}

pub fn find_spoken_for(puzzle: Puzzle, options: [List<Int>]) -> (Forcing, Need)? {
  require options.size == puzzle.givens.size
  claim if result is some((forcing, need)) {
    forcing.is_justified_by(need, puzzle, options) and forcing.cells.size > 0
  }

  claim if result is none {
    every forcing: Forcing {
      every need: Need {
        if forcing.is_justified_by(need, puzzle, options) { forcing.cells.size == 0 }
      }
    }
  }

  needs = all_needs(puzzle.width, options)
  for done, patch in puzzle.patches {
    invariant every earlier in puzzle.patches[..done] {
      every threshold in earlier.telling_thresholds() {
        is_not_spoken_for(count_up(earlier, options, threshold), threshold, needs)
      }
    }

    for threshold in patch.telling_thresholds() {
      tally = count_up(patch, options, threshold)
      if tally.room_left() != 1 { continue }
      need = needs.first_where(it => takes_room_from_some(it, tally, threshold)) else continue
      cells = tally.undecided.filter(cell => not need.places.has(cell))
      return (Forcing { patch, threshold, side: tally.side, cells }, need)
    }
  }

  prove every forcing: Forcing {
    every need: Need {
      if forcing.is_justified_by(need, puzzle, options) { forcing.cells.size == 0 }
    }
  } by {
    if forcing.cells.size > 0 {
      spec tally = count_up(forcing.patch, options, forcing.threshold)
      room_is_counted(forcing, 1, puzzle, options)
      prove tally.undecided.has(forcing.cells[0])
      prove thicknesses(puzzle.width)[need.thickness - 1] == need.thickness
      prove need == need_for(need.line, need.thickness, puzzle.width, options)
      prove needs.has(need)
      prove takes_room_from_some(need, tally, forcing.threshold)
      prove is_not_spoken_for(tally, forcing.threshold, needs)
    }
  }

  none
}

fn all_needs(width: Width, options: [List<Int>]) -> List<Need> {
  require options.size == width * width
  claim every need in result { need.is_real(width, options) }
  claim every line in all_lines(width) {
    every thickness in thicknesses(width) { result.has(need_for(line, thickness, width, options)) }
  }

  all_lines(width).flat_map(line => {
    thicknesses(width).map(thickness => { need_for(line, thickness, width, options) })
  })
}

pub fn need_for(line: Line, thickness: Int, width: Width, options: [List<Int>]) -> Need {
  require options.size == width * width, 0 <= line.index < width
  claim never panics

  Need { line, thickness, places: line.cells(width).filter(cell => options[cell].has(thickness)) }
}

// Whether the need has to be met across the threshold by an undecided cell, and there are others
// that can't meet it.
fn takes_room_from_some(need: Need, tally: Tally, threshold: Threshold) -> Bool {
  side_of(need.thickness, threshold) != tally.side
    and need.places.all(cell => tally.undecided.has(cell))
    and tally.undecided.any(cell => not need.places.has(cell))
}

spec fn is_not_spoken_for(tally: Tally, threshold: Threshold, needs: [Need]) -> Bool {
  tally.room_left() != 1 or every need in needs { not takes_room_from_some(need, tally, threshold) }
}
