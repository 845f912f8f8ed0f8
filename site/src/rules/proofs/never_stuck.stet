// Proves that right notes never cost the player a hint.
//
// Suppose that a player's notes are right, and leave no hint. Start again from the givens, and
// follow the hints. Each of them can only tell you what that player already knows, or it would be a
// hint for them too. So if the hints fill your grid, the player's was already full.
import ../grid { Cell, Width }
import ../hard_search { need_for }
import ../hints { Confining, Forcing, Hint, Placing, leaves_no_hint }
import ../level { Level }
import ../median { Side, Threshold }
import ../notes { Note, all_options, could_be, first_notes, is_true_to, keeps_givens, tint }
import ../puzzle { Puzzle }
import ../solver
import ../tally { count_up, holds_truth }

pub spec fn hints_never_run_out(puzzle: Puzzle, answer: [Int], level: Level) -> Bool {
  every stuck: List<Note> {
    if is_stuck(stuck, puzzle, answer, level) and keeps_givens(stuck, puzzle) {
      every note in stuck { note.written is not none }
    }
  }
}

pub spec fn is_stuck(notes: [Note], puzzle: Puzzle, crust: [Int], level: Level) -> Bool {
  is_true_to(notes, puzzle, crust) and leaves_no_hint(puzzle, notes, level)
}

// Whether `stuck` is stuck, and has all that `notes` has written or ruled out.
pub spec fn is_stuck_beyond(
  stuck: [Note],
  notes: [Note],
  puzzle: Puzzle,
  crust: [Int],
  level: Level,
) -> Bool {
  is_stuck(stuck, puzzle, crust, level)
    and is_true_to(notes, puzzle, crust)
    and every cell in 0..stuck.size { knows(stuck, cell, notes[cell], puzzle) }
}

spec fn knows(stuck: [Note], cell: Cell, note: Note, puzzle: Puzzle) -> Bool {
  if note.written is not none { return stuck[cell].written is not none }
  every thickness in 1..=puzzle.width {
    if could_be(thickness, cell, stuck, puzzle.width) { note.allows(thickness) }
  }
}

pub proof fn starts_behind(stuck: [Note], puzzle: Puzzle, crust: [Int], level: Level) {
  require is_stuck(stuck, puzzle, crust, level), keeps_givens(stuck, puzzle)
  claim is_stuck_beyond(stuck, first_notes(puzzle), puzzle, crust, level)
}

pub proof fn stays_behind(
  stuck: [Note],
  before: [Note],
  after: [Note],
  puzzle: Puzzle,
  crust: [Int],
  level: Level,
  hint: Hint,
) {
  require is_stuck_beyond(stuck, before, puzzle, crust, level), is_true_to(after, puzzle, crust)
  require hint.is_offered(puzzle, before, level)
  require every cell in 0..after.size { after[cell] == hint.effect_on(cell, before[cell]) }
  claim is_stuck_beyond(stuck, after, puzzle, crust, level)

  spec wide = all_options(before, puzzle.width)
  spec narrow = all_options(stuck, puzzle.width)
  tally.all_options_hold_the_truth(puzzle, stuck, crust)
  has_no_more_options(stuck, before, puzzle, crust, level)
  match hint {
    :place(placing) => {
      placing_still_holds(placing, narrow, wide, puzzle, crust)
      prove hint.is_justified(puzzle, narrow)
      prove stuck[placing.cell].written is not none
    }
    :force(forcing) | :spoken_for(forcing, _) => {
      solver.hint_is_right(puzzle, before, crust, hint)
      prove every cell in forcing.cells {
        tint(narrow[cell], forcing.threshold) == forcing.side
      } by {
        if tint(narrow[cell], forcing.threshold) is none {
          spec theirs = forcing_for(cell, hint, forcing, narrow, puzzle.width)
          forcing_still_holds(hint, forcing, cell, narrow, wide, puzzle, crust)
          prove theirs.is_offered(puzzle, stuck, level)
        }
      }
    }
    :confine(confining) => {
      prove every cell in confining.cells { not narrow[cell].has(confining.patch.hoofprint) } by {
        spec theirs = Hint.confine(Confining { ..confining, cells: [cell] })
        prove not theirs.is_offered(puzzle, stuck, level)
      }
    }
  }
}

// Whether each cell's options are some of those that it has in `wide`.
spec fn is_within(narrow: [List<Int>], wide: [List<Int>]) -> Bool {
  narrow.size == wide.size and every cell in 0..wide.size {
    every option in narrow[cell] { wide[cell].has(option) }
  }
}

pub proof fn has_no_more_options(
  stuck: [Note],
  before: [Note],
  puzzle: Puzzle,
  crust: [Int],
  level: Level,
) {
  require is_stuck_beyond(stuck, before, puzzle, crust, level)
  claim is_within(all_options(stuck, puzzle.width), all_options(before, puzzle.width))

  prove every cell in 0..stuck.size {
    every option: Int {
      if could_be(option, cell, stuck, puzzle.width) {
        could_be(option, cell, before, puzzle.width)
      }
    }
  } by {
    notes.options_hold_the_truth(puzzle, before, crust, cell)
  }
}

proof fn placing_still_holds(
  placing: Placing,
  narrow: [List<Int>],
  wide: [List<Int>],
  puzzle: Puzzle,
  crust: [Int],
) {
  require puzzle.is_solved_by(crust), holds_truth(narrow, crust), is_within(narrow, wide)
  require every options in narrow {
    every at in 1..options.size { options[at - 1] < options[at] }
  }

  require placing.is_justified(puzzle, wide)
  claim placing.is_justified(puzzle, narrow)

  solver.placing_is_right(puzzle, wide, crust, placing)
}

// How a player who has these options would force the cell. Their patch may be full already.
spec fn forcing_for(
  cell: Cell,
  hint: Hint,
  forcing: Forcing,
  options: [List<Int>],
  width: Width,
) -> Hint {
  theirs = Forcing { ..forcing, cells: [cell] }
  if hint is :spoken_for(_, need)
      and count_up(forcing.patch, options, forcing.threshold).room_left() > 0 {
    return :spoken_for(theirs, need_for(need.line, need.thickness, width, options))
  }

  :force(theirs)
}

proof fn forcing_still_holds(
  hint: Hint,
  forcing: Forcing,
  cell: Cell,
  narrow: [List<Int>],
  wide: [List<Int>],
  puzzle: Puzzle,
  crust: [Int],
) {
  require puzzle.is_solved_by(crust), holds_truth(narrow, crust), is_within(narrow, wide)
  require hint.forcing() == forcing, hint.is_justified(puzzle, wide), forcing.cells.has(cell)
  require tint(narrow[cell], forcing.threshold) is none
  claim forcing_for(cell, hint, forcing, narrow, puzzle.width).is_justified(puzzle, narrow)

  spec cells = forcing.patch.cells
  spec threshold = forcing.threshold
  spec across = forcing.side.opposite()
  tally.never_overflows(forcing.patch, narrow, crust, threshold)
  fills_no_less(cells, narrow, wide, threshold, across)
  if hint is :spoken_for(_, need) and count_up(forcing.patch, narrow, threshold).room_left() > 0 {
    // With no more of the room taken, each place that's left is still undecided.
    spec theirs = need_for(need.line, need.thickness, puzzle.width, narrow)
    prove every place in theirs.places { need.places.has(place) }
    prove cells.count(other => tint(narrow[other], threshold) == across)
      == cells.count(other => tint(wide[other], threshold) == across)
    prove every place in theirs.places { tint(narrow[place], threshold) is none } by {
      prove cells.has(place) and tint(wide[place], threshold) is none
      prove tint(narrow[place], threshold) != across
      prove narrow[place].has(need.thickness)
    }
  }
}

// Fewer options can only put more cells on a side.
proof fn fills_no_less(
  cells: [Cell],
  narrow: [List<Int>],
  wide: [List<Int>],
  threshold: Threshold,
  side: Side,
) {
  require is_within(narrow, wide)
  require every cell in cells { 0 <= cell < narrow.size and narrow[cell].size > 0 }

  spec before = cells.count(cell => tint(wide[cell], threshold) == side)
  spec after = cells.count(cell => tint(narrow[cell], threshold) == side)
  claim before <= after
  claim every cell in cells {
    if tint(narrow[cell], threshold) == side and tint(wide[cell], threshold) != side {
      before < after
    }
  }

  if cells.size > 0 { fills_no_less(cells[1..], narrow, wide, threshold, side) }
}
