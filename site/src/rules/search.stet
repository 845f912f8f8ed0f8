// Finds the next hint in the usual order. No search looks at the answer.
import ./gentle_search { find_gentle_hint }
import ./hard_search { find_confined, find_spoken_for }
import ./hints { Area, Hint, leaves_no_hint }
import ./level { Level }
import ./notes { Note, all_options }
import ./puzzle { Puzzle }

// Finds the simplest step that follows from the notes, and that's no harder than `level`.
pub fn next_hint(puzzle: Puzzle, notes: [Note], level: Level) -> Hint? {
  require notes.size == puzzle.givens.size
  claim if result is some(hint) {
    hint.is_offered(puzzle, notes, level) and hint.is_in_turn(puzzle, notes)
  }

  claim if result is none { leaves_no_hint(puzzle, notes, level) }

  options = all_options(notes, puzzle.width)
  if find_gentle_hint(puzzle, notes, options, :anywhere) is some(hint) { return hint }
  if level == :gentle { return none }
  if find_confined(puzzle, options) is some(confining) { return :confine(confining) }
  (forcing, need) = try find_spoken_for(puzzle, options)
  :spoken_for(forcing, need)
}

// Finds the first gentle step that changes a cell of the area.
pub fn gentle_hint_in(area: Area, puzzle: Puzzle, notes: [Note]) -> Hint? {
  require notes.size == puzzle.givens.size
  claim if result is some(hint) {
    hint.is_offered(puzzle, notes, :gentle) and hint.reaches(area)
  }

  claim if result is none {
    every hint: Hint {
      if hint.is_offered(puzzle, notes, :gentle) { not hint.reaches(area) }
    }
  }

  find_gentle_hint(puzzle, notes, all_options(notes, puzzle.width), area)
}
