// Solves a puzzle by following its hints. Since no hint is ever wrong, a puzzle that can be
// finished this way has just one answer.
import ./grid
import ./hints { Confining, Forcing, Hint, Need, Placing }
import ./level { Level }
import ./median
import ./notes { Note, all_options, first_notes, is_true_to, keeps_givens }
import ./proofs/never_stuck { hints_never_run_out, is_stuck_beyond }
import ./proofs/runs { is_run }
import ./puzzle { Puzzle, never_repeats }
import ./search { next_hint }
import ./tally { holds_truth, last_room_decides, no_room_decides }

// Returns the puzzle's one answer, or none if this level's hints run out before the grid is full.
pub fn solve(puzzle: Puzzle, level: Level) -> List<Int>? {
  claim if result is some(answer) { has_only_answer(puzzle, answer) }
  claim if result is some(answer) { hints_never_run_out(puzzle, answer, level) }

  var notes = first_notes(puzzle)
  follow_hints(puzzle, edit notes, level)
  if notes.any(note => note.written is none) { return none }
  answer = notes.map(note => note.written else panic("every cell is written"))
  if not puzzle.is_solved_by(answer) { return none }

  // A player who was stuck would be at least as far on as this, and this is the end.
  prove every stuck: List<Note> {
    if never_stuck.is_stuck(stuck, puzzle, answer, level) and keeps_givens(stuck, puzzle) {
      every note in stuck { note.written is not none }
    }
  } by {
    never_stuck.starts_behind(stuck, puzzle, answer, level)

    // None of the hints that were followed got past them.
    prove is_stuck_beyond(stuck, notes, puzzle, answer, level)
  }

  answer
}

pub spec fn has_only_answer(puzzle: Puzzle, answer: [Int]) -> Bool {
  puzzle.is_solved_by(answer) and every crust: List<Int> {
    if puzzle.is_solved_by(crust) { crust == answer }
  }
}

// Whether the gentle hints come to an end before the grid is full.
pub fn needs_hard_step(puzzle: Puzzle) -> Bool {
  claim every crust: List<Int> {
    if result and puzzle.is_solved_by(crust) { not hints_never_run_out(puzzle, crust, :gentle) }
  }

  var notes = first_notes(puzzle)
  follow_hints(puzzle, edit notes, :gentle)
  keeps_givens(notes, puzzle)
    and next_hint(puzzle, notes, :gentle) is none
    and notes.any(note => note.written is none)
}

// Applies hints until there are no more, and returns them.
pub fn follow_hints(puzzle: Puzzle, edit notes: [Note], level: Level) -> ignorable List<Hint> {
  require notes.size == puzzle.givens.size
  claim every crust: List<Int> {
    if is_true_to(old notes, puzzle, crust) { is_true_to(notes, puzzle, crust) }
  }

  claim every stuck: List<Note> {
    every crust: List<Int> {
      if is_stuck_beyond(stuck, old notes, puzzle, crust, level) {
        is_stuck_beyond(stuck, notes, puzzle, crust, level)
      }
    }
  }

  claim any stages: List<List<Note>> {
    is_run(stages, result, puzzle, level) and stages[0] == old notes
  }

  var followed = List<Hint>()

  // The last claim says that the hints make a run, and these are that run's stages: the notes at
  // the start, and after each hint. Only the proof has them, so they cost nothing when this runs.
  spec var passed: List<List<Note>> = [notes]

  // Each hint uses up an option, unless the puzzle has no answer.
  for _ in 0..notes.size * puzzle.width {
    // No answer is ever ruled out.
    invariant every crust: List<Int> {
      if is_true_to(old notes, puzzle, crust) { is_true_to(notes, puzzle, crust) }
    }

    // Nor do the hints ever get past a player who's stuck.
    invariant every stuck: List<Note> {
      every crust: List<Int> {
        if is_stuck_beyond(stuck, old notes, puzzle, crust, level) {
          is_stuck_beyond(stuck, notes, puzzle, crust, level)
        }
      }
    }

    invariant passed.size == followed.size + 1
      and passed[0] == old notes
      and passed[followed.size] == notes
    invariant is_run(passed, followed, puzzle, level)

    hint = next_hint(puzzle, notes, level) else break
    spec before = notes
    hint.apply(edit notes)
    prove every crust: List<Int> {
      if is_true_to(before, puzzle, crust) { is_true_to(notes, puzzle, crust) }
    } by {
      if is_true_to(before, puzzle, crust) { hint_is_right(puzzle, before, crust, hint) }
    }

    prove every stuck: List<Note> {
      every crust: List<Int> {
        if is_stuck_beyond(stuck, before, puzzle, crust, level) {
          is_stuck_beyond(stuck, notes, puzzle, crust, level)
        }
      }
    } by {
      never_stuck.stays_behind(stuck, before, notes, puzzle, crust, level, hint)
    }

    followed.push(hint)
    spec passed = passed + [notes]
  }

  followed
}

// Unless the player has made a mistake, whatever a hint says is true of every answer.
pub proof fn hint_is_right(puzzle: Puzzle, notes: [Note], crust: [Int], hint: Hint) {
  require is_true_to(notes, puzzle, crust),
    hint.is_justified(puzzle, all_options(notes, puzzle.width))
  claim hint.is_true_of(crust)

  spec options = all_options(notes, puzzle.width)
  tally.all_options_hold_the_truth(puzzle, notes, crust)
  match hint {
    :place(placing) => placing_is_right(puzzle, options, crust, placing)
    :force(forcing) => forcing_is_right(puzzle, options, crust, forcing)
    :confine(confining) => confining_is_right(puzzle, options, crust, confining)
    :spoken_for(forcing, need) => spoken_for_is_right(puzzle, options, crust, forcing, need)
  }
}

pub proof fn placing_is_right(
  puzzle: Puzzle,
  options: [List<Int>],
  crust: [Int],
  placing: Placing,
) {
  require puzzle.is_solved_by(crust),
    holds_truth(options, crust),
    placing.is_justified(puzzle, options)
  claim crust[placing.cell] == placing.thickness

  match placing.reason {
    :last_option => {}
    :only_place_in(line) => {
      prove grid.thicknesses(puzzle.width)[placing.thickness - 1] == placing.thickness
      prove any cell in line.cells(puzzle.width) { crust[cell] == placing.thickness }
    }
    :only_place_for_hoofprint(patch) => {
      // A median is always one of the values.
      prove any cell in patch.cells { crust[cell] == placing.thickness }
    }
  }
}

proof fn forcing_is_right(puzzle: Puzzle, options: [List<Int>], crust: [Int], forcing: Forcing) {
  require puzzle.is_solved_by(crust),
    holds_truth(options, crust),
    forcing.is_justified(puzzle, options)
  claim Hint.force(forcing).is_true_of(crust)

  hints.room_is_counted(forcing, 0, puzzle, options)
  prove every cell in forcing.cells {
    0 <= cell < crust.size and median.side_of(crust[cell], forcing.threshold) == forcing.side
  } by {
    no_room_decides(forcing.patch, options, crust, forcing.threshold, cell)
  }
}

proof fn spoken_for_is_right(
  puzzle: Puzzle,
  options: [List<Int>],
  crust: [Int],
  forcing: Forcing,
  need: Need,
) {
  require puzzle.is_solved_by(crust),
    holds_truth(options, crust),
    forcing.is_justified_by(need, puzzle, options)
  claim Hint.spoken_for(forcing, need).is_true_of(crust)

  need_is_met(puzzle, options, crust, need)
  hints.room_is_counted(forcing, 1, puzzle, options)
  if need.places.first_where(cell => crust[cell] == need.thickness) is some(taker) {
    prove every cell in forcing.cells {
      0 <= cell < crust.size and median.side_of(crust[cell], forcing.threshold) == forcing.side
    } by {
      prove need.places.has(taker) and not need.places.has(cell)
      prove forcing.patch.cells.has(taker) and notes.tint(options[taker], forcing.threshold) is none
      prove forcing.patch.cells.has(cell) and notes.tint(options[cell], forcing.threshold) is none
      last_room_decides(forcing.patch, options, crust, forcing.threshold, taker, cell)
    }
  }
}

proof fn need_is_met(puzzle: Puzzle, options: [List<Int>], crust: [Int], need: Need) {
  require puzzle.is_solved_by(crust),
    holds_truth(options, crust),
    need.is_real(puzzle.width, options)
  claim any cell in need.places { crust[cell] == need.thickness }

  prove grid.thicknesses(puzzle.width)[need.thickness - 1] == need.thickness
  prove any cell in need.line.cells(puzzle.width) { crust[cell] == need.thickness }
}

proof fn confining_is_right(
  puzzle: Puzzle,
  options: [List<Int>],
  crust: [Int],
  confining: Confining,
) {
  require puzzle.is_solved_by(crust),
    holds_truth(options, crust),
    confining.is_justified(puzzle, options)
  claim Hint.confine(confining).is_true_of(crust)

  // The patch has its median somewhere in the line, which only has it once.
  spec patch = confining.patch
  prove any cell in patch.cells { crust[cell] == patch.hoofprint }
  if patch.cells.first_where(cell => crust[cell] == patch.hoofprint) is some(middle) {
    never_repeats(puzzle, crust, confining.line, middle)
  }
}
