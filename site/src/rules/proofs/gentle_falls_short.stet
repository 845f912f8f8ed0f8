// Proves that no run of gentle hints finishes a hard pasture, whatever order they're taken in.
//
// A hard pasture has notes that leave no gentle hint and aren't full, and never_stuck.stet shows
// that gentle hints never get past those.
import ./never_stuck { hints_never_run_out, is_stuck, is_stuck_beyond }
import ../hints { Hint }
import ../notes { Note, first_notes, is_true_to, keeps_givens }
import ../puzzle { Puzzle }
import ../solver

pub spec fn gentle_hints_never_finish(puzzle: Puzzle) -> Bool {
  every stages: List<List<Note>> {
    every hints: List<Hint> {
      if is_gentle_run(stages, hints, puzzle) {
        any note in stages[hints.size] { note.written is none }
      }
    }
  }
}

// Whether `stages` are the notes at the start, and after each of these gentle hints.
spec fn is_gentle_run(stages: [List<Note>], hints: [Hint], puzzle: Puzzle) -> Bool {
  stages.size == hints.size + 1
    and stages[0] == first_notes(puzzle)
    and every at, hint in hints { is_gentle_step(stages[at], stages[at + 1], hint, puzzle) }
}

spec fn is_gentle_step(before: [Note], after: [Note], hint: Hint, puzzle: Puzzle) -> Bool {
  before.size == puzzle.givens.size
    and after.size == before.size
    and hint.is_offered(puzzle, before, :gentle)
    and every cell in 0..after.size { after[cell] == hint.effect_on(cell, before[cell]) }
}

pub proof fn one_dead_end_stops_every_run(puzzle: Puzzle, answer: [Int]) {
  require not hints_never_run_out(puzzle, answer, :gentle)
  claim gentle_hints_never_finish(puzzle)

  prove every stages: List<List<Note>> {
    every hints: List<Hint> {
      if is_gentle_run(stages, hints, puzzle) {
        any note in stages[hints.size] { note.written is none }
      }
    }
  } by {
    run_is_unfinished(stages, hints, puzzle, answer)
  }
}

proof fn run_is_unfinished(stages: [List<Note>], hints: [Hint], puzzle: Puzzle, crust: [Int]) {
  require not hints_never_run_out(puzzle, crust, :gentle), is_gentle_run(stages, hints, puzzle)
  claim any note in stages[hints.size] { note.written is none }

  prove every stuck: List<Note> {
    if is_stuck(stuck, puzzle, crust, :gentle) and keeps_givens(stuck, puzzle) {
      is_stuck_beyond(stuck, stages[hints.size], puzzle, crust, :gentle)
    }
  } by {
    run_stays_behind(stuck, stages, hints, hints.size, puzzle, crust)
  }
}

proof fn run_stays_behind(
  stuck: [Note],
  stages: [List<Note>],
  hints: [Hint],
  done: Int,
  puzzle: Puzzle,
  crust: [Int],
) {
  require is_stuck(stuck, puzzle, crust, :gentle), keeps_givens(stuck, puzzle)
  require is_gentle_run(stages, hints, puzzle), 0 <= done <= hints.size
  claim is_stuck_beyond(stuck, stages[done], puzzle, crust, :gentle)

  if done == 0 {
    // The stuck player has all of the givens.
    never_stuck.starts_behind(stuck, puzzle, crust, :gentle)
  } else {
    run_stays_behind(stuck, stages, hints, done - 1, puzzle, crust)
    step_stays_behind(stuck, stages[done - 1], stages[done], hints[done - 1], puzzle, crust)
  }
}

proof fn step_stays_behind(
  stuck: [Note],
  before: [Note],
  after: [Note],
  hint: Hint,
  puzzle: Puzzle,
  crust: [Int],
) {
  require is_stuck_beyond(stuck, before, puzzle, crust, :gentle),
    is_gentle_step(before, after, hint, puzzle)
  claim is_stuck_beyond(stuck, after, puzzle, crust, :gentle)

  solver.hint_is_right(puzzle, before, crust, hint)
  never_stuck.stays_behind(stuck, before, after, puzzle, crust, :gentle, hint)
}
