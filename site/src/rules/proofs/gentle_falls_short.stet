// Proves that no run of gentle hints finishes a hard pasture, whatever order they're taken in.
//
// A hard pasture has notes that leave no gentle hint and aren't full, and never_stuck.stet shows
// that gentle hints never get past those.
import ../hints { Hint }
import ../notes { Note, first_notes, is_true_to, keeps_givens }
import ../puzzle { Puzzle }
import ./never_stuck { hints_never_run_out, is_stuck, is_stuck_beyond }
import ./runs { gentle_step_stays_level, is_run }

pub spec fn gentle_hints_never_finish(puzzle: Puzzle) -> Bool {
  every stages: List<List<Note>> {
    every hints: List<Hint> {
      if is_run(stages, hints, puzzle, :gentle) and stages[0] == first_notes(puzzle) {
        any note in stages[hints.size] { note.written is none }
      }
    }
  }
}

pub proof fn one_dead_end_stops_every_run(puzzle: Puzzle, answer: [Int]) {
  require not hints_never_run_out(puzzle, answer, :gentle)
  claim gentle_hints_never_finish(puzzle)

  prove every stages: List<List<Note>> {
    every hints: List<Hint> {
      if is_run(stages, hints, puzzle, :gentle) and stages[0] == first_notes(puzzle) {
        any note in stages[hints.size] { note.written is none }
      }
    }
  } by {
    run_is_unfinished(stages, hints, puzzle, answer)
  }
}

proof fn run_is_unfinished(stages: [List<Note>], hints: [Hint], puzzle: Puzzle, crust: [Int]) {
  require not hints_never_run_out(puzzle, crust, :gentle)
  require is_run(stages, hints, puzzle, :gentle), stages[0] == first_notes(puzzle)
  claim any note in stages[hints.size] { note.written is none }

  prove every stuck: List<Note> {
    if is_stuck(stuck, puzzle, crust, :gentle) and keeps_givens(stuck, puzzle) {
      is_stuck_beyond(stuck, stages[hints.size], puzzle, crust, :gentle)
    }
  } by {
    run_stays_behind(stuck, stages, hints, hints.size, puzzle, crust)
  }
}

proof fn run_stays_behind(
  stuck: [Note],
  stages: [List<Note>],
  hints: [Hint],
  done: Int,
  puzzle: Puzzle,
  crust: [Int],
) {
  require is_stuck(stuck, puzzle, crust, :gentle), keeps_givens(stuck, puzzle)
  require is_run(stages, hints, puzzle, :gentle), stages[0] == first_notes(puzzle)
  require 0 <= done <= hints.size
  claim is_stuck_beyond(stuck, stages[done], puzzle, crust, :gentle)

  if done == 0 {
    // The stuck player has all of the givens.
    never_stuck.starts_behind(stuck, puzzle, crust, :gentle)
  } else {
    run_stays_behind(stuck, stages, hints, done - 1, puzzle, crust)
    gentle_step_stays_level(stages[done - 1], stages[done], hints[done - 1], puzzle, crust)
  }
}
