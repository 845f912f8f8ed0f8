// What a run of hints is, and the proof that a gentle step doesn't change where a run gets stuck.
import ../hints { Hint }
import ../level { Level }
import ../notes { Note, is_true_to }
import ../puzzle { Puzzle }
import ../search { next_hint }
import ../solver
import ./never_stuck { is_stuck_beyond }

// Whether `stages` are the notes before these hints, and after each of them.
pub spec fn is_run(stages: [List<Note>], taken: [Hint], puzzle: Puzzle, level: Level) -> Bool {
  stages.size == taken.size + 1
    and every at, hint in taken { is_step(stages[at], stages[at + 1], hint, puzzle, level) }
}

// A step follows any gentle hint. At the hard level, it may follow the usual hard one instead.
pub spec fn is_step(
  before: [Note],
  after: [Note],
  hint: Hint,
  puzzle: Puzzle,
  level: Level,
) -> Bool {
  before.size == puzzle.givens.size
    and after.size == before.size
    and hint.is_offered(puzzle, before, level)
    and (hint.level() == :gentle or next_hint(puzzle, before, :hard) == hint)
    and every cell in 0..after.size { after[cell] == hint.effect_on(cell, before[cell]) }
}

// Whether both are right, and gentle hints would take them just as far.
pub spec fn are_level(ours: [Note], theirs: [Note], puzzle: Puzzle, crust: [Int]) -> Bool {
  is_true_to(ours, puzzle, crust)
    and is_true_to(theirs, puzzle, crust)
    and every stuck: List<Note> {
      is_stuck_beyond(stuck, ours, puzzle, crust, :gentle)
        == is_stuck_beyond(stuck, theirs, puzzle, crust, :gentle)
    }
}

pub proof fn gentle_step_stays_level(
  before: [Note],
  after: [Note],
  hint: Hint,
  puzzle: Puzzle,
  crust: [Int],
) {
  require is_true_to(before, puzzle, crust), is_step(before, after, hint, puzzle, :gentle)
  claim are_level(before, after, puzzle, crust)

  step_loses_nothing(before, after, hint, puzzle, crust)
  prove every stuck: List<Note> {
    if is_stuck_beyond(stuck, before, puzzle, crust, :gentle) {
      is_stuck_beyond(stuck, after, puzzle, crust, :gentle)
    }
  } by {
    never_stuck.stays_behind(stuck, before, after, puzzle, crust, :gentle, hint)
  }
}

pub proof fn step_loses_nothing(
  before: [Note],
  after: [Note],
  hint: Hint,
  puzzle: Puzzle,
  crust: [Int],
) {
  require is_true_to(before, puzzle, crust), is_step(before, after, hint, puzzle, :hard)
  claim is_true_to(after, puzzle, crust)
  claim every stuck: List<Note> {
    if is_stuck_beyond(stuck, after, puzzle, crust, :gentle) {
      is_stuck_beyond(stuck, before, puzzle, crust, :gentle)
    }
  }

  solver.hint_is_right(puzzle, before, crust, hint)
}
