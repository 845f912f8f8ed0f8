// Proves that the order of the gentle hints makes no difference to how many hard steps there are.
//
// A hard step only comes where the gentle hints run out, and never_stuck.stet shows that they run
// out with the same options in any order. The usual hard step depends on nothing but those options,
// so two runs take the same one, and go on level again.
import ../game { Advice, Game }
import ../grid { Cell }
import ../hints { Hint, leaves_no_hint }
import ../notes { Note, all_options, first_notes, is_true_to }
import ../pasture { Pasture, hard_steps }
import ../puzzle { Puzzle }
import ../search { next_hint }
import ../solver
import ./never_stuck { is_stuck_beyond }
import ./runs { are_level, gentle_step_stays_level, is_run, is_step, step_loses_nothing }

// Whatever a player selects, following Hint from the start to the win takes all of the hard steps
// that were counted when the pasture was made.
pub proof fn no_hard_step_is_lost(pasture: Pasture, stages: [List<Note>], taken: [Hint]) {
  require stages.size == taken.size + 1, stages[0] == first_notes(pasture.puzzle)
  require every at, hint in taken { follows_hint(stages[at], stages[at + 1], hint, pasture) }
  require every note in stages[taken.size] { note.written is not none }
  claim hard_count(taken) >= hard_steps(pasture.puzzle)

  prove every at, hint in taken {
    is_step(stages[at], stages[at + 1], hint, pasture.puzzle, :hard)
  } by {
    hint_is_a_step(stages[at], stages[at + 1], hint, pasture)
  }

  takes_all_that_were_counted(stages, taken, pasture.puzzle, pasture.answer)
}

// Whether Hint gives this from some cell, and `after` is what comes of following it.
spec fn follows_hint(before: [Note], after: [Note], hint: Hint, pasture: Pasture) -> Bool {
  after.size == before.size
    and (every cell in 0..after.size { after[cell] == hint.effect_on(cell, before[cell]) })
    and any played: Game {
      any selected: Cell {
        identical(played.pasture, pasture)
          and identical(played.notes[..], before)
          and played.advice_near(selected) == Advice.deduce(hint)
      }
    }
}

proof fn hint_is_a_step(before: [Note], after: [Note], hint: Hint, pasture: Pasture) {
  require follows_hint(before, after, hint, pasture)
  claim is_step(before, after, hint, pasture.puzzle, :hard)
}

proof fn takes_all_that_were_counted(
  ours: [List<Note>],
  taken: [Hint],
  puzzle: Puzzle,
  crust: [Int],
) {
  require puzzle.is_solved_by(crust),
    is_run(ours, taken, puzzle, :hard),
    ours[0] == first_notes(puzzle)
  require every note in ours[taken.size] { note.written is not none }
  claim hard_count(taken) >= hard_steps(puzzle)

  prove is_true_to(ours[0], puzzle, crust)
  prove every theirs: List<List<Note>> {
    every usual: List<Hint> {
      if is_run(theirs, usual, puzzle, :hard) and theirs[0] == first_notes(puzzle) {
        hard_count(taken) >= hard_count(usual)
      }
    }
  } by {
    prove identical(ours[0], theirs[0])
    prove are_level(ours[0], theirs[0], puzzle, crust)
    takes_no_fewer(ours, taken, 0, theirs, usual, 0, puzzle, crust)
  }
}

spec fn hard_count(taken: [Hint]) -> Int { taken.count(hint => hint.level() == :hard) }

// From level stages on, a run that fills the grid takes as many hard steps as any other.
proof fn takes_no_fewer(
  ours: [List<Note>],
  our_hints: [Hint],
  our_place: Int,
  theirs: [List<Note>],
  their_hints: [Hint],
  their_place: Int,
  puzzle: Puzzle,
  crust: [Int],
) {
  require is_run(ours, our_hints, puzzle, :hard), 0 <= our_place <= our_hints.size
  require is_run(theirs, their_hints, puzzle, :hard), 0 <= their_place <= their_hints.size
  require every note in ours[our_hints.size] { note.written is not none }
  require are_level(ours[our_place], theirs[their_place], puzzle, crust)
  claim hard_count(our_hints[our_place..]) >= hard_count(their_hints[their_place..])
  decreases our_hints.size - our_place + their_hints.size - their_place

  spec a = our_place
  spec b = their_place
  if b == their_hints.size { return }
  if their_hints[b].level() == :gentle {
    // A gentle step on either side counts for nothing, and leaves the two level.
    gentle_step_stays_level(theirs[b], theirs[b + 1], their_hints[b], puzzle, crust)
    takes_no_fewer(ours, our_hints, a, theirs, their_hints, b + 1, puzzle, crust)
  } else if a == our_hints.size {
    full_grid_leaves_no_hint(ours[a], puzzle, crust)
    dead_ends_agree(ours[a], theirs[b], puzzle, crust)
  } else if our_hints[a].level() == :gentle {
    gentle_step_stays_level(ours[a], ours[a + 1], our_hints[a], puzzle, crust)
    takes_no_fewer(ours, our_hints, a + 1, theirs, their_hints, b, puzzle, crust)
  } else {
    // Both have run out of gentle hints, so they take the same hard step.
    dead_ends_agree(ours[a], theirs[b], puzzle, crust)
    same_step_stays_level(
      ours[a],
      ours[a + 1],
      theirs[b],
      theirs[b + 1],
      our_hints[a],
      puzzle,
      crust,
    )
    takes_no_fewer(ours, our_hints, a + 1, theirs, their_hints, b + 1, puzzle, crust)
  }
}

proof fn same_step_stays_level(
  ours: [Note],
  our_next: [Note],
  theirs: [Note],
  their_next: [Note],
  hint: Hint,
  puzzle: Puzzle,
  crust: [Int],
) {
  require are_level(ours, theirs, puzzle, crust)
  require is_step(ours, our_next, hint, puzzle, :hard),
    is_step(theirs, their_next, hint, puzzle, :hard)
  claim are_level(our_next, their_next, puzzle, crust)

  step_loses_nothing(ours, our_next, hint, puzzle, crust)
  step_loses_nothing(theirs, their_next, hint, puzzle, crust)
}

proof fn full_grid_leaves_no_hint(full: [Note], puzzle: Puzzle, crust: [Int]) {
  require is_true_to(full, puzzle, crust), every note in full { note.written is not none }
  claim leaves_no_hint(puzzle, full, :hard)

  spec options = all_options(full, puzzle.width)
  prove every cell in 0..full.size { options[cell] == [crust[cell]] }
  prove every hint: Hint { not hint.is_offered(puzzle, full, :hard) } by {
    if hint.is_offered(puzzle, full, :hard) {
      solver.hint_is_right(puzzle, full, crust, hint)
      match hint {
        :place(_) => {}
        :force(forcing) | :spoken_for(forcing, _) => {
          prove notes.tint(options[forcing.cells[0]], forcing.threshold) is none
        }
        :confine(confining) => {
          prove options[confining.cells[0]].has(confining.patch.hoofprint)
        }
      }
    }
  }
}

proof fn dead_ends_agree(ours: List<Note>, theirs: List<Note>, puzzle: Puzzle, crust: [Int]) {
  require are_level(ours, theirs, puzzle, crust)
  require leaves_no_hint(puzzle, ours, :gentle), leaves_no_hint(puzzle, theirs, :gentle)
  claim next_hint(puzzle, ours, :hard) == next_hint(puzzle, theirs, :hard)

  // Each is as far on as itself, and so as the other.
  prove is_stuck_beyond(ours, ours, puzzle, crust, :gentle)
  prove is_stuck_beyond(theirs, theirs, puzzle, crust, :gentle)

  never_stuck.has_no_more_options(ours, theirs, puzzle, crust, :gentle)
  never_stuck.has_no_more_options(theirs, ours, puzzle, crust, :gentle)
  spec our_options = all_options(ours, puzzle.width)
  spec their_options = all_options(theirs, puzzle.width)
  prove every cell in 0..ours.size { identical(our_options[cell], their_options[cell]) } by {
    same_members_sorted(our_options[cell], their_options[cell], (a, b) => a < b)
  }
}
