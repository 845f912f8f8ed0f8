// Proves that advice can't go round in circles, by counting the steps that a game could still take.
import ../game { Advice, Game, every_choice_is_right }
import ../median { side_of }
import ../notes { Note }

pub spec fn work_left(notes: [Note], answer: [Int]) -> Int {
  claim 0 <= result <= 12 * notes.size

  if notes.size == 0 or answer.size == 0 { return 0 }
  work_in(notes[0], answer[0]) + work_left(notes[1..], answer[1..])
}

// A wrong number has to be erased, then each wrong mark, and then a wrong strike. After that each
// mark or strike rules out a thickness, until the right number is written.
spec fn work_in(note: Note, truth: Int) -> Int {
  if note.written is some(number) {
    return if number == truth { 0 } else { 12 }
  }

  if note.allows(truth) {
    return 1 + range_list(1, 8).count(thickness => note.allows(thickness))
  }

  8 + one_if(truth < note.least) + one_if(note.most < truth) + one_if(note.struck.has(truth))
}

spec fn one_if(is_so: Bool) -> Int {
  if is_so { 1 } else { 0 }
}

pub proof fn advice_helps(game: Game, advice: Advice, after: [Note]) {
  spec before = game.notes
  spec answer = game.pasture.answer
  spec is_followed = game.may_give(advice)
    and after.size == before.size
    and every cell in 0..after.size { after[cell] == advice.effect_on(cell, before[cell]) }
  claim if is_followed { work_left(after, answer) < work_left(before, answer) }
  claim if is_followed {
    every cell in 0..after.size { (after[cell] != before[cell]) == advice.cells().has(cell) }
  }

  if is_followed {
    every_choice_is_right(game, advice)
    prove every cell in advice.cells() {
      work_in(after[cell], answer[cell]) < work_in(before[cell], answer[cell])
    } by {
      // An undecided cell has an option on the other side, which the mark rules out.
      if advice.forcing() is some(forcing) {
        spec options = notes.options_at(cell, before, game.width())
        notes.options_hold_the_truth(game.pasture.puzzle, before, answer, cell)
        prove notes.tint(options, forcing.threshold) is none
        prove any option in options { side_of(option, forcing.threshold) != forcing.side }
        prove before[cell].written is none
        if options.first_where(option => side_of(option, forcing.threshold) != forcing.side)
            is some(lost) {
          narrowing_helps(before[cell], after[cell], answer[cell], lost)
        }
      }

      if advice is :deduce(:confine(confining)) {
        prove before[cell].written is none
        narrowing_helps(before[cell], after[cell], answer[cell], confining.patch.hoofprint)
      }
    }

    adds_up_to_less(before, after, answer, advice.cells()[0])
  }
}

proof fn narrowing_helps(before: Note, after: Note, truth: Int, lost: Int) {
  require before.written is none, after.written is none, before.allows(truth), after.allows(truth)
  require every thickness in 1..=7 {
    if after.allows(thickness) { before.allows(thickness) }
  }

  require 1 <= lost <= 7, before.allows(lost), not after.allows(lost)
  claim work_in(after, truth) < work_in(before, truth)
}

proof fn adds_up_to_less(before: [Note], after: [Note], answer: [Int], changed: Int) {
  require before.size == answer.size, after.size == answer.size
  require every cell in 0..answer.size {
    work_in(after[cell], answer[cell]) <= work_in(before[cell], answer[cell])
  }

  claim work_left(after, answer) <= work_left(before, answer)
  claim if 0 <= changed < answer.size
      and work_in(after[changed], answer[changed]) < work_in(before[changed], answer[changed]) {
    work_left(after, answer) < work_left(before, answer)
  }

  if answer.size > 0 {
    adds_up_to_less(before[1..], after[1..], answer[1..], changed - 1)
  }
}
