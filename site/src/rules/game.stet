// A pasture that's being played, and the moves that can be made on it.
import ./grid { Cell, Line, Width, all_cells }
import ./hints { Area, Forcing, Hint }
import ./median { Side, Threshold }
import ./notes { Mistake, Note, all_options, first_notes, keeps_givens }
import ./pasture { Pasture }
import ./proofs/advice_ends { advice_helps, work_left }
import ./puzzle { Puzzle }
import ./search { gentle_hint_in, next_hint }
import ./solver

// Hints reason from the notes, so a wrong note has to go before there can be one.
pub type Advice = rub_out(Cell, Mistake) | deduce(Hint)

// The cells that following the advice would change.
pub fn Advice.cells(self) -> List<Cell> {
  match self {
    :rub_out(cell, _) => [cell]
    :deduce(hint) => hint.cells()
  }
}

pub fn Advice.is_hard(self) -> Bool { self is :deduce(hint) and hint.level() == :hard }

pub fn Advice.forcing(self) -> Forcing? {
  if self is :deduce(hint) { hint.forcing() } else { none }
}

// Where the selection goes when the advice is shown.
pub fn Advice.cell_nearest(self, selected: Cell, puzzle: Puzzle) -> Cell {
  claim @cells().has(result)
  claim if @cells().has(selected) { result == selected }

  // Otherwise it's the first that changes, in the selected cell's patch if there's one there.
  spec mates = puzzle.patch_cells(selected)
  claim if not @cells().has(selected) {
    every cell in @cells() {
      if mates.has(cell) == mates.has(result) { result <= cell } else { mates.has(result) }
    }
  }

  (changed, patch) = (@cells(), puzzle.patch_cells(selected))
  if changed.has(selected) { return selected }
  changed.filter(cell => patch.has(cell)).min()
    else changed.min()
    else panic("advice changes a cell")
}

// The patch, row or column that the advice reasons about.
pub fn Advice.grounds(self, width: Width) -> List<Cell> {
  match self {
    :deduce(:force(forcing) | :spoken_for(forcing, _)) => forcing.patch.cells
    :deduce(:confine(confining)) => confining.patch.cells
    :deduce(:place(placing)) => match placing.reason {
      :only_place_in(line) => line.cells(width)
      :only_place_for_hoofprint(patch) => patch.cells
      :last_option => [placing.cell]
    }
    :rub_out(cell, _) => [cell]
  }
}

// The row or column that a hard step reasons about, beside its patch.
pub fn Advice.crossing_line(self) -> Line? {
  match self {
    :deduce(:confine(confining)) => confining.line
    :deduce(:spoken_for(_, need)) => need.line
    else => none
  }
}

// What a cell's note is to be once the advice has been followed.
pub spec fn Advice.effect_on(self, cell: Cell, note: Note) -> Note {
  match self {
    :rub_out(wrong, mistake) if cell == wrong => note.without(mistake)
    :rub_out(_, _) => note
    :deduce(hint) => hint.effect_on(cell, note)
  }
}

// The number goes first, and then the marks and strikes that were under it.
spec fn rubbed_out(note: Note) -> Note {
  if note.written is none { Note {} } else { Note { ..note, written: none } }
}

pub type Move = write(Int) | strike(Int) | mark(Side, Threshold) | erase

pub type Game { pub readonly pasture: Pasture, pub readonly notes: List<Note> }
  claim keeps_givens(@notes, @pasture.puzzle)
  claim every note in @notes { is_in_range(note, @pasture.puzzle.width) }

spec fn is_in_range(note: Note, width: Width) -> Bool {
  if note.written is some(number) { 1 <= number <= width }
}

pub fn Game.new(take pasture: Pasture) -> Game {
  Game { notes: first_notes(pasture.puzzle), pasture }
}

pub fn Game.width(self) -> Width { @pasture.puzzle.width }

pub fn Game.is_given(self, cell: Cell) -> Bool { @pasture.puzzle.givens[cell] is not none }

pub fn Game.options(self) -> List<List<Int>> {
  claim result.size == @notes.size
  claim every cell in 0..@notes.size {
    every thickness: Int {
      result[cell].has(thickness) == notes.could_be(thickness, cell, @notes, @width())
    }
  }

  all_options(@notes, @width())
}

// Puts back earlier or saved notes, unless they can't be this pasture's.
pub fn Game.restore(edit self, take notes: List<Note>) {
  spec could_be_ours = keeps_givens(old notes, old @pasture.puzzle)
    and every note in old notes { is_in_range(note, old @width()) }
  claim @notes == if could_be_ours { old notes } else { old @notes }
  claim @pasture == old @pasture

  are_in_range = notes.all(note => 1 <= (note.written else 1) <= @width())
  if are_in_range and keeps_givens(notes, @pasture.puzzle) { @notes = notes }
}

pub fn Game.clear(edit self) {
  claim @pasture == old @pasture
  claim every cell, note in @notes { note == Note { written: @pasture.puzzle.givens[cell] } }

  @notes = first_notes(@pasture.puzzle)
}

// Does nothing to a given cell, or with a number that's too large for the pasture.
pub fn Game.play(edit self, cell: Cell, move: Move) {
  spec is_free = old @pasture.puzzle.givens.get(cell) is some(none)
  claim every other in 0..@notes.size { other == cell or @notes[other] == old @notes[other] }
  claim @pasture == old @pasture
  claim if move is :write(number) and 1 <= number <= @width() and is_free {
    @notes[cell] == Note { ..old @notes[cell], written: number }
  }

  claim if move is :erase and is_free { @notes[cell] == rubbed_out(old @notes[cell]) }
  claim if move is :mark(side, threshold) and is_free {
    @notes[cell]
      == if old @notes[cell].written is none {
        (old @notes[cell]).toggled(side, threshold)
      } else {
        old @notes[cell]
      }
  }

  // A strike comes off when it's made again, and does nothing in a cell that holds a number.
  claim if move is :strike(number) and is_free {
    @notes[cell]
      == if old @notes[cell].written is none and 1 <= number <= @width() {
        (old @notes[cell]).with_strike(number, not old @notes[cell].struck.has(number))
      } else {
        old @notes[cell]
      }
  }

  if @is_given(cell) { return }
  note = copy @notes[cell]
  @notes[cell] = match move {
    :write(number) if 1 <= number <= @width() => Note { ..note, written: number }
    :strike(number) if 1 <= number <= @width() and note.written is none =>
      note.with_strike(number, not note.struck.has(number))
    :mark(side, threshold) if note.written is none => note.toggled(side, threshold)
    :erase if note.written is not none => Note { ..note, written: none }
    :erase => Note {}
    else => note
  }
}

// The first advice in the usual order, which takes no notice of the selection.
pub fn Game.advice(self) -> Advice? {
  claim never panics
  claim (result is none) == @is_won()
  claim if result is some(advice) { @may_give(advice) }
  claim if result is some(advice) {
    advice.cells().size > 0 and every cell in advice.cells() { 0 <= cell < @notes.size }
  }

  // Whatever `may_give` allows, the advice doesn't mislead the player, or let a mistake go by.
  claim if result is some(:deduce(hint)) { hint.is_true_of(@pasture.answer) }
  claim (result is some(:rub_out(_, _))) == not notes.agree_with(@notes, @pasture.answer)

  if @mistake_in(:anywhere) is some(advice) { return advice }
  hint = try next_hint(@pasture.puzzle, @notes, :hard)
  proof solver.hint_is_right(@pasture.puzzle, @notes, @pasture.answer, hint)
  prove any cell in 0..@notes.size { @notes[cell].written is none } by {
    match hint {
      :place(placing) => { prove @notes[placing.cell].written is none }
      :force(forcing) | :spoken_for(forcing, _) => {
        prove @notes[forcing.cells[0]].written is none
      }
      :confine(confining) => { prove @notes[confining.cells[0]].written is none }
    }
  }

  :deduce(hint)
}

// Among mistakes or gentle steps, this takes one that changes the selected cell, or else its patch.
pub fn Game.advice_near(self, selected: Cell) -> Advice? {
  claim never panics
  claim (result is none) == @is_won()
  claim if result is some(advice) { @may_give(advice) }

  // One hard step can do the work of two, so the selection has no say in which comes next.
  claim if result is some(advice) and advice.is_hard() { advice == @advice() }

  // Any other advice never passes over the selected cell, nor that cell's patch.
  spec patch = @pasture.puzzle.patch_cells(selected)
  claim if result is some(advice) and not advice.is_hard() and not advice.cells().has(selected) {
    every other: Advice {
      if @may_give(other) { not other.cells().has(selected) }
    }
  }

  claim if result is some(advice)
      and not advice.is_hard()
      and not advice.cells().has(selected)
      and not advice.reaches(:among(patch)) {
    advice == @advice() and every other: Advice {
      if @may_give(other) { not other.reaches(:among(patch)) }
    }
  }

  // Wherever the player is looking, it doesn't mislead them, or let a mistake go by.
  claim if result is some(:deduce(hint)) { hint.is_true_of(@pasture.answer) } by {
    if result is some(advice) { every_choice_is_right(self, advice) }
  }

  claim (result is some(:rub_out(_, _))) == not notes.agree_with(@notes, @pasture.answer)

  usual = try @advice()
  if usual.is_hard() { return usual }
  @rival_in(:among([selected]), usual)
    else @rival_in(:among(@pasture.puzzle.patch_cells(selected)), usual)
    else usual
}

// The first advice that changes a cell of the area, and that needn't wait for `usual`.
fn Game.rival_in(self, area: Area, usual: Advice) -> Advice? {
  proved require @may_give(usual), not usual.is_hard()
  claim if result is some(advice) { @may_give(advice) and advice.reaches(area) }
  claim if result is none {
    every other: Advice {
      if @may_give(other) { not other.reaches(area) }
    }
  }

  match usual {
    :rub_out(_, _) => @mistake_in(area)
    :deduce(_) => :deduce(try gentle_hint_in(area, @pasture.puzzle, @notes))
  }
}

fn Game.mistake_in(self, area: Area) -> Advice? {
  for cell in 0..@notes.size {
    if area.has(cell) and @notes[cell].mistake(@pasture.answer[cell]) is some(mistake) {
      return :rub_out(cell, mistake)
    }
  }

  none
}

// The advice that's fit to give: any mistake, or else any step of the kind whose turn it is.
pub spec fn Game.may_give(self, advice: Advice) -> Bool {
  match advice {
    :rub_out(cell, mistake) =>
      0 <= cell < @notes.size and @notes[cell].mistake(@pasture.answer[cell]) == mistake
    :deduce(hint) => notes.agree_with(@notes, @pasture.answer)
      and hint.is_offered(@pasture.puzzle, @notes, :hard)
      and hint.is_in_turn(@pasture.puzzle, @notes)
  }
}

pub proof fn every_choice_is_right(game: Game, advice: Advice) {
  claim if game.may_give(advice) and advice is :deduce(hint) {
    hint.is_true_of(game.pasture.answer)
  }

  if game.may_give(advice) and advice is :deduce(hint) {
    solver.hint_is_right(game.pasture.puzzle, game.notes, game.pasture.answer, hint)
  }
}

spec fn Advice.reaches(self, area: Area) -> Bool {
  match self {
    :rub_out(cell, _) => area.has(cell)
    :deduce(hint) => hint.reaches(area)
  }
}

// These claims are about advice that the game may give now, and not any that's gone stale.
pub fn Game.follow(edit self, advice: Advice) {
  spec is_current = (old self).may_give(advice)
  claim @pasture == old @pasture
  claim if is_current {
    every cell in 0..@notes.size { @notes[cell] == advice.effect_on(cell, old @notes[cell]) }
  }

  // It changes every cell that it pointed to and no other, and brings the end nearer.
  claim if is_current {
    every cell in 0..@notes.size {
      (@notes[cell] != old @notes[cell]) == advice.cells().has(cell)
    }
  }

  claim if is_current {
    work_left(@notes, @pasture.answer) < work_left(old @notes, @pasture.answer)
  }

  claim if is_current {
    every cell in 0..@notes.size {
      keeps_good_work(old @notes[cell], @notes[cell], @pasture.answer[cell])
    }
  }

  match advice {
    :rub_out(cell, mistake) => if not @is_given(cell) {
      @notes[cell] = @notes[cell].without(mistake)
    }
    :deduce(hint) => {
      proof every_choice_is_right(self, advice)
      var notes = @notes
      hint.apply(edit notes)
      @restore(notes)
    }
  }

  proof advice_helps(old self, advice, @notes)
}

// A right number or strike is still there, and a right mark is at least as tight, even one under a
// number. The real thickness hasn't been struck.
spec fn keeps_good_work(before: Note, after: Note, truth: Int) -> Bool {
  (before.written != truth or after.written == truth)
    and (before.least > truth or after.least >= before.least)
    and (before.most < truth or after.most <= before.most)
    and (before.struck.has(truth) or not after.struck.has(truth))
    and every number in 1..=7 {
      if number != truth and before.struck.has(number) { after.struck.has(number) }
    }
}

// The game is won by any full grid that keeps the rules, and by nothing else.
pub fn Game.is_won(self) -> Bool {
  claim result
    == (@notes.all(note => note.written is not none)
      and @pasture.puzzle.is_solved_by(@notes.map(note => note.written else 0)))

  all_cells(@width()).all(cell => @notes[cell].written == @pasture.answer[cell])
}

// Where the herd digs: every cell that no other is thinner than.
pub fn Game.digging_spots(self) -> List<Cell> {
  spec crust = @pasture.answer
  claim every cell in 0..crust.size {
    result.has(cell) == every other in crust { crust[cell] <= other }
  }

  claim every cell in result { 0 <= cell < crust.size }
  claim every at in 1..result.size { result[at - 1] < result[at] }

  all_cells(@width()).filter(cell => @pasture.answer[cell] == 1)
}
