// The game that's open, and everything that the player can do to it.
import extra/undo
import ./rules/clashes { find_clashes }
import ./rules/game { Advice, Game, Move }
import ./rules/grid { Cell, step_from }
import ./rules/median { Side, Threshold }
import ./rules/notes { Note, first_notes }
import ./rules/pasture

// Undo brings the selection back too, so that the player sees what changed.
data Snapshot { notes: List<Note>, selected: Cell }

pub var game = Game(pasture.numbered(4, 1))
pub var selected: Cell = 0
pub var threshold: Threshold = 2
pub var hints_used = 0

// The hint that's on show. It goes as soon as the notes change, since it may no longer follow.
pub var advice: Advice? = none

var history = undo.History<Snapshot>.new()

pub live width = @game.width()
pub live is_won = @game.is_won()
pub live options = @game.options()
pub live clashes = find_clashes(@game.pasture.puzzle, @game.notes)
pub live selected_note = @game.notes[@selected]
pub live can_write = not @game.is_given(@selected)
pub live can_mark = @selected_note.written is none
pub live can_erase = @can_write and @selected_note != Note {}
pub live can_undo = @history.can_undo()
pub live can_redo = @history.can_redo()

pub fn select(cell: Cell) { @selected = cell }

pub fn move_selection(down: Int, across: Int) {
  @selected = step_from(@selected, down, across, @width) else @selected
}

pub fn move_threshold(to: Int) {
  if to < @width and Threshold.of(to) is some(threshold) { @threshold = threshold }
}

pub fn mark(side: Side) { play(:mark(side, @threshold)) }

pub fn play(move: Move) {
  if @is_won { return }
  before = snapshot()
  @game.play(@selected, move)
  finish_step(before)
}

// Selects the hint's cell and moves the slider to its threshold, but leaves the move to the player.
pub fn show_hint() {
  next = @game.advice() else return
  if @advice is none { @hints_used += 1 }
  @selected = next.cells()[0]
  if next is :deduce(:force(forcing)) { @threshold = forcing.threshold }
  @advice = next
}

pub fn follow_hint() {
  shown = @advice else return
  before = Snapshot { notes: @game.notes, selected: shown.cells()[0] }
  @game.follow(shown)
  finish_step(before)
}

// Undo brings back a game that was cleared halfway, but one that was won starts afresh.
pub fn start_over() {
  (before, was_won) = (snapshot(), @is_won)
  @game.restore(first_notes(@game.pasture.puzzle))
  finish_step(before)
  if was_won {
    @history.clear()
    @hints_used = 0
    @threshold = @width / 2
  }
}

pub fn undo_step() {
  if @is_won { return }
  var state = snapshot()
  if @history.undo(edit state) { go_back_to(state) }
}

pub fn redo_step() {
  var state = snapshot()
  if @history.redo(edit state) { go_back_to(state) }
}

fn snapshot() -> Snapshot { Snapshot { notes: @game.notes, selected: @selected } }

fn finish_step(before: Snapshot) {
  if @game.notes == before.notes { return }
  @history.record(before)
  @advice = none

  // This leaves just the digging spots tinted thinner.
  if @is_won { @threshold = 1 }
}

fn go_back_to(state: Snapshot) {
  @game.restore(state.notes)
  @selected = state.selected
  @advice = none
}
