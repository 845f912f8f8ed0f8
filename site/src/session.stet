// Everything that the player can do to the open game. saving.stet loads and saves it.
import router
import widgets/dialog
import widgets/toasts
import ./history { History }
import ./journal { PastureId }
import ./rules/clashes { find_clashes }
import ./rules/game { Advice, Game, Move }
import ./rules/grid { Cell, step_from }
import ./rules/median { Side, Threshold }
import ./rules/notes { Note, first_notes }
import ./saving

pub live id = saving.progress.id
pub live game = saving.progress.game
pub live hints_used = saving.progress.hints_used

pub var selected: Cell = 0
pub var threshold = first_threshold(@game)

// While this is on, the number keys strike out instead of writing.
pub var is_striking = false

// The hint that's on show. It goes as soon as the notes change, since it may no longer follow.
pub var advice: Advice? = none

// Whether the game has changed since Start over last asked about it.
var is_question_stale = false

var history = History(@game.notes)

pub live width = @game.width()
pub live is_won = @game.is_won()
pub live options = @game.options()
pub live clashes = find_clashes(@game.pasture.puzzle, @game.notes)
pub live selected_note = @game.notes[@selected]
pub live has_begun = @game.notes != first_notes(@game.pasture.puzzle)
pub live can_write = not @game.is_given(@selected)
pub live can_mark = @selected_note.written is none
pub live can_erase = @can_write and @selected_note != Note {}
pub live can_undo = @history.can_undo()
pub live can_redo = @history.can_redo()

// What's proved of following advice is only for advice that the game would give now. Selecting one
// of its cells always leads back to it.
tested claim if @advice is some(shown) {
  shown.cells().any(cell => @game.advice_near(cell) == shown)
}

tested claim @game.width() == @id.width and @game.pasture.level == @id.level
tested claim @history.notes() == @game.notes
tested claim 0 <= @selected < @game.notes.size and @threshold < @game.width()

task follow_address {
  restart on saving.addressed

  opened = saving.addressed
  if opened != @id { open(opened) }
  saving.record_visit(opened)
}

pub fn go_to(next: PastureId) {
  if next != @id { router.push("?pasture={next.code()}") }
}

pub fn select(cell: Cell) { @selected = cell }

pub fn move_selection(down: Int, across: Int) {
  @selected = step_from(@selected, down, across, @width) else @selected
}

pub fn move_threshold(to: Int) {
  if to < @width and Threshold.of(to) is some(threshold) { @threshold = threshold }
}

pub fn set_striking(is_on: Bool) {
  if not @is_won { @is_striking = is_on }
}

pub fn enter(number: Int) {
  play(if @is_striking { :strike(number) } else { :write(number) })
}

pub fn mark(side: Side) { play(:mark(side, @threshold)) }

pub fn play(move: Move) {
  if @is_won { return }
  cell = @selected
  saving.change_game(it => it.play(cell, move))
  finish_step(cell)
}

// Selects the hint's cell and moves the slider to its threshold, but leaves the move to the player.
pub fn show_hint() {
  next = @game.advice_near(@selected) else return
  if @advice != next { saving.count_hint() }
  @selected = next.cell_nearest(@selected, @game.pasture.puzzle)
  if next.forcing() is some(forcing) { @threshold = forcing.threshold }
  @advice = next
  saving.save()
}

pub fn follow_hint() {
  shown = @advice else return
  saving.change_game(it => it.follow(shown))
  finish_step(shown.cell_nearest(@selected, @game.pasture.puzzle))
}

// Undo brings back a game that was cleared halfway, but not a win.
pub action start_over() {
  skip if running

  @is_question_stale = false
  is_agreed = await dialog.confirm(
    "Start this pasture over?",
    detail: if @is_won {
      "It will lose its tick and its count of hints. You can't undo that."
    } else if @game.notes.any(note => not note.struck.is_empty()) {
      "Your numbers, marks and strikes will go."
    } else {
      "Your numbers and marks will go."
    },
    accept: "Clear it",
    decline: "Keep it",
    is_destructive: true,
  )

  if not is_agreed { return }
  saving.read_again()
  if @is_question_stale {
    toasts.show("The game has changed, so it wasn't cleared.")
  } else if @is_won {
    saving.forget_win(@id)
    open(@id)
  } else {
    saving.change_game(it => it.clear())
    finish_step(@selected)
  }
}

pub fn undo_step() {
  if not @is_won and @history.undo() is some(cell) { restore_from_history(cell) }
}

pub fn redo_step() {
  if @history.redo() is some(cell) { restore_from_history(cell) }
}

// Runs whenever the notes have changed. A hint, or the question that Start over asks, is only about
// the notes that it was offered for.
fn after_change() {
  @advice = none
  @is_question_stale = true
  if @is_won { @threshold = first_threshold(@game) }
}

fn finish_step(cell: Cell) {
  if @game.notes == @history.notes() { return }
  @history.record(@game.notes, cell)
  after_change()
  saving.save()
}

fn restore_from_history(cell: Cell) {
  notes = @history.notes()
  saving.change_game(it => it.restore(notes))
  @selected = cell
  after_change()
  saving.save()
}

fn open(opened: PastureId) {
  saving.open(opened)
  take_up_game()
  @selected = 0
  @is_striking = false
  @threshold = first_threshold(@game)
}

// Goes on from a game that has just been loaded. The history goes, or Undo would erase moves that
// another tab made.
pub fn take_up_game() {
  @history = History(@game.notes)
  after_change()
}

// In a solved pasture, this leaves just the digging spots tinted thinner.
fn first_threshold(shown: Game) -> Threshold {
  if shown.is_won() { 1 } else { shown.width() / 2 }
}
