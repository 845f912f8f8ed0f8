// The game that's open, and everything that the player can do to it.
import router
import storage
import widgets/dialog
import widgets/toasts
import ./history { History }
import ./journal as journals { Entry, Journal, PastureId }
import ./rules/clashes { find_clashes }
import ./rules/game { Advice, Game, Move }
import ./rules/grid { Cell, step_from }
import ./rules/median { Side, Threshold }
import ./rules/notes { Note, first_notes }

live saved = storage.slot("journal", Journal(), on.outside_change: catch_up())
pub live journal = @saved.value

// An address that names no pasture stands for the last one that any tab opened before this page.
var landing = @journal.latest()
live addressed = PastureId.parse(router.query("pasture") else "") else @landing

pub var id = @addressed
pub var game = @journal.entry(@id).resume(@id)
pub var selected: Cell = 0
pub var threshold = first_threshold(@game)
pub var hints_used = @journal.entry(@id).hints_used

// While this is on, the number keys strike out instead of writing.
pub var is_striking = false

// The hint that's on show. It goes as soon as the notes change, since it may no longer follow.
pub var advice: Advice? = none

// This pasture's entry in the journal, as this tab last read or saved it.
var seen = @journal.entry(@id)

// Whether the game has changed since Start over last asked about it.
var is_question_stale = false

// Whether this page has saved over a journal that it couldn't read.
var was_unreadable = false

var history = History(@game.notes)

pub live width = @game.width()
pub live is_won = @game.is_won()
pub live options = @game.options()
pub live clashes = find_clashes(@game.pasture.puzzle, @game.notes)
pub live selected_note = @game.notes[@selected]
pub live has_begun = @game.notes != first_notes(@game.pasture.puzzle)
pub live can_write = not @game.is_given(@selected)
pub live can_mark = @selected_note.written is none
pub live can_erase = @can_write and @selected_note != Note {}
pub live can_undo = @history.can_undo()
pub live can_redo = @history.can_redo()

// What's proved of following advice is only for advice that the game would give now. Selecting one
// of its cells always leads back to it.
tested claim if @advice is some(shown) {
  shown.cells().any(cell => @game.advice_near(cell) == shown)
}

tested claim @game.width() == @id.width and @game.pasture.level == @id.level
tested claim @history.notes() == @game.notes
tested claim 0 <= @selected < @game.notes.size and @threshold < @game.width()

task tell_of_damage {
  run while @saved.is_unreadable or @was_unreadable

  toasts.show(
    "Your saved progress couldn't be read, so the pastures start afresh.",
    kind: :warning,
    duration: 0s,
  )
}

task follow_address {
  restart on @addressed

  opened = @addressed
  if opened != @id { open(opened) }
  change_journal(it => it.visit(opened))
}

// A tab that's frozen, or in the back/forward cache, isn't told what other tabs save.
task wake_up {
  loop {
    await Window.wait_for(["visibilitychange", "pageshow"])
    @saved.read_again()
  }
}

pub fn go_to(next: PastureId) {
  if next != @id { router.push("?pasture={next.code()}") }
}

pub fn select(cell: Cell) { @selected = cell }

pub fn move_selection(down: Int, across: Int) {
  @selected = step_from(@selected, down, across, @width) else @selected
}

pub fn move_threshold(to: Int) {
  if to < @width and Threshold.of(to) is some(threshold) { @threshold = threshold }
}

pub fn set_striking(is_on: Bool) {
  if not @is_won { @is_striking = is_on }
}

pub fn enter(number: Int) {
  play(if @is_striking { :strike(number) } else { :write(number) })
}

pub fn mark(side: Side) { play(:mark(side, @threshold)) }

pub fn play(move: Move) {
  if @is_won { return }
  @game.play(@selected, move)
  finish_step(@selected)
}

// Selects the hint's cell and moves the slider to its threshold, but leaves the move to the player.
pub fn show_hint() {
  next = @game.advice_near(@selected) else return
  if @advice != next { @hints_used.add_one() }
  @selected = next.cell_nearest(@selected, @game.pasture.puzzle)
  if next.forcing() is some(forcing) { @threshold = forcing.threshold }
  @advice = next
  save()
}

pub fn follow_hint() {
  shown = @advice else return
  @game.follow(shown)
  finish_step(shown.cell_nearest(@selected, @game.pasture.puzzle))
}

// Undo brings back a game that was cleared halfway, but not a win.
pub action start_over() {
  skip if running

  @is_question_stale = false
  is_agreed = await dialog.confirm(
    "Start this pasture over?",
    detail: if @is_won {
      "It will lose its tick and its count of hints. You can't undo that."
    } else if @game.notes.any(note => not note.struck.is_empty()) {
      "Your numbers, marks and strikes will go."
    } else {
      "Your numbers and marks will go."
    },
    accept: "Clear it",
    decline: "Keep it",
    is_destructive: true,
  )

  if not is_agreed { return }
  @saved.read_again()
  if @is_question_stale {
    toasts.show("The game has changed, so it wasn't cleared.")
  } else if @is_won {
    solved = @id
    change_journal(it => it.forget_win(solved))
    open(solved)
  } else {
    @game.clear()
    finish_step(@selected)
  }
}

pub fn undo_step() {
  if not @is_won and @history.undo() is some(cell) { show_history(cell) }
}

pub fn redo_step() {
  if @history.redo() is some(cell) { show_history(cell) }
}

// A hint, or the question that Start over asks, is only about the notes that it was offered for.
fn outdate_offers() {
  @advice = none
  @is_question_stale = true
}

fn finish_step(cell: Cell) {
  if @game.notes == @history.notes() { return }
  @history.record(@game.notes, cell)
  outdate_offers()
  if @is_won { @threshold = first_threshold(@game) }
  save()
}

fn show_history(cell: Cell) {
  @game.restore(@history.notes())
  @selected = cell
  outdate_offers()
  save()
}

fn open(opened: PastureId) {
  @id = opened
  @seen = @journal.entry(opened)
  @game = @seen.resume(opened)
  @hints_used = @seen.hints_used
  @selected = 0
  @is_striking = false
  @threshold = first_threshold(@game)
  outdate_offers()
  @history = History(@game.notes)
}

// In a solved pasture, this leaves just the digging spots tinted thinner.
fn first_threshold(shown: Game) -> Threshold {
  if shown.is_won() { 1 } else { shown.width() / 2 }
}

// If another tab has played here unnoticed, its game stands and this tab's move is dropped.
fn save() {
  (played, before, after) = (@id, @seen, Entry.of(@game, @hints_used))
  if change_journal(it => it.record(played, before, after)) { @seen = after } else { catch_up() }
}

// A change replaces a damaged journal, so this is the last chance to notice one.
fn change_journal<R: Owned>(make_change: pure fn(edit Journal) -> R) -> R {
  @saved.read_again()
  if @saved.is_unreadable { @was_unreadable = true }
  @saved.change(make_change)
}

// Takes in what another tab has done in this pasture.
fn catch_up() {
  entry = @journal.find(@id) else return
  if entry == @seen { return }
  @seen = entry
  @hints_used = entry.hints_used
  if entry == Entry.of(@game, @hints_used) { return }

  // It has moved, so the history goes, or Undo would erase those moves.
  @game = entry.resume(@id)
  @history = History(@game.notes)
  outdate_offers()
  if @is_won { @threshold = first_threshold(@game) }
}
