// Keeps the open game in step with the journal, which is in the browser's storage and is shared
// with other tabs. What a move does is up to session.stet.
import router
import storage
import widgets/toasts
import ./hint_count { HintCount }
import ./journal as journals { Entry, Journal, PastureId }
import ./rules/game { Game }
import ./session

pub type Progress {
  pub readonly id: PastureId,
  pub readonly game: Game,
  pub readonly hints_used: HintCount,
  // This pasture's entry in the journal, as this tab last read or saved it.
  seen: Entry,
}

live saved = storage.slot("journal", Journal(), on.outside_change: catch_up())
pub live journal = @saved.value

// An address that names no pasture stands for the last one that any tab opened before this page.
var landing = @journal.latest()
pub live addressed = PastureId.parse(router.query("pasture") else "") else @landing

pub var progress = load(@addressed)

// Whether this page has saved over a journal that it couldn't read.
var was_unreadable = false

task tell_of_damage {
  run while @saved.is_unreadable or @was_unreadable

  toasts.show(
    "Your saved progress couldn't be read, so the pastures start afresh.",
    kind: :warning,
    duration: 0s,
  )
}

// A tab that's frozen, or in the back/forward cache, isn't told what other tabs save.
task wake_up {
  loop {
    await Window.wait_for(["visibilitychange", "pageshow"])
    read_again()
  }
}

fn load(id: PastureId) -> Progress {
  seen = @journal.entry(id)
  Progress { id, game: seen.resume(id), hints_used: seen.hints_used, seen }
}

pub fn open(id: PastureId) { @progress = load(id) }

// These two change only this tab's copy, until it's saved.
pub fn change_game(make_change: pure fn(edit Game)) { make_change(edit @progress.game) }

pub fn count_hint() { @progress.hints_used.add_one() }

// If another tab has played here unnoticed, its game stands and this tab's move is dropped.
pub fn save() {
  (id, before) = (@progress.id, @progress.seen)
  after = Entry.of(@progress.game, @progress.hints_used)
  is_saved = change_journal(it => it.record(id, before, after))
  if is_saved { @progress.seen = after } else { catch_up() }
}

pub fn record_visit(id: PastureId) { change_journal(it => it.visit(id)) }

pub fn forget_win(id: PastureId) { change_journal(it => it.forget_win(id)) }

// If this finds a save that the tab had missed, it catches up before it returns.
pub fn read_again() { @saved.read_again() }

// A change replaces a damaged journal, so this is the last chance to notice one.
fn change_journal<R: Owned>(make_change: pure fn(edit Journal) -> R) -> R {
  read_again()
  if @saved.is_unreadable { @was_unreadable = true }
  @saved.change(make_change)
}

// Takes in what another tab has done in this pasture.
fn catch_up() {
  entry = @journal.find(@progress.id) else return
  if entry == @progress.seen { return }
  if entry == Entry.of(@progress.game, entry.hints_used) {
    // The notes are the same, so the game stays, along with its Undo and its hint.
    @progress.hints_used = entry.hints_used
    @progress.seen = entry
  } else {
    open(@progress.id)
    session.take_up_game()
  }
}
