// What's kept in the browser: how far the player has got in each pasture.
import json { Json }
import ./hint_count { HintCount }
import ./rules/game { Game }
import ./rules/grid { Width }
import ./rules/level { Level }
import ./rules/notes { Note }
import ./rules/pasture

pub type Number = Int where 1 <= it <= 99_999

pub data PastureId { width: Width, number: Number, level: Level = :gentle }
PastureId is Json

// This is how a pasture is named in an address, as in "5-12" or "5-12-hard".
pub fn PastureId.code(self) -> Text {
  if @level == :hard { "{@width}-{@number}-hard" } else { "{@width}-{@number}" }
}

pub fn PastureId.parse(code: Str) -> PastureId? {
  (width, some(rest)) = code.cut('-') else return none
  (number, ending) = rest.cut('-')
  if ending is some(word) and word != "hard" { return none }
  PastureId {
    width: try Width.of(try width.to_int()),
    number: try Number.of(try number.to_int()),
    level: if ending is none { :gentle } else { :hard },
  }
}

// So no two pastures share an address, or an entry in the journal.
pub proof fn code_reads_back(id: PastureId) { claim PastureId.parse(id.code()) == id }

// The pasture of the same size and level that's so many further on, if there is one.
pub fn PastureId.plus(self, steps: Int) -> PastureId? {
  PastureId { ..self, number: try Number.of(@number + steps) }
}

// A solved pasture needs no notes, which keeps the journal small.
pub data Entry {
  notes: List<Note> = [],
  is_solved: Bool = false,
  hints_used: HintCount = HintCount(0),
}

Entry is Json

pub fn Entry.of(game: Game, hints_used: HintCount) -> Entry {
  claim result.is_solved == game.is_won() and result.hints_used == hints_used
  claim result.is_solved or result.notes == game.notes

  if game.is_won() {
    Entry { is_solved: true, hints_used }
  } else {
    Entry { notes: game.notes, hints_used }
  }
}

pub fn Entry.resume(self, id: PastureId) -> Game {
  claim if @is_solved { result.is_won() }

  // Notes that came from any game on this pasture are put back as they were.
  claim every earlier: Game {
    if not @is_solved and earlier.pasture == result.pasture and earlier.notes == @notes {
      result.notes == @notes
    }
  }

  var game = Game(pasture.numbered(id.width, id.number, level: id.level))
  game.restore(
    if @is_solved { game.pasture.answer.map(number => Note { written: number }) } else { @notes }
  )
  game
}

// `recent` has the last pasture that was opened in each size and level, with the latest at the end.
pub type Journal { entries: Map<Text, Entry> = Map(), recent: List<PastureId> = [] }
  // Only these two change what's saved of a pasture, and only `forget_win` takes away a tick.
  claim every method except [record, forget_win] { identical(@entries, old @entries) }
  claim every method except [forget_win] {
    every code, saved in old @entries {
      if saved.is_solved { @entries.get(code) == saved }
    }
  }

pub Journal is Json

pub fn Journal.new() -> Journal { Journal {} }

pub fn Journal.find(self, id: PastureId) -> Entry? { @entries.get(id.code()) }

pub fn Journal.entry(self, id: PastureId) -> Entry { @find(id) else Entry {} }

// Saves `next`, which the player got to from `seen`. Returns false if another tab has saved
// something else since, or if the pasture is already solved.
pub fn Journal.record(edit self, id: PastureId, seen: Entry, next: Entry) -> Bool {
  // No progress is ever replaced by a player who hasn't seen it.
  claim every code, saved in old @entries {
    @entries.get(code) == saved or (code == id.code() and saved == seen)
  }

  claim result == (old @find(id) is none or (old @find(id) == seen and not seen.is_solved))
  claim if result { @entry(id) == next }
  claim @recent == old @recent

  if @find(id) is some(saved) and (saved != seen or saved.is_solved) { return false }
  @entries[id.code()] = next
  true
}

// Leaves a game alone if another tab has already begun it again.
pub fn Journal.forget_win(edit self, id: PastureId) {
  claim not @entry(id).is_solved
  claim every code, saved in old @entries {
    @entries.get(code) == saved or (code == id.code() and saved.is_solved)
  }

  if @entry(id).is_solved { @entries[id.code()] = Entry {} }
}

pub fn Journal.visit(edit self, id: PastureId) {
  claim @latest() == id and @latest_of(id.width, id.level) == id
  claim every width: Width {
    every level: Level {
      if (width, level) != (id.width, id.level) {
        @latest_of(width, level) == (old self).latest_of(width, level)
      }
    }
  }

  @recent.retain(other => other.width != id.width or other.level != id.level)
  @recent.push(id)
}

pub fn Journal.latest(self) -> PastureId { @recent.last() else PastureId { width: 4, number: 1 } }

pub fn Journal.latest_of(self, width: Width, level: Level) -> PastureId {
  claim result.width == width and result.level == level

  @recent.first_where(id => id.width == width and id.level == level)
    else PastureId { width, number: 1, level }
}
