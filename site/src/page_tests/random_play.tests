// Plays the page at random, beside a plain model of what it should remember. The model takes its
// moves and its advice from the rules, which have their own checks.
import random { Rng }
import test_tabs { BrowserTab, css, open_tab, wait }
import ../journal { PastureId }
import ../rules/game { Advice, Game, Move }
import ../rules/grid { Cell, Width }
import ../rules/pasture { numbered }
import ../words
import ./player { contents, open_still_tab, saved_journal, selection }

with test_tabs

type Step =
  | write
  | mark
  | switch_striking
  | erase
  | hint
  | follow
  | undo
  | redo
  | start_over
  | keep_it
  | reload
  | other_size

// The usual steps come up more often.
const steps = Step.all[..]
  + [Step.write, :write, :write, :write, :switch_striking, :mark, :mark]
  + [Step.hint, :follow, :follow, :undo, :undo, :redo]

// Each move in `past` and `future` has the game on its far side, and the cell where it was made.
data Sitting {
  game: Game,
  hints_used: Int = 0,
  shown: Advice? = none,
  is_striking: Bool = false,
  past: List<(Game, Cell)> = [],
  future: List<(Game, Cell)> = [],
}

fn Sitting.change_to(edit self, take next: Game, cell: Cell) {
  if next == @game { return }
  @past.push((replace(edit @game, next), cell))
  @future = []
  @shown = none
}

fn Sitting.play(edit self, cell: Cell, move: Move) {
  var next = @game
  next.play(cell, move)
  @change_to(next, cell)
}

// Another tab's move takes this one's history and its hint. Nothing else that it does may.
fn Sitting.hear_of(edit self, other: Sitting) {
  if other.game != @game {
    self = Sitting { game: other.game, is_striking: @is_striking }
  }

  @hints_used = other.hints_used
}

// Only the notes and the count of hints outlast a reload, or a visit to another pasture.
fn Sitting.reopened(self) -> Sitting { Sitting { game: @game, hints_used: @hints_used } }

// The rules number their cells from 0.
fn selected_cell(tab: BrowserTab, width: Width) -> Cell {
  (row, column) = selection(tab) else panic("a cell is selected")
  (row - 1) * width + column - 1
}

fn wander(tab: BrowserTab, width: Width, edit rng: Rng) {
  if rng.chance(0.7) { tab.click(css("#cell-{rng.below(width * width)}")) }
}

fn take_step(tab: BrowserTab, edit sitting: Sitting, step: Step, edit rng: Rng) {
  width = sitting.game.width()
  cell = rng.below(width * width)
  if step is :write | :mark | :erase { tab.click(css("#cell-{cell}")) }
  if step is :hint | :follow | :undo | :redo | :start_over { wander(tab, width, edit rng) }
  match step {
    :write => {
      number = rng.between(1, width)
      tab.press("{number}")
      sitting.play(cell, if sitting.is_striking { :strike(number) } else { :write(number) })
    }
    :switch_striking => {
      if rng.chance(0.5) { tab.press("x") } else { tab.click("Strike out") }
      sitting.is_striking = not sitting.is_striking
    }
    :mark => {
      (threshold, is_thinner) = (rng.between(1, width - 1), rng.chance(0.5))
      tab.type("Threshold", "{threshold}")
      tab.press(if is_thinner { "a" } else { "s" })
      sitting.play(cell, :mark(if is_thinner { :thinner } else { :thicker }, threshold))
    }
    :erase => {
      tab.press(if rng.chance(0.5) { "backspace" } else { "delete" })
      sitting.play(cell, :erase)
    }
    :hint | :follow => {
      advice =
        sitting.game.advice_near(selected_cell(tab, width)) else panic("no game is won so soon")
      tab.click("Hint")
      if sitting.shown != advice { sitting.hints_used += 1 }
      sitting.shown = advice
      if step == :follow {
        wander(tab, width, edit rng)
        made_at = advice.cell_nearest(selected_cell(tab, width), sitting.game.pasture.puzzle)
        tab.click(css("#coach button"))
        var next = sitting.game
        next.follow(advice)
        sitting.change_to(next, made_at)
      }
    }
    :undo => {
      tab.press("ctrl+z")
      (earlier, made_at) = sitting.past.pop() else return
      sitting.future.push((replace(edit sitting.game, earlier), made_at))
      sitting.shown = none
      expect selected_cell(tab, width) == made_at
    }
    :redo => {
      tab.press("ctrl+shift+z")
      (later, made_at) = sitting.future.pop() else return
      sitting.past.push((replace(edit sitting.game, later), made_at))
      sitting.shown = none
      expect selected_cell(tab, width) == made_at
    }
    :start_over | :keep_it => {
      fresh = Game(sitting.game.pasture)
      if sitting.game == fresh { return }
      made_at = selected_cell(tab, width)
      tab.click("Start over")
      tab.click(if step == :start_over { "Clear it" } else { "Keep it" })
      if step == :start_over { sitting.change_to(fresh, made_at) }
    }
    :reload => {
      tab.reload()
      sitting = sitting.reopened()
    }
    :other_size => {
      other = if width == 4 { 5 } else { 4 }
      tab.click("{other}×{other}")
      tab.click(css("#cell-0"))
      tab.press("h")
      tab.click("{width}×{width}")
      sitting = sitting.reopened()
    }
  }
}

fn expect_controls_to_match(tab: BrowserTab, sitting: Sitting) {
  expect tab.is_checked("Strike out") == sitting.is_striking
  expect tab.is_enabled("Undo") == (sitting.past.size > 0)
  expect tab.is_enabled("Redo") == (sitting.future.size > 0)
  expect tab.texts(css(".advice"))
    == if sitting.shown is some(advice) { [words.explain(advice, sitting.game)] } else { [] }
}

test "whatever is played, the page shows and saves what the model has" {
  set_time_limit(120s)
  width: Width = each(4, 5, 6, 7)
  tab = open_still_tab("/?pasture={width}-2")

  var sitting = Sitting { game: Game(numbered(width, 2)) }, rng = random.new(width)
  for _ in 0..60 {
    take_step(tab, edit sitting, steps[rng.below(steps.size)], edit rng)

    if saved_journal(tab).find(PastureId { width, number: 2 }) is some(entry) {
      expect entry.notes == sitting.game.notes and not entry.is_solved
      expect entry.hints_used.number == sitting.hints_used
    } else {
      expect sitting.game == Game(sitting.game.pasture) and sitting.hints_used == 0
    }

    expect_controls_to_match(tab, sitting)
  }

  for cell, options in sitting.game.options() {
    expected = match sitting.game.notes[cell].written {
      some(number) if sitting.game.is_given(cell) => "given {number}"
      some(number) => "written {number}"
      none => words.options(options)
    }

    expect contents(tab, cell / width + 1, cell % width + 1) == expected
  }
}

test "however often each kind of move is undone and redone, its own cell is selected" {
  set_time_limit(120s)
  tab = open_still_tab("/?pasture=5-2")
  var sitting = Sitting { game: Game(numbered(5, 2)) }, rng = random.new(each(1, 2))
  for step in [Step.follow, :write, :mark, :start_over, :switch_striking, :write, :follow] {
    take_step(tab, edit sitting, step, edit rng)
    moves = sitting.past.size
    for way in [Step.undo, :redo] {
      for _ in 0..moves { take_step(tab, edit sitting, way, edit rng) }
    }
  }

  for _ in 0..20 {
    take_step(tab, edit sitting, if rng.chance(0.6) { :undo } else { :redo }, edit rng)
    expect_controls_to_match(tab, sitting)
  }
}

test "whatever two tabs play in one pasture, each keeps its own place and all that it can undo" {
  set_time_limit(120s)
  tabs = [open_still_tab("/?pasture=5-2"), open_still_tab("/?pasture=5-2")]
  var sittings = List.filled(2, Sitting { game: Game(numbered(5, 2)) }), rng = random.new(1)
  for _ in 0..60 {
    player = rng.below(2)
    watcher = 1 - player
    (selected, threshold) = (selection(tabs[watcher]), tabs[watcher].value("Threshold"))
    take_step(tabs[player], edit sittings[player], steps[rng.below(steps.size)], edit rng)
    wait(100ms)
    sittings[watcher].hear_of(copy sittings[player])

    expect selection(tabs[watcher]) == selected and tabs[watcher].value("Threshold") == threshold
    for index, tab in tabs { expect_controls_to_match(tab, sittings[index]) }
    expect saved_journal(tabs[0]).entry(PastureId { width: 5, number: 2 }).hints_used.number
      == sittings[0].hints_used
  }
}

test "no run of clicks and keys breaks the page" {
  set_time_limit(120s)
  tab = open_tab("/")
  tab.set_frame_rate(4)
  tab.run_random_steps(60)
}
