// Which step Hint gives, starting from the selected cell, and where the selection then goes.
import test_tabs { css, open_tab }
import ../rules/notes { Note }
import ./player {
  cell, contents, hint_at, mark, offer, ringed, saved_game, selection, strike, write,
}

with test_tabs

test "a hint that changes the selected cell leaves it selected, even through Undo" {
  tab = open_tab("/?pasture=5-2")
  before = [contents(tab, 1, 4), contents(tab, 2, 5)]
  hint_at(tab, 2, 5)
  expect offer(tab) == ("Mark them thicker", "2") and ringed(tab) == [(1, 4), (2, 5)]
  expect selection(tab) == (2, 5) and tab.is_disabled("Start over")
  tab.click("Mark them thicker")
  expect [contents(tab, 1, 4), contents(tab, 2, 5)] == ["could be 4 5", "could be 4 5"]
  tab.click("Undo")
  expect [contents(tab, 1, 4), contents(tab, 2, 5)] == before and tab.is_disabled("Undo")
  expect selection(tab) == (2, 5)
}

test "H takes a hint for the selected cell before an earlier one for its patch" {
  tab = open_tab("/?pasture=5-2")
  tab.click(cell(1, 5))
  tab.press("h")
  expect tab.texts(css(".advice"))
    == ["A patch always holds its own middle value. Here, only row 1, column 5 can be the 3."]
  tab.press("h")
  expect contents(tab, 1, 5) == "written 3"
}

test "of two hints for the selected cell, the one that's first in the usual order is given" {
  tab = open_tab("/?pasture=5-2")
  hint_at(tab, 3, 4)
  expect offer(tab) == ("Mark them thinner", "2") and ringed(tab) == [(3, 4), (4, 4)]
}

test "a given cell counts for its patch" {
  tab = open_tab("/?pasture=5-2")
  hint_at(tab, 1, 3)
  expect contents(tab, 1, 3) == "given 2" and selection(tab) == (1, 4)
  expect offer(tab) == ("Mark them thicker", "2") and ringed(tab) == [(1, 4), (2, 5)]
}

test "with no hint for the selected patch, the usual one is given" {
  tab = open_tab("/?pasture=5-2")
  hint_at(tab, 5, 1)
  expect offer(tab) == ("Mark them thinner", "2") and ringed(tab) == [(3, 4), (4, 4)]
  expect selection(tab) == (3, 4)
}

test "when a hint changes cells of two patches, the selection stays in its own" {
  tab = open_tab("/?pasture=5-63-hard")
  hint_at(tab, 4, 1)
  expect ringed(tab) == [(1, 2), (5, 2)] and selection(tab) == (5, 2)
}

test "the button chooses afresh and counts a different hint, and H follows the one on show" {
  set_time_limit(120s)
  tab = open_tab("/?pasture=7-3")
  for (column, is_clicked) in [(4, true), (4, false), (5, true)] {
    if is_clicked { tab.click(cell(3, column)) }
    tab.click("Hint")
    expect offer(tab) == ("Mark them thinner", "5") and ringed(tab) == [(3, 4), (3, 5)]
    expect selection(tab) == (3, column) and saved_game(tab).hints_used.number == 1
  }

  hint_at(tab, 3, 7)
  expect offer(tab) == ("Mark it thicker", "3") and ringed(tab) == [(3, 7)]
  expect saved_game(tab).hints_used.number == 2 and tab.is_disabled("Start over")

  var expected = saved_game(tab).notes
  expected[20].least = 4
  tab.click(cell(7, 3))
  expect ringed(tab) == [(3, 7)]
  tab.press("h")
  expect saved_game(tab).notes == expected and saved_game(tab).hints_used.number == 2
}

test "going back to an earlier hint counts it again, and leaves nothing to undo" {
  tab = open_tab("/?pasture=5-2")
  for (row, column, side) in [(2, 5, "thicker"), (3, 4, "thinner"), (2, 5, "thicker")] {
    hint_at(tab, row, column)
    expect offer(tab) == ("Mark them {side}", "2")
  }

  expect saved_game(tab).hints_used.number == 3 and tab.is_disabled("Undo")
}

test "selecting each cell in turn, and asking for its hint, changes no number, mark or strike" {
  set_time_limit(120s)
  tab = open_tab("/?pasture=4-1")
  write(tab, 1, 1, 1)
  mark(tab, 2, 4, :thicker, 1)
  strike(tab, 3, 3, each(4, 2))  // The second is a mistake.
  before = saved_game(tab).notes
  expect before.count(note => note != Note {}) == 5
  for at in 0..16 {
    hint_at(tab, at / 4 + 1, at % 4 + 1)
    tab.press("right")
    expect saved_game(tab).notes == before
  }
}

test "a hard step for the selected cell waits for an earlier one, so 5-37-hard takes two" {
  set_time_limit(120s)
  tab = open_tab("/?pasture=5-37-hard")
  for _ in 0..2 { tab.press("h") }
  expect saved_game(tab).notes[17] == Note { least: 3 }
  if each(true, false) { tab.click(cell(5, 4)) }

  tab.press("h")
  expect tab.has_text(
    css(".advice"),
    "The outlined patch's 4 must be in row 2, so the ringed cells can't be 4.",
  )
  expect ringed(tab) == [(2, 1), (2, 3)] and selection(tab) == (2, 1)
  for _ in 0..2 { tab.press("h") }
  expect tab.is_visible("Strike out the 3") and ringed(tab) == [(5, 4)]
}
