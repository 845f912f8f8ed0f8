// Mistakes: the warnings about a broken rule, and the hints that name a wrong note.
import test_tabs { css, open_tab }
import ../picture/colors
import ../rules/notes { Note }
import ./onlooker { Board, open_board }
import ./player {
  cell, contents, hint_at, mark, offer, ringed, saved_game, selection, strike, struck, write,
}

with test_tabs

test "each kind of broken rule has its own warning" {
  tab = open_tab("/")
  expect tab.count(css(".warning")) == 0
  write(tab, 1, 1, 4)
  expect tab.texts(css(".warning")) == ["A number is repeated in a row or column."]
  tab.click("Undo")
  write(tab, 3, 1, 1)
  expect tab.texts(css(".warning"))
    == ["The red hoofprint can't be the middle value of its patch any more."]
  tab.click("Undo")
  write(tab, 2, 1, 3)
  write(tab, 1, 3, 1)
  expect tab.texts(css(".warning")) == ["No number fits in the cell with the red cross."]
}

test "a repeat is underlined in red, and a crowded patch's hoofprint turns red" {
  tab = open_tab("/")
  board = Board(tab)
  write(tab, 1, 4, 4)
  expect board.showing(colors.clash, 50.0, 80.0) == ".x.x .... .... ...."
  expect board.color(3, 25.0, 29.0) == colors.ink
  write(tab, 2, 3, 3)
  expect board.color(3, 25.0, 29.0) == colors.clash and board.color(10, 25.0, 29.0) == colors.ink
}

test "on the largest pasture, each broken rule is red in its own place" {
  board = open_board(7)
  tab = board.tab

  // The last row has a 3 and a 6 already. A second 3 is also too thin for the patch with the 7.
  tab.click(css("#cell-43"))
  tab.click("Write 3")

  // This cell's column has a 7, so nothing thicker than 6½ is left for it.
  tab.click(css("#cell-46"))
  tab.type("Threshold", "6")
  tab.click("Mark thicker than 6½")

  expect board.showing(colors.clash, 50.0, 80.0) == board.grid_of([42, 43])
  expect board.showing(colors.clash, 28.0, 27.0) == board.grid_of([35])
  expect board.color(46, 50.0, 56.0) == colors.clash and board.color(47, 50.0, 56.0) != colors.clash

  tab.click(css("#cell-43"))
  tab.click("Hint")
  expect tab.texts(css(".advice")) == ["The 3 in row 7, column 2 is wrong."]
  expect board.showing(colors.clash, 50.0, 96.0) == board.grid_of([43])
}

test "a hint points out a wrong number, and then the wrong mark under it" {
  tab = open_tab("/")
  tab.click(cell(2, 4))
  tab.click("Mark thinner than 2½")
  tab.click("Write 1")
  tab.click("Hint")
  expect tab.texts(css(".advice")) == ["The 1 in row 2, column 4 is wrong."]
  tab.click("Erase it")
  tab.click("Hint")
  expect tab.texts(css(".advice")) == ["The mark “thinner than 2½” in row 2, column 4 is wrong."]
}

test "a hint names the wrong one of two marks, and takes off that one alone" {
  board = open_board(4)
  tab = board.tab
  mark(tab, 1, 3, :thicker, 1)
  mark(tab, 1, 3, :thinner, 2)
  tab.click("Hint")
  expect tab.texts(css(".advice")) == ["The mark “thinner than 2½” in row 1, column 3 is wrong."]
  expect board.showing(colors.clash, 50.0, 96.0) == board.grid_of([2])
  expect board.showing(colors.hint, 25.0, 33.0) == board.grid_of([])
  tab.click("Erase it")
  expect contents(tab, 1, 3) == "could be 2 3" and board.mark(2) == ">1"
  tab.click("Undo")
  expect contents(tab, 1, 3) == "could be 2"
  tab.click("Erase")
  expect contents(tab, 1, 3) == "could be 1 2 3"
}

test "a right mark outlasts the hints about the wrong number and the wrong mark in its cell" {
  tab = open_tab("/")
  mark(tab, 2, 3, :thicker, 1)
  mark(tab, 2, 3, :thinner, 3)
  write(tab, 2, 3, 2)
  tab.click("Hint")
  expect tab.texts(css(".advice")) == ["The 2 in row 2, column 3 is wrong."]
  tab.click("Erase it")
  expect contents(tab, 2, 3) == "could be 2 3"
  tab.click("Hint")
  said = tab.texts(css(".advice"))
  tab.click("Erase it")
  expect contents(tab, 2, 3) == "could be 1 2 3"
  expect said == ["The mark “thicker than 1½” in row 2, column 3 is wrong."]
}

test "taking off a wrong mark doesn't bring back the right one that it replaced, but Undo does" {
  tab = open_tab("/?pasture=4-1")
  for threshold in [1, 3] { mark(tab, 2, 1, :thicker, threshold) }
  tab.click("Hint")
  expect tab.texts(css(".advice")) == ["The mark “thicker than 3½” in row 2, column 1 is wrong."]
  tab.click("Erase it")
  expect contents(tab, 2, 1) == "could be 1 3 4" and saved_game(tab).notes[4] == Note {}
  for left in ["could be 4", "could be 3 4"] {
    tab.click("Undo")
    expect contents(tab, 2, 1) == left
  }
}

test "a wrong mark is no mistake until the right number that hides it is erased" {
  tab = open_tab("/?pasture=4-1")
  mark(tab, 1, 1, :thicker, 2)
  write(tab, 1, 1, 1)
  tab.click("Hint")
  expect offer(tab) == ("Mark it thicker", "2") and ringed(tab) == [(3, 2)]
  tab.click(cell(1, 1))
  tab.click("Erase")
  tab.click("Hint")
  expect tab.texts(css(".advice")) == ["The mark “thicker than 2½” in row 1, column 1 is wrong."]
}

test "a hint names a wrong strike, and restores that number alone" {
  set_time_limit(120s)
  board = open_board(4)
  tab = board.tab
  mark(tab, 1, 3, :thicker, 1)
  for number in [3, 2] { strike(tab, 1, 3, number) }
  expect struck(tab, 1, 3) == "2 3" and board.is_flagged(2)
  tab.click("Hint")
  expect tab.texts(css(".advice")) == ["The 3 in row 1, column 3 shouldn't be struck out."]
  tab.click("Restore it")
  expect contents(tab, 1, 3) == "could be 3" and struck(tab, 1, 3) == "2" and board.mark(2) == ">1"
  expect board.color(2, 85.0, 84.0) != colors.clash
    and board.color(2, 86.0, 29.0) == colors.tint(:thicker)
  tab.click("Undo")
  expect contents(tab, 1, 3) == "nothing fits" and board.is_flagged(2)
  tab.click("Erase")
  expect contents(tab, 1, 3) == "could be 1 2 3" and tab.is_disabled("Erase")
}

test "hints name a cell's wrong number, then its wrong mark, and then its wrong strike" {
  tab = open_tab("/")
  strike(tab, 2, 3, 1)
  mark(tab, 2, 3, :thicker, 1)
  write(tab, 2, 3, 2)
  for (said, left) in [
    ("The 2 in row 2, column 3 is wrong.", "could be 2 3 4"),
    ("The mark “thicker than 1½” in row 2, column 3 is wrong.", "could be 2 3 4"),
    ("The 1 in row 2, column 3 shouldn't be struck out.", "could be 1 2 3 4"),
  ] {
    tab.click("Hint")
    expect tab.texts(css(".advice")) == [said]
    tab.click(css("#coach button"))
    expect contents(tab, 2, 3) == left
  }
}

test "of two mistakes, the selected one is named" {
  tab = open_tab("/?pasture=4-1")
  write(tab, 1, 1, 3)
  write(tab, 4, 4, 1)
  tab.click("Hint")
  expect tab.texts(css(".advice")) == ["The 1 in row 4, column 4 is wrong."]
  tab.click("Erase it")
  expect contents(tab, 4, 4).starts_with("could be") and contents(tab, 1, 1) == "written 3"
}

test "a mistake anywhere comes before a step for the selected cell" {
  tab = open_tab("/?pasture=4-1")
  write(tab, 1, 1, 3)
  hint_at(tab, 3, 2)
  expect tab.texts(css(".advice")) == ["The 3 in row 1, column 1 is wrong."]
  expect selection(tab) == (1, 1)
}
