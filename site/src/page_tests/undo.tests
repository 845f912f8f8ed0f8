// Undo and Redo, and the cell that they select.
import test_tabs { css, open_tab }
import ../rules/notes { Note }
import ./player { cell, contents, saved_game, selection, write }

with test_tabs

test "Undo goes back a move at a time, and to the cell that changed" {
  tab = open_tab("/")
  write(tab, 2, 2, 1)
  tab.click("Write 1")
  write(tab, 3, 3, 2)
  tab.click("Undo")
  tab.press("ctrl+z")
  expect contents(tab, 2, 2) == "could be 1 2 3" and tab.is_disabled("Undo")
  expect selection(tab) == (2, 2)
  tab.click("Redo")
  expect contents(tab, 2, 2) == "written 1"
  write(tab, 4, 4, 3)
  expect tab.is_disabled("Redo")
}

test "Redo goes to the cell that it changes" {
  tab = open_tab("/?pasture=4-1")
  write(tab, 1, 1, 1)
  write(tab, 4, 4, 3)
  for button in ["Undo", "Undo", "Redo"] { tab.click(button) }
  expect contents(tab, 1, 1) == "written 1" and selection(tab) == (1, 1)
  tab.click("Redo")
  expect contents(tab, 4, 4) == "written 3" and selection(tab) == (4, 4)
}

test "Redo and Undo of a hint both go to its cell, whatever is selected in between" {
  tab = open_tab("/?pasture=5-2")
  tab.click(cell(2, 5))
  for key in ["h", "h", "ctrl+z"] { tab.press(key) }
  for (button, least) in [("Redo", 3), ("Undo", 1)] {
    tab.click(cell(5, 1))
    tab.click(button)
    expect [3, 9].all(at => saved_game(tab).notes[at] == Note { least })
      and selection(tab) == (2, 5)
  }
}

test "Undo and Redo of Start over go to the cell that was selected then, and keep the count" {
  tab = open_tab("/?pasture=4-1")
  write(tab, 1, 1, 1)
  tab.click("Hint")
  tab.click(cell(4, 4))
  tab.click("Start over")
  tab.click("Clear it")
  expect contents(tab, 1, 1) == "could be 1 3" and tab.count(css(".advice")) == 0
  for (button, expected) in [("Undo", "written 1"), ("Redo", "could be 1 3")] {
    tab.click(cell(2, 2))
    tab.click(button)
    expect contents(tab, 1, 1) == expected and selection(tab) == (4, 4)
    expect saved_game(tab).hints_used.number == 1
  }
}
