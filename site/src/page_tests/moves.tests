// Writing, erasing and marking.
import test_tabs { css, open_tab }
import ./onlooker { Board }
import ./player { cell, contents, write }

with test_tabs

test "writing a number takes it from the options in its row and column, until it's erased" {
  tab = open_tab("/")
  write(tab, 2, 3, 1)
  expect contents(tab, 2, 3) == "written 1"
  expect [contents(tab, 2, 4), contents(tab, 3, 3)] == ["could be 2 3 4", "could be 2 3 4"]
  expect contents(tab, 3, 4) == "could be 1 2 3 4"
  tab.click("Erase")
  expect contents(tab, 2, 4) == "could be 1 2 3 4" and tab.is_disabled("Erase")
}

test "a given can't be changed by button or by key" {
  tab = open_tab("/")
  tab.click(cell(1, 2))
  expect tab.is_disabled("Write 1") and tab.is_disabled("Erase")
  tab.press("1")
  tab.press("backspace")
  expect contents(tab, 1, 2) == "given 4" and tab.is_disabled("Undo")
}

test "on the largest pasture, the keys follow the slider to its end, and each writes its number" {
  tab = open_tab("/?pasture=7-1")
  tab.click(cell(7, 7))
  for _ in 0..4 { tab.press("w") }
  expect tab.texts(css(".thumb")) == ["6½"] and tab.texts(css(".keys .thicker")) == ["7"]
  for number in 1..=7 {
    tab.click(css(".keys button", text: "{number}"))
    expect contents(tab, 7, 7) == "written {number}"
  }
}

test "a mark narrows a cell, is remembered at other thresholds, and comes off when made again" {
  tab = open_tab("/")
  tab.click(cell(3, 3))
  tab.click("Mark thicker than 2½")
  expect contents(tab, 3, 3) == "could be 3 4" and Board(tab).tints() == ".+.. .... ..+. -..."
  expect tab.attribute("Mark thicker than 2½", "aria-pressed") == "true"
  tab.type("Threshold", "1")
  expect Board(tab).tints() == ".+.. .... ..+. +..."
  tab.type("Threshold", "2")
  tab.click("Mark thicker than 2½")
  expect contents(tab, 3, 3) == "could be 1 2 3 4"
}

test "a cell with a number in it can't be marked" {
  tab = open_tab("/")
  write(tab, 3, 3, 2)
  expect tab.is_disabled("Mark thinner than 2½")
  tab.press("s")
  tab.click("Erase")
  expect contents(tab, 3, 3) == "could be 1 2 3 4"
}
