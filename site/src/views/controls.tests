import test_tabs { css, open_tab }
import ../picture/colors
import ../page_tests/onlooker { Board }
import ../page_tests/player { cell, contents, selection, write }

with test_tabs

test "a mark narrows a cell, is remembered at other thresholds, and comes off when made again" {
  tab = open_tab("/")
  tab.click(cell(3, 3))
  tab.click("Mark thicker than 2½")
  expect contents(tab, 3, 3) == "could be 3 4" and Board(tab).tints() == ".+.. .... ..+. -..."
  expect tab.attribute("Mark thicker than 2½", "aria-pressed") == "true"
  tab.type("Threshold", "1")
  expect Board(tab).tints() == ".+.. .... ..+. +..."
  tab.type("Threshold", "2")
  tab.click("Mark thicker than 2½")
  expect contents(tab, 3, 3) == "could be 1 2 3 4"
}

test "a cell with a number in it can't be marked" {
  tab = open_tab("/")
  write(tab, 3, 3, 2)
  expect tab.is_disabled("Mark thinner than 2½")
  tab.press("s")
  tab.click("Erase")
  expect contents(tab, 3, 3) == "could be 1 2 3 4"
}

test "the keys move the threshold no further than the pasture's ends, and mark cells" {
  tab = open_tab("/")
  tab.click(cell(3, 3))
  for key in ["w", "w", "w", "a", "q", "q", "q", "s"] { tab.press(key) }
  expect contents(tab, 3, 3) == "could be 2 3" and tab.value("Threshold") == "1"
}

test "while the slider has the focus, the arrows move it and not the selection" {
  tab = open_tab("/")
  tab.click(cell(2, 2))
  tab.press_in("Threshold", "right")
  expect tab.value("Threshold") == "3" and selection(tab) == (2, 2)
}

test "a mark is painted in its own cell" {
  tab = open_tab("/")
  tab.click(cell(2, 3))
  tab.click("Mark thicker than 2½")
  (board, across) = (Board(tab), List.filled_by(20, step => F64(30 + step * 2)))
  expect across.any(x => board.color(6, x, 86.0) == colors.written)
  expect not across.any(x => board.color(7, x, 86.0) == colors.written)
}

test "on the largest pasture, the keys follow the slider to its end, and each writes its number" {
  tab = open_tab("/?pasture=7-1")
  tab.click(cell(7, 7))
  for _ in 0..4 { tab.press("w") }
  expect tab.texts(css(".thumb")) == ["6½"] and tab.texts(css(".keys .thicker")) == ["7"]
  for number in 1..=7 {
    tab.click(css(".keys button", text: "{number}"))
    expect contents(tab, 7, 7) == "written {number}"
  }
}
