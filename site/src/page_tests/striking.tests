// Striking a number out, from the switch to what's saved. A wrong strike is in mistakes.tests.
import test_tabs { css, open_tab, wait }
import ../picture/colors
import ./onlooker { open_board }
import ./player { cell, contents, struck }

with test_tabs

test "a struck number is no option, for tints, dots and hints, and a written number hides it" {
  set_time_limit(120s)
  board = open_board(4)
  tab = board.tab
  tab.click("Strike out")
  tab.press("3")
  expect contents(tab, 1, 1) == "could be 1" and struck(tab, 1, 1) == "3"
  expect board.tints() == "-+.. .... .... -..." and board.dots(0) == "-o"
  expect board.slashes(0) == [3] and board.color(0, 64.0, 51.5) != colors.tint(:thinner)
  tab.press("3")
  expect contents(tab, 1, 1) == "could be 1 3" and board.slashes(0).is_empty()
  tab.click("Strike out 3")
  tab.click("Hint")
  expect tab.texts(css(".advice")) == ["Everything but 1 has been ruled out in row 1, column 1."]
  tab.click("Write the 1")
  expect tab.is_checked("Strike out") and tab.is_disabled("Strike out 2")
  tab.press("2")
  expect contents(tab, 1, 1) == "written 1" and struck(tab, 1, 1) == ""
  expect board.color(0, 64.0, 51.5) == colors.tint(:thinner)
  tab.click("Erase")
  expect contents(tab, 1, 1) == "could be 1" and struck(tab, 1, 1) == "3"
}

test "a strike is shared with other tabs, outlasts a reload, and goes with Start over" {
  (tab, other) = (open_tab("/"), open_tab("/"))
  tab.click(cell(2, 4))
  for key in ["x", "1"] { tab.press(key) }
  wait(100ms)
  expect [contents(tab, 2, 4), contents(other, 2, 4)] == ["could be 2 3 4", "could be 2 3 4"]
  expect tab.is_checked("Strike out") and not other.is_checked("Strike out")
  tab.reload()
  expect contents(tab, 2, 4) == "could be 2 3 4" and not tab.is_checked("Strike out")
  tab.click("Start over")
  expect tab.has_text(css("dialog"), "Your numbers, marks and strikes will go.")
  tab.click("Clear it")
  expect contents(tab, 2, 4) == "could be 1 2 3 4"
  tab.click("Undo")
  expect contents(tab, 2, 4) == "could be 2 3 4" and struck(tab, 2, 4) == "1"
}

test "the switch goes off whenever a pasture opens" {
  tab = open_tab("/")
  tab.click("Strike out")
  tab.click(each("Pasture 2", "5×5"))
  expect not tab.is_checked("Strike out")
  tab.press("x")
  expect tab.is_checked("Strike out")
  tab.back()
  expect not tab.is_checked("Strike out")
}

test "a held key flickers neither the switch nor a strike" {
  tab = open_tab("/")
  for key in ["x", "3"] {
    tab.key_down(key)
    tab.key_repeat(key)
    tab.key_up(key)
  }

  expect tab.is_checked("Strike out") and struck(tab, 1, 1) == "3"
}

test "the number keys take another style and name while they strike, and show which are struck" {
  tab = open_tab("/")
  expect tab.count(css(".keys.striking, .keys [aria-pressed]")) == 0
  tab.press("x")
  expect tab.count(css(".keys.striking button")) == 4 and not tab.is_visible("Write 3")
  tab.press("3")
  expect tab.texts(css(".keys [aria-pressed=true]")) == ["3"]
}
