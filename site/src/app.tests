import test_tabs { css, open_blank_tab, open_tab, wait }
import ./picture/colors
import ./page_tests/onlooker { Board }
import ./page_tests/player { cell, contents, selection, solve_first_pasture, write }

with test_tabs

test "each patch is a slab of snow, with a gap between it and the next" {
  board = Board(open_tab("/"))
  expect board.color(1, 100.0, 20.0) != "clear" and board.color(2, 100.0, 20.0) == "clear"
}

test "a cell says what's in it, and which patch it's in" {
  tab = open_tab("/")
  expect tab.name_of(cell(1, 2)).starts_with("row 1, column 2; given 4")
  expect tab.name_of(cell(2, 3)).ends_with("hoofprint 2 at row 1, column 4")
  expect contents(tab, 1, 1) == "could be 1 3"
}

test "writing a number takes it from the options in its row and column, until it's erased" {
  tab = open_tab("/")
  write(tab, 2, 3, 1)
  expect contents(tab, 2, 3) == "written 1"
  expect [contents(tab, 2, 4), contents(tab, 3, 3)] == ["could be 2 3 4", "could be 2 3 4"]
  expect contents(tab, 3, 4) == "could be 1 2 3 4"
  tab.click("Erase")
  expect contents(tab, 2, 4) == "could be 1 2 3 4" and tab.is_disabled("Erase")
}

test "a given can't be changed by button or by key" {
  tab = open_tab("/")
  tab.click(cell(1, 2))
  expect tab.is_disabled("Write 1") and tab.is_disabled("Erase")
  tab.press("1")
  tab.press("backspace")
  expect contents(tab, 1, 2) == "given 4" and tab.is_disabled("Undo")
}

test "the arrows move the selection and stop at the edge, and a digit that's too large is ignored" {
  tab = open_tab("/")
  tab.click(cell(2, 3))
  for key in ["right", "right", "down", "3", "5"] { tab.press(key) }
  expect contents(tab, 3, 4) == "written 3" and tab.is_focused(cell(3, 4))
  expect Board(tab).showing(colors.selection, 50.0, 5.0) == ".... .... ...x ...."
}

test "the page fits a small phone, where a hint is brought into view" {
  tab = open_blank_tab()
  tab.add_touch_screen()
  tab.resize(340, 640)
  tab.visit("/?pasture=7-1")
  tab.tap(cell(1, 2))
  expect not tab.overflows_horizontally(css("html, .marks button, .tools, .lineup li"))
  tab.tap("Hint")
  wait(500ms)
  card = tab.bounding_box(css("#coach"))
  expect card.y + card.height <= 640.0 and not tab.overflows_horizontally(css("html"))
}

test "no run of clicks and keys breaks the page" {
  set_time_limit(120s)
  tab = open_tab("/")
  tab.set_frame_rate(4)
  tab.run_random_steps(60)
}

test "the small numbers that are painted in a cell are its options" {
  board = Board(open_tab("/"))
  expect board.options(4) == [1, 3, 4] and board.options(5) == [1, 2, 3]
  expect board.options(13) == [1, 3]
}

test "the hoofprints can be read on a screen of ordinary sharpness" {
  expect Board(open_tab("/")).hoofprints() == "3..2 .... 3.2. ...."
}

test "the number that's painted follows the one that's written" {
  tab = open_tab("/")
  write(tab, 1, 1, 1)
  write(tab, 2, 3, 1)
  write(tab, 2, 4, 4)
  expect Board(tab).numbers(colors.written) == "1... ..14 .... ...."
}

test "after a hint or Undo by key, a digit goes in the cell that has the focus" {
  (keys, row, column) = each(("h", 3, 1), ("1 down ctrl+z", 1, 1))
  tab = open_tab("/")
  tab.click(cell(1, 1))
  for key in keys.words() { tab.press(key) }
  tab.press("3")
  expect contents(tab, row, column) == "written 3" and tab.is_focused(cell(row, column))
}

// The selected cell hides its focus ring, since the canvas draws one there until the game is won.
test "on a solved pasture, the cell that has the focus doesn't hide its ring" {
  tab = open_tab("/")
  solve_first_pasture(tab)
  tab.press("up")
  expect tab.is_focused(cell(3, 4)) and selection(tab) is none
}
