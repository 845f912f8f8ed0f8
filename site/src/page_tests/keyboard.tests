// The keys, and the focus that they go to.
import random
import test_tabs { css, open_tab, wait }
import ../picture/colors
import ./onlooker { Board, open_board }
import ./player { cell, contents, open_still_tab, selection, solve_first_pasture }

with test_tabs

test "the arrows move the selection and stop at the edge, and a digit that's too large is ignored" {
  tab = open_tab("/")
  tab.click(cell(2, 3))
  for key in ["right", "right", "down", "3", "5"] { tab.press(key) }
  expect contents(tab, 3, 4) == "written 3" and tab.is_focused(cell(3, 4))
  expect Board(tab).showing(colors.selection, 50.0, 5.0) == ".... .... ...x ...."
}

test "the keys move the threshold no further than the pasture's ends, and mark cells" {
  tab = open_tab("/")
  tab.click(cell(3, 3))
  for key in ["w", "w", "w", "a", "q", "q", "q", "s"] { tab.press(key) }
  expect contents(tab, 3, 3) == "could be 2 3" and tab.value("Threshold") == "1"
}

test "while the slider has the focus, the arrows move it and not the selection" {
  tab = open_tab("/")
  tab.click(cell(2, 2))
  tab.press_in("Threshold", "right")
  expect tab.value("Threshold") == "3" and selection(tab) == (2, 2)
}

test "after a hint or Undo by key, a digit goes in the cell that has the focus" {
  (keys, row, column) = each(("h", 3, 1), ("1 down ctrl+z", 1, 1))
  tab = open_tab("/")
  tab.click(cell(1, 1))
  for key in keys.words() { tab.press(key) }
  tab.press("3")
  expect contents(tab, row, column) == "written 3" and tab.is_focused(cell(row, column))
}

// The selected cell hides its focus ring, since the canvas draws one there until the game is won.
test "on a solved pasture, the cell that has the focus doesn't hide its ring" {
  tab = open_tab("/")
  solve_first_pasture(tab)
  tab.press("up")
  expect tab.is_focused(cell(3, 4)) and selection(tab) is none
}

test "the keyboard still works once the switch has disabled the key that had the focus" {
  tab = open_board(4).tab
  tab.click("Write 3")
  tab.press("x")
  expect tab.is_disabled("Strike out 3")
  wait(100ms)
  for key in ["x", "1"] { tab.press(key) }
  expect contents(tab, 1, 1) == "written 1"
}

const some_keys =
  "up down left right 1 2 a s x h h backspace ctrl+z ctrl+z ctrl+shift+z tab shift+tab"

test "whatever moves the focus or the selection, a cell that has the focus is the selected one" {
  set_time_limit(120s)
  tab = open_still_tab("/?pasture=5-1")
  tab.click("Pasture 2")

  var rng = random.new(1), steps_on_the_board = 0
  for step in 0..120 {
    match step % 12 {
      // A screen reader can put the focus on any cell without clicking it.
      3 => tab.focus(css("#cell-{rng.below(25)}"))
      9 => if step % 24 == 9 { tab.back() } else { tab.forward() }
      else => tab.press(rng.choice(some_keys.words().list()) else panic("there are keys"))
    }

    if tab.count(css(".cells :focus")) == 0 { continue }
    expect selection(tab) is some((row, column)) and tab.is_focused(cell(row, column))
    steps_on_the_board += 1
  }

  expect steps_on_the_board > 60
}
