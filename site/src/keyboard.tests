import random
import test_tabs { css }
import ./page_tests/player { cell, open_still_tab, selection }

with test_tabs

const keys = "up down left right 1 2 a s x h h backspace ctrl+z ctrl+z ctrl+shift+z tab shift+tab"

test "whatever moves the focus or the selection, a cell that has the focus is the selected one" {
  set_time_limit(120s)
  tab = open_still_tab("/?pasture=5-1")
  tab.click("Pasture 2")

  var rng = random.new(1), steps_on_the_board = 0
  for step in 0..120 {
    match step % 12 {
      // A screen reader can put the focus on any cell without clicking it.
      3 => tab.focus(css("#cell-{rng.below(25)}"))
      9 => if step % 24 == 9 { tab.back() } else { tab.forward() }
      else => tab.press(rng.choice(keys.words().list()) else panic("there are keys"))
    }

    if tab.count(css(".cells :focus")) == 0 { continue }
    expect selection(tab) is some((row, column)) and tab.is_focused(cell(row, column))
    steps_on_the_board += 1
  }

  expect steps_on_the_board > 60
}
