// Winning, and the herd that then comes down to dig.
import test_tabs { BrowserTab, TestColor, css, open_tab, wait }
import ../rules/grid { Width }
import ../rules/sketch { draw_grid, pinned, pinned_number, symbols }
import ./onlooker { Board }
import ./player { cell, contents, open_still_tab, solve_first_pasture, write }

with test_tabs

// The herd's color at a point, which is measured in cells from the board's top left corner.
fn color_over(tab: BrowserTab, width: Int, x: F64, y: F64) -> TestColor {
  size = tab.bounding_box(cell(1, 1)).width
  tab.color_at(css("#herd"), x * size, (0.2 * F64(width) + y) * size)
}

// Draws an "o" for each cell that has the white rim of a hole in it.
fn holes(tab: BrowserTab, width: Int = 4) -> Text {
  draw_grid(width, at => {
    color = color_over(tab, width, F64(at % width) + 0.57, F64(at / width) + 0.89)
    if color.a == 255 and color.b == 255 { "o" } else { "." }
  })
}

// Whether there's a reindeer's brown back to the left or the right of a hole in this cell.
fn is_attended(tab: BrowserTab, width: Int, at: Int) -> Bool {
  [0.03, 0.97].any(x => {
    color = color_over(tab, width, F64(at % width) + x, F64(at / width) + 0.35)
    color.a == 255 and color.b < color.r < 200
  })
}

const no_holes = ".... .... .... ...."
const at_the_ones = "o... ..o. ...o .o.."

test "once the pasture is solved, the herd digs at the 1s and nowhere else" {
  tab = open_tab("/")
  tab.set_frame_rate(5)
  solve_first_pasture(tab)
  expect tab.has_text(css(".finale"), "You read the crust without a hint.")
  expect Board(tab).tints() == "-+++ ++-+ +++- +-++" and holes(tab) == no_holes
  wait(6s)
  expect holes(tab) == at_the_ones

  tab.click("Start over")
  tab.click("Clear it")
  wait(1s)
  expect holes(tab) == no_holes
    and contents(tab, 1, 1) == "could be 1 3"
    and tab.is_disabled("Undo")
}

test "in every size, the answer wins, and a reindeer digs at each 1" {
  set_time_limit(120s)
  width: Width = each(4, 5, 6, 7)
  answer = symbols(pinned(width).answer)
  tab = open_tab("/?pasture={width}-{pinned_number(width)}")
  tab.set_frame_rate(2)
  for at, number in answer {
    tab.click(css("#cell-{at}"))
    tab.press(number)
  }

  expect tab.count(css(".finale")) == 1 and not holes(tab, width: width).has('o')
  wait(8s)
  expect holes(tab, width: width)
    == draw_grid(width, at => if answer[at] == "1" { "o" } else { "." })
  for at, number in answer {
    if number == "1" { expect is_attended(tab, width, at) }
  }
}

test "with less motion, the holes are there at once" {
  tab = open_still_tab("/")
  solve_first_pasture(tab)
  wait(100ms)
  expect holes(tab) == at_the_ones
}

test "a full grid with a mistake in it isn't won" {
  tab = open_tab("/")
  for index, number in [1, 4, 3, 2, 3, 2, 1, 4, 4, 3, 2, 1, 2, 1, 4, 4] {
    tab.click(cell(index / 4 + 1, index % 4 + 1))
    tab.press("{number}")
  }

  expect tab.count(css(".finale")) == 0 and tab.count(css(".warning")) == 1
  write(tab, 4, 4, 3)
  expect tab.count(css(".finale")) == 1
}

test "a solved pasture stays solved under stray keys, and a hint that's shown twice counts once" {
  tab = open_tab("/")
  tab.click("Hint")
  tab.click("Hint")
  solve_first_pasture(tab)
  for key in ["1", "backspace", "ctrl+z", "h"] { tab.press(key) }
  expect tab.has_text(css(".finale"), "You read the crust with 1 hint.")
}
