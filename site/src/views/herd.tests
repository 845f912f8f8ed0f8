import test_tabs { BrowserTab, css, open_blank_tab, open_tab, wait }
import ../player { cell, contents, solve_first_pasture, tints, write }

with test_tabs

// Draws an "o" for each cell that has the white rim of a hole in it.
fn holes(tab: BrowserTab) -> Text {
  size = tab.bounding_box(cell(1, 1)).width
  rows = [0.0, 1.0, 2.0, 3.0].map(row => {
    [0.0, 1.0, 2.0, 3.0]
      .map(column => {
        color = tab.color_at(css("#herd"), (column + 0.57) * size, (0.8 + row + 0.89) * size)
        if color.a == 255 and color.b == 255 { "o" } else { "." }
      })
      .join("")
  })

  rows.join(" ")
}

const no_holes = ".... .... .... ...."
const at_the_ones = "o... ..o. ...o .o.."

test "once the pasture is solved, the herd digs at the 1s and nowhere else" {
  tab = open_tab("/")
  tab.set_frame_rate(5)
  solve_first_pasture(tab)
  expect tab.has_text(css(".finale"), "You read the crust without a hint.")
  expect tints(tab) == "-+++ ++-+ +++- +-++" and holes(tab) == no_holes
  wait(6s)
  expect holes(tab) == at_the_ones

  tab.click("Start over")
  wait(1s)
  expect holes(tab) == no_holes
    and contents(tab, 1, 1) == "could be 1 3"
    and tab.is_disabled("Undo")
}

test "with less motion, the holes are there at once" {
  tab = open_blank_tab()
  tab.set_reduced_motion(true)
  tab.visit("/")
  solve_first_pasture(tab)
  wait(100ms)
  expect holes(tab) == at_the_ones
}

test "a full grid with a mistake in it isn't won" {
  tab = open_tab("/")
  for index, number in [1, 4, 3, 2, 3, 2, 1, 4, 4, 3, 2, 1, 2, 1, 4, 4] {
    tab.click(cell(index / 4 + 1, index % 4 + 1))
    tab.press("{number}")
  }

  expect tab.count(css(".finale")) == 0 and tab.count(css(".warning")) == 1
  write(tab, 4, 4, 3)
  expect tab.count(css(".finale")) == 1
}

test "a solved pasture stays solved under stray keys, and a hint that's shown twice counts once" {
  tab = open_tab("/")
  tab.click("Hint")
  tab.click("Hint")
  solve_first_pasture(tab)
  for key in ["1", "backspace", "ctrl+z", "h"] { tab.press(key) }
  expect tab.has_text(css(".finale"), "You read the crust with 1 hint.")
}
