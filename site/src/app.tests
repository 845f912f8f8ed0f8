import test_tabs { BrowserTab, css, open_blank_tab, open_tab, wait }
import ./picture/colors
import ./player { cell, contents, paint_at, selected_in, solve_first_pasture, write }

with test_tabs

test "each patch is a slab of snow, with a gap between it and the next" {
  tab = open_tab("/")
  expect paint_at(tab, 1, 2, 100, 20) != "clear"
  expect paint_at(tab, 1, 3, 100, 20) == "clear"
}

test "a cell says what's in it, and which patch it's in" {
  tab = open_tab("/")
  expect tab.name_of(cell(1, 2)).starts_with("row 1, column 2; given 4")
  expect tab.name_of(cell(2, 3)).ends_with("hoofprint 2 at row 1, column 4")
  expect contents(tab, 1, 1) == "could be 1 3"
}

test "writing a number takes it from the options in its row and column, until it's erased" {
  tab = open_tab("/")
  write(tab, 2, 3, 1)
  expect contents(tab, 2, 3) == "written 1"
  expect [contents(tab, 2, 4), contents(tab, 3, 3)] == ["could be 2 3 4", "could be 2 3 4"]
  expect contents(tab, 3, 4) == "could be 1 2 3 4"
  tab.click("Erase")
  expect contents(tab, 2, 4) == "could be 1 2 3 4" and tab.is_disabled("Erase")
}

test "a given can't be changed by button or by key" {
  tab = open_tab("/")
  tab.click(cell(1, 2))
  expect tab.is_disabled("Write 1") and tab.is_disabled("Erase")
  tab.press("1")
  tab.press("backspace")
  expect contents(tab, 1, 2) == "given 4" and tab.is_disabled("Undo")
}

test "the arrows move the selection and stop at the edge, and a digit that's too large is ignored" {
  tab = open_tab("/")
  tab.click(cell(2, 3))
  for key in ["right", "right", "down", "3", "5"] { tab.press(key) }
  expect contents(tab, 3, 4) == "written 3" and tab.is_focused(cell(3, 4))
  expect paint_at(tab, 3, 4, 50, 5) == colors.selection
  expect paint_at(tab, 2, 3, 50, 5) != colors.selection
}

test "Undo goes back a move at a time, and to the cell that changed" {
  tab = open_tab("/")
  write(tab, 2, 2, 1)
  tab.click("Write 1")
  write(tab, 3, 3, 2)
  tab.click("Undo")
  tab.press("ctrl+z")
  expect contents(tab, 2, 2) == "could be 1 2 3" and tab.is_disabled("Undo")
  expect tab.attribute(cell(2, 2), "aria-current") == "true"
  tab.click("Redo")
  expect contents(tab, 2, 2) == "written 1"
  write(tab, 4, 4, 3)
  expect tab.is_disabled("Redo")
}

test "Redo goes to the cell that it changes" {
  tab = open_tab("/?pasture=4-1")
  write(tab, 1, 1, 1)
  write(tab, 4, 4, 3)
  for button in ["Undo", "Undo", "Redo"] { tab.click(button) }
  expect contents(tab, 1, 1) == "written 1" and selected_in(tab) == 0
  tab.click("Redo")
  expect contents(tab, 4, 4) == "written 3" and selected_in(tab) == 15
}

test "a repeat is underlined in red, and a crowded patch's hoofprint turns red" {
  tab = open_tab("/")
  write(tab, 1, 4, 4)
  expect paint_at(tab, 1, 4, 50, 80) == colors.clash and paint_at(tab, 1, 2, 50, 80) == colors.clash
  expect paint_at(tab, 1, 4, 25, 29) == colors.ink
  write(tab, 2, 3, 3)
  expect paint_at(tab, 1, 4, 25, 29) == colors.clash and paint_at(tab, 3, 3, 25, 29) == colors.ink
}

test "the page fits a small phone, where a hint is brought into view" {
  tab = open_blank_tab()
  tab.add_touch_screen()
  tab.resize(340, 640)
  tab.visit("/?pasture=7-1")
  tab.tap(cell(1, 2))
  expect not tab.overflows_horizontally(css("html, .marks button, .tools, .lineup li"))
  tab.tap("Hint")
  wait(500ms)
  card = tab.bounding_box(css("#coach"))
  expect card.y + card.height <= 640.0 and not tab.overflows_horizontally(css("html"))
}

test "a whole pasture can be played by the hints' own buttons" {
  tab = open_tab("/")

  // There are fourteen cells to fill, and two patches to mark on the way.
  for _ in 0..16 {
    tab.click("Hint")
    tab.click(css("#coach button"))
  }

  expect tab.has_text(css(".finale"), "with 16 hints.")
}

test "no run of clicks and keys breaks the page" {
  set_time_limit(120s)
  tab = open_tab("/")
  tab.set_frame_rate(4)
  tab.run_random_steps(60)
}

// Which of five points across a stretch of a cell have something painted on the snow.
fn strokes(tab: BrowserTab, row: Int, column: Int, left: Int, y: Int, ground: Str) -> List<Bool> {
  List.filled_by(5, step => paint_at(tab, row, column, left + step * 2, y) != ground)
}

test "the small numbers that are painted in a cell are its options" {
  tab = open_tab("/")
  for (row, column, options) in [(2, 1, "1.34"), (2, 2, "123."), (4, 2, "1.3.")] {
    painted = [1, 2, 3, 4].map(number => {
      if strokes(tab, row, column, number * 20 - 4, 57, colors.snow).has(true) {
        "{number}"
      } else {
        "."
      }
    })

    expect painted.join("") == options
  }
}

test "hoofprints are painted alike just where their medians are the same" {
  tab = open_tab("/")
  [a, b, c, d] = [(1, 1), (1, 4), (3, 1), (3, 3)].map(((row, column)) => {
    [13, 17, 20, 23].flat_map(y => strokes(tab, row, column, 33, y, colors.ink))
  }) else panic("there are four patches")

  expect a == c and b == d and a != b
}

// How much of a written number's ink there is in a cell.
fn ink_in(tab: BrowserTab, row: Int, column: Int) -> Int {
  var found = 0
  for y in 46..68 by 3 {
    for x in 36..66 by 3 {
      if paint_at(tab, row, column, x, y) == colors.written { found += 1 }
    }
  }

  found
}

test "the number that's painted follows the one that's written" {
  tab = open_tab("/")
  write(tab, 1, 1, 1)
  write(tab, 2, 3, 1)
  write(tab, 2, 4, 4)
  one = ink_in(tab, 1, 1)
  expect ink_in(tab, 2, 3) == one and 0 < one < ink_in(tab, 2, 4)
}

test "after a hint or Undo by key, a digit goes in the cell that has the focus" {
  (keys, row, column) = each(("h", 3, 1), ("1 down ctrl+z", 1, 1))
  tab = open_tab("/")
  tab.click(cell(1, 1))
  for key in keys.words() { tab.press(key) }
  tab.press("3")
  expect contents(tab, row, column) == "written 3" and tab.is_focused(cell(row, column))
}

// The selected cell hides its focus ring, since the canvas draws one there until the game is won.
test "on a solved pasture, the cell that has the focus doesn't hide its ring" {
  tab = open_tab("/")
  solve_first_pasture(tab)
  tab.press("up")
  expect tab.is_focused(cell(3, 4)) and tab.attribute(cell(3, 4), "aria-current") != "true"
}
