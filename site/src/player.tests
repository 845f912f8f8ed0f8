// Steps and questions that the page tests share. Rows and columns count from 1, as they do on the
// page.
//
// The page opens on this pasture. Its givens are the 4 in row 1 and the 2 in row 4.
//
//     a a a b     1 4 3 2     a: 3
//     a a b b     3 2 1 4     b: 2
//     c c d d     4 3 2 1     c: 3
//     c d d d     2 1 4 3     d: 2
import test_tabs { BrowserTab, css }
import ./rules/median { Side }

pub fn cell(row: Int, column: Int) -> Text {
  css(".cells [aria-label^='row {row}, column {column};']")
}

// The selected cell's number, which counts from 0.
pub fn selected_in(tab: BrowserTab) -> Int {
  id = tab.attribute(css(".cells [aria-current=true]"), "id") else ""
  id.strip_prefix("cell-")?.to_int() else panic("a cell is selected")
}

pub fn write(tab: BrowserTab, row: Int, column: Int, number: Int) {
  tab.click(cell(row, column))
  tab.click("Write {number}")
}

pub fn mark(tab: BrowserTab, row: Int, column: Int, side: Side, threshold: Int) {
  tab.click(cell(row, column))
  tab.type("Threshold", "{threshold}")
  tab.click("Mark {side.name} than {threshold}½")
}

// Leaves the switch off.
pub fn strike(tab: BrowserTab, row: Int, column: Int, number: Int) {
  tab.click(cell(row, column))
  tab.click("Strike out")
  tab.click("Strike out {number}")
  tab.click("Strike out")
}

// The numbers that a screen reader says are struck out in a cell, such as "2 3".
pub fn struck(tab: BrowserTab, row: Int, column: Int) -> Text {
  tab.name_of(cell(row, column)).split_text("; ").list()[2].strip_prefix("struck out ") else ""
}

// What a screen reader says is in a cell, such as "written 3" or "could be 1 2".
pub fn contents(tab: BrowserTab, row: Int, column: Int) -> Text {
  tab.name_of(cell(row, column)).split_text("; ").list()[1]
}

// The board's color at a point of a cell, which is measured in hundredths of the cell.
pub fn paint_at(tab: BrowserTab, row: Int, column: Int, x: Int, y: Int) -> Text {
  unit = tab.bounding_box(cell(1, 1)).width / 100.0
  color =
    tab.color_at(css("#board"), F64(column * 100 - 100 + x) * unit, F64(row * 100 - 100 + y) * unit)
  if color.a == 0 { "clear" } else { "#{color.r.hex(2)}{color.g.hex(2)}{color.b.hex(2)}" }
}

// The tints that are painted on a board of four, as "-" for thinner, "+" for thicker and "." for
// undecided.
pub fn tints(tab: BrowserTab) -> Text {
  rows = [1, 2, 3, 4].map(row => {
    [1, 2, 3, 4]
      .map(column => match paint_at(tab, row, column, 86, 40) {
        "#fbe3a1" => "-"
        "#b5d3f7" => "+"
        "#fbfdff" => "."
        else => "?"
      })
      .join("")
  })

  rows.join(" ")
}

pub fn solve_first_pasture(tab: BrowserTab) {
  for index, number in [1, 4, 3, 2, 3, 2, 1, 4, 4, 3, 2, 1, 2, 1, 4, 3] {
    tab.click(cell(index / 4 + 1, index % 4 + 1))
    tab.press("{number}")
  }
}
