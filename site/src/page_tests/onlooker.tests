// Reads the board from its pixels alone, as a player has to. Points in a cell are measured in
// hundredths of it, and grids are written as in rules/sketch.tests.
import test_tabs { BrowserTab, TestColor, css }
import ./player { Screen, open_still_tab, width_in }
import ../rules/grid { Cell, Width, thicknesses }
import ../rules/sketch { draw_grid, letter, pinned_number }

// `unit` is how many of the page's pixels there are in a hundredth of a cell.
pub data Board { tab: BrowserTab, width: Int, unit: F64 }

// The board that's in this tab now.
pub fn Board.new(tab: BrowserTab) -> Board {
  width = width_in(tab)
  Board { tab, width, unit: tab.bounding_box(css(".cells")).width / F64(width * 100) }
}

// This is sharp enough for the smallest numbers.
pub const sharp_screen = Screen { width: 1280, height: 800, pixel_ratio: 2.0 }

// Opens the pinned pasture of this size.
pub fn open_board(width: Width) -> Board {
  Board(open_still_tab("/?pasture={width}-{pinned_number(width)}", screen: sharp_screen))
}

pub fn Board.pixel(self, cell: Cell, x: F64, y: F64) -> TestColor {
  (left, top) = (F64(cell % @width * 100), F64(cell / @width * 100))
  @tab.color_at(css("#board"), (left + x) * @unit, (top + y) * @unit)
}

pub fn Board.color(self, cell: Cell, x: F64, y: F64) -> Text {
  color = @pixel(cell, x, y)
  if color.a == 0 { "clear" } else { "#{color.r.hex(2)}{color.g.hex(2)}{color.b.hex(2)}" }
}

// Two cells are in one patch if there's no gap in the snow between them.
pub fn Board.patches(self) -> Text {
  var firsts = List.filled_by(@width * @width, cell => cell)
  for cell in 0..firsts.size {
    var joined = List<Cell>()
    if cell % @width > 0 and @color(cell, 0.0, 50.0) != "clear" { joined.push(cell - 1) }
    if cell >= @width and @color(cell, 70.0, 0.0) != "clear" { joined.push(cell - @width) }
    for other in joined {
      (low, high) = (min(firsts[cell], firsts[other]), max(firsts[cell], firsts[other]))
      firsts = firsts.map(first => if first == high { low } else { first })
    }
  }

  draw_grid(@width, cell => letter(Set.of(firsts[..firsts[cell]]).size))
}

pub fn Board.hoofprints(self) -> Text {
  draw_grid(@width, cell => {
    if @pixel(cell, 28.0, 27.0).g > 128 { return "." }
    @digit(cell, 37.5, 17.5, size: 22.0, is_pale: true)
  })
}

// The large numbers that are painted in this color.
pub fn Board.numbers(self, color: Str) -> Text {
  draw_grid(@width, cell => {
    is_there =
      List.filled_by(19, step => 36.5 + F64(step) * 1.5).any(x => @color(cell, x, 66.0) == color)
    if is_there { @digit(cell, 50.0, 56.0, size: 44.0) } else { "." }
  })
}

// The digits 1 to 7, side by side. A plus is a place that's half covered.
const digit_shapes = [
  ".+#.. +###. +###. ..+#. +###+ .###+ +###+",
  ".+#.. +..#+ +..## ..##. ##... +#... ...#+",
  "..#.. ...#+ ...#+ .#.#. ###+. #+++. ...#.",
  "..#.. ..+#. .+##. ++.#. +#+#+ ##+## ..#+.",
  "..#.. .+#.. ...## #++#+ ...+# #+.+# ..#..",
  "..#+. +#... +..## +++#+ ++.## +#.+# .+#..",
  "+#### ##### +###. ...#. +###. .###. .#+..",
]

table cover(symbol: u8) -> F64 {
  '#'  => 1.0
  '+'  => 0.5
  else => 0.0
}

// Which digit the ink around a point is most like, or "?" if it's like none of them. Going by
// likeness allows for other plain fonts than the DejaVu Sans and Liberation Sans that it was tried
// on.
pub fn Board.digit(self, cell: Cell, x: F64, y: F64, size: F64, is_pale: Bool = false) -> Text {
  var ink = List.filled(35, 0.0)
  for down in 0..14 {
    for across in 0..10 {
      (dx, dy) = ((F64(across) - 4.5) * 0.052, (F64(down) - 6.5) * 0.052)
      is_light = @pixel(cell, x + dx * size, y + dy * size).g > 150
      if is_light == is_pale { ink[down / 2 * 5 + across / 2] += 1.0 }
    }
  }

  var best = "?", best_likeness = 0.5
  for digit in 1..=7 {
    shape = digit_shapes.flat_map(row => List.filled_by(5, at => cover(row[digit * 6 - 6 + at])))
    likeness = covariance(ink, shape) / (covariance(ink, ink) * covariance(shape, shape)).sqrt()
    if likeness > best_likeness {
      best = "{digit}"
      best_likeness = likeness
    }
  }

  best
}

fn covariance(a: [F64], b: [F64]) -> F64 {
  var sum_a = 0.0, sum_b = 0.0, products = 0.0
  for at in 0..a.size {
    sum_a += a[at]
    sum_b += b[at]
    products += a[at] * b[at]
  }

  (products - sum_a * sum_b / F64(a.size)) / F64(a.size)
}

// The tints, as "-" for thinner, "+" for thicker and "." for undecided.
pub fn Board.tints(self) -> Text {
  draw_grid(@width, cell => match @color(cell, 86.0, 35.0) {
    "#fbe3a1" => "-"
    "#b5d3f7" => "+"
    "#fbfdff" => "."
    else => "?"
  })
}

// The dots beside the hoofprint in this cell. An empty one is an "o", and a filled one has the sign
// of the side that it's colored for.
pub fn Board.dots(self, cell: Cell) -> Text {
  dots = [61.5, 77.5].map(x => match (@color(cell, x, 18.5), @color(cell, x, 24.0)) {
    ("#c98a08", _) => "-"
    ("#3f7fd6", _) => "+"
    (_, "#c98a08" | "#3f7fd6") => "o"
    else => ""
  })

  dots.join("")
}

fn Board.place_of_option(self, option: Int) -> (F64, F64) {
  rows = ["1234", "123 45", "123 456", "1234 567"][@width - 4].words().list()
  for index, row in rows {
    at = row.find(u8('0') + u8(option)) else continue
    return (50.0 + F64(2 * at + 1 - row.size) * 9.75, 55.5 + F64(2 * index + 1 - rows.size) * 10.0)
  }

  panic("every option has a place")
}

// Which of the places for a cell's small numbers have something in them.
pub fn Board.options(self, cell: Cell) -> List<Int> {
  thicknesses(@width).filter(option => {
    (x, y) = @place_of_option(option)
    List.filled_by(11, step => step).any(step => @pixel(cell, x + F64(step - 5), y + 1.5).g < 170)
  })
}

// Which of those places have a slash from corner to corner.
pub fn Board.slashes(self, cell: Cell) -> List<Int> {
  thicknesses(@width).filter(option => {
    (x, y) = @place_of_option(option)
    [-4.0, 0.0, 4.0].all(step => {
      color = @pixel(cell, x + step, y - step)
      Int(color.b) - color.r > 90
    })
  })
}

// Whether a cell is washed red, and has the small cross in its corner.
pub fn Board.is_flagged(self, cell: Cell) -> Bool {
  @color(cell, 86.0, 29.0) == "#ffb3ba" and @color(cell, 85.0, 84.0) == "#c0263c"
}

pub fn Board.small_number(self, cell: Cell, option: Int) -> Text {
  (x, y) = @place_of_option(option)
  @digit(cell, x, y, size: [17.5, 17.5, 19.8, 23.1][@width - 4])
}

// Has an "x" for each cell that has this color at this point.
pub fn Board.showing(self, color: Str, x: F64, y: F64) -> Text {
  draw_grid(@width, cell => if @color(cell, x, y) == color { "x" } else { "." })
}

pub fn Board.grid_of(self, cells: [Cell]) -> Text {
  draw_grid(@width, cell => if cells.has(cell) { "x" } else { "." })
}

// The sign and the digit of a cell's one mark, such as ">2" for "> 2½".
pub fn Board.mark(self, cell: Cell) -> Text {
  columns = List.filled_by(40, step => {
    List.filled_by(13, down => @pixel(cell, 25.0 + F64(step), 80.0 + F64(down)).g < 150)
  })

  heights = columns.map(column => column.count(is_inked => is_inked))
  start = heights.find_where(height => height > 0) else return ""
  end = start + (heights[start..].find(0) else return "?")
  next = end + (heights[end..].find_where(height => height > 0) else return "?")

  // A sign is wider at its open end.
  sign = if spread(columns[start + 1]) > spread(columns[end - 2]) { ">" } else { "<" }
  sign + @digit(cell, 28.8 + F64(next), 86.0, size: 15.0)
}

fn spread(column: [Bool]) -> Int {
  (column.find_last_where(is_inked => is_inked) else 0) - (column.find(true) else 0)
}
