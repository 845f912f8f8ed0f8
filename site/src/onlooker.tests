// Reads the board from its pixels alone, as a player has to. Points in a cell are measured in
// hundredths of it, and grids are written as in rules/sketch.tests.
import test_tabs { BrowserTab, TestColor, css, open_blank_tab }
import ./rules/grid { Cell, Width }
import ./rules/sketch { draw_grid, letter, pinned_number }

// `unit` is how many of the page's pixels there are in a hundredth of a cell.
pub data Board { tab: BrowserTab, width: Int, unit: F64 }

// Opens the pinned pasture of this size, on a screen that's sharp enough for the smallest numbers.
pub fn open_board(width: Width) -> Board {
  tab = open_blank_tab()
  tab.set_reduced_motion(true)
  tab.resize(1280, 800, pixel_ratio: 2.0)
  tab.visit("/?pasture={width}-{pinned_number(width)}")
  Board { tab, width, unit: tab.bounding_box(css(".cells")).width / F64(width * 100) }
}

fn Board.pixel(self, cell: Cell, x: F64, y: F64) -> TestColor {
  (left, top) = (F64(cell % @width * 100), F64(cell / @width * 100))
  @tab.color_at(css("#board"), (left + x) * @unit, (top + y) * @unit)
}

pub fn Board.color(self, cell: Cell, x: F64, y: F64) -> Text {
  color = @pixel(cell, x, y)
  if color.a == 0 { "clear" } else { "#{color.r.hex(2)}{color.g.hex(2)}{color.b.hex(2)}" }
}

// Two cells are in one patch if there's no gap in the snow between them.
pub fn Board.patches(self) -> Text {
  var firsts = List.filled_by(@width * @width, cell => cell)
  for cell in 0..firsts.size {
    var joined = List<Cell>()
    if cell % @width > 0 and @color(cell, 0.0, 50.0) != "clear" { joined.push(cell - 1) }
    if cell >= @width and @color(cell, 70.0, 0.0) != "clear" { joined.push(cell - @width) }
    for other in joined {
      (low, high) = (min(firsts[cell], firsts[other]), max(firsts[cell], firsts[other]))
      firsts = firsts.map(first => if first == high { low } else { first })
    }
  }

  draw_grid(@width, cell => letter(Set.of(firsts[..firsts[cell]]).size))
}

pub fn Board.hoofprints(self) -> Text {
  draw_grid(@width, cell => {
    if @pixel(cell, 28.0, 27.0).g > 128 { return "." }
    @digit(cell, 37.5, 17.5, size: 22.0, is_pale: true)
  })
}

// The large numbers that are painted in this color.
pub fn Board.numbers(self, color: Str) -> Text {
  draw_grid(@width, cell => {
    is_there = List.filled_by(14, step => @color(cell, 37.0 + F64(step) * 2.0, 66.0)).has(color)
    if is_there { @digit(cell, 50.0, 56.0, size: 44.0) } else { "." }
  })
}

// The digits 1 to 7, side by side.
const digit_shapes = [
  "..#.. ####. ####. ...#. ##### .###. #####",
  "###.. ....# ....# ..##. #.... #.... ....#",
  "..#.. ....# ....# .#.#. ####. #.... ...#.",
  "..#.. ...#. .###. .#.#. ....# ##### ..##.",
  "..#.. ..#.. ....# #..#. ....# #...# ..#..",
  "..#.. .#... ....# ##### ....# #...# .##..",
  ".###. ##### ####. ...#. ####. .###. .#...",
]

// Which digit the ink around a point is most like. Going by likeness lets the font differ from one
// machine to the next.
pub fn Board.digit(self, cell: Cell, x: F64, y: F64, size: F64, is_pale: Bool = false) -> Text {
  var ink = List.filled(35, 0.0)
  for down in 0..14 {
    for across in 0..10 {
      (dx, dy) = ((F64(across) - 4.5) * 0.052, (F64(down) - 6.5) * 0.052)
      is_light = @pixel(cell, x + dx * size, y + dy * size).g > 150
      if is_light == is_pale { ink[down / 2 * 5 + across / 2] += 1.0 }
    }
  }

  var best = ".", best_likeness = 0.0
  for digit in 1..=7 {
    shape = digit_shapes.flat_map(row => List.filled_by(5, at => row[digit * 6 - 6 + at] == '#'))
    if likeness(ink, shape) > best_likeness {
      best = "{digit}"
      best_likeness = likeness(ink, shape)
    }
  }

  best
}

// This is their correlation, apart from a factor that's the same for every shape.
fn likeness(ink: [F64], shape: [Bool]) -> F64 {
  share = F64(shape.count(is_inked => is_inked)) / F64(shape.size)
  var total = 0.0
  for zone, is_inked in shape { total += ink[zone] * (F64(Int(is_inked)) - share) }
  total / (share * (1.0 - share)).sqrt()
}
