// What the board shows, in its pixels and to a screen reader.
import test_tabs { css, open_tab, wait }
import ../picture/colors
import ../rules/grid { Width }
import ../rules/sketch { draw_grid, pinned, symbols }
import ./onlooker { Board, open_board }
import ./player { cell, contents, write }

with test_tabs

test "each patch is a slab of snow, with a gap between it and the next" {
  board = Board(open_tab("/"))
  expect board.color(1, 100.0, 20.0) != "clear" and board.color(2, 100.0, 20.0) == "clear"
}

test "the picture has the pasture's patches, hoofprints and givens" {
  set_time_limit(120s)
  width: Width = each(4, 5, 6, 7)
  board = open_board(width)
  expect board.patches() == pinned(width).patches
  expect board.hoofprints() == pinned(width).hoofprints
  expect board.numbers(colors.ink) == pinned(width).givens
}

test "the hoofprints can be read on a screen of ordinary sharpness" {
  expect Board(open_tab("/")).hoofprints() == "3..2 .... 3.2. ...."
}

// Writes the second row, and marks the corners. Returns each cell's options, which are worked out
// here from the sketch and without the rules' code.
fn play_a_little(board: Board) -> List<List<Int>> {
  (tab, width) = (board.tab, board.width)
  sketch = pinned(Width(width))
  var numbers = symbols(sketch.givens).map(symbol => symbol.to_int())
  for cell in width..2 * width {
    numbers[cell] = symbols(sketch.answer)[cell].to_int()
    tab.click(css("#cell-{cell}"))
    tab.press(symbols(sketch.answer)[cell])
  }

  (first, last) = (0, width * width - 1)
  for (cell, threshold, key) in [(first, width - 1, "a"), (last, 2, "s")] {
    tab.type("Threshold", "{threshold}")
    tab.click(css("#cell-{cell}"))
    tab.press(key)
  }

  List.filled_by(numbers.size, cell => {
    if numbers[cell] is some(number) { return [number] }
    seen = List.filled_by(width, step => numbers[cell / width * width + step])
      + List.filled_by(width, step => numbers[step * width + cell % width])
    List.filled_by(width, index => index + 1).filter(option => {
      not seen.has(option) and (cell != first or option < width) and (cell != last or option > 2)
    })
  })
}

fn sign(options: [Int], threshold: Int) -> Text {
  if options.all(option => option <= threshold) { return "-" }
  if options.all(option => option > threshold) { "+" } else { "." }
}

test "at every threshold, the tints and the dots follow the options" {
  set_time_limit(120s)
  width: Width = each(4, 5, 6, 7)
  board = open_board(width)
  options = play_a_little(board)
  patches = symbols(pinned(width).patches)
  for threshold in 1..width {
    board.tab.type("Threshold", "{threshold}")
    expect board.tints() == draw_grid(width, cell => sign(options[cell], threshold))

    for cell, symbol in symbols(pinned(width).hoofprints) {
      hoofprint = symbol.to_int() else continue
      far_side = if hoofprint <= threshold { "+" } else { "-" }
      patch = grid.all_cells(width).filter(other => patches[other] == patches[cell])
      across = patch.count(other => sign(options[other], threshold) == far_side)
      expect board.dots(cell) == far_side.repeat(across) + "o".repeat(patch.size / 2 - across)
    }
  }
}

test "a cell says what's in it, and which patch it's in" {
  tab = open_tab("/")
  expect tab.name_of(cell(1, 2)).starts_with("row 1, column 2; given 4")
  expect tab.name_of(cell(2, 3)).ends_with("hoofprint 2 at row 1, column 4")
  expect contents(tab, 1, 1) == "could be 1 3"
}

test "at every threshold, a screen reader is told what the picture shows" {
  set_time_limit(120s)
  width: Width = each(4, 5, 6, 7)
  board = open_board(width)
  options = play_a_little(board)
  (patches, givens) = (symbols(pinned(width).patches), symbols(pinned(width).givens))
  for threshold in 1..width {
    board.tab.type("Threshold", "{threshold}")
    for cell in 0..options.size {
      corner = patches.find(patches[cell]) else panic("it's in its own patch")
      kind = if givens[cell] != "." {
        "given"
      } else if cell / width == 1 {
        "written"
      } else {
        "could be"
      }

      side = match sign(options[cell], threshold) {
        "-" => "thinner than {threshold}½"
        "+" => "thicker than {threshold}½"
        else => "undecided"
      }

      expect board.tab.name_of(css("#cell-{cell}"))
        == "row {cell / width + 1}, column {cell % width + 1}; "
          + "{kind} {options[cell].map(option => "{option}").join(" ")}; {side}; "
          + "hoofprint {symbols(pinned(width).hoofprints)[corner]} "
          + "at row {corner / width + 1}, column {corner % width + 1}"
    }
  }
}

test "the small numbers that are painted in a cell are its options" {
  board = Board(open_tab("/"))
  expect board.options(4) == [1, 3, 4] and board.options(5) == [1, 2, 3]
  expect board.options(13) == [1, 3]
}

test "the number that's painted follows the one that's written" {
  tab = open_tab("/")
  write(tab, 1, 1, 1)
  write(tab, 2, 3, 1)
  write(tab, 2, 4, 4)
  expect Board(tab).numbers(colors.written) == "1... ..14 .... ...."
}

test "the picture has the numbers that were written, and the other cells' options" {
  set_time_limit(120s)
  width: Width = each(4, 5, 6, 7)
  board = open_board(width)
  options = play_a_little(board)
  givens = symbols(pinned(width).givens)
  expect board.numbers(colors.written) == draw_grid(width, cell => {
    if cell / width == 1 and givens[cell] == "." { "{options[cell][0]}" } else { "." }
  })

  empty = grid.all_cells(width).filter(cell => cell / width != 1 and givens[cell] == ".")
  for cell in empty { expect board.options(cell) == options[cell] }
  for option in 1..=width {
    cell = empty.first_where(it => options[it].has(option)) else panic("it fits somewhere")
    expect board.small_number(cell, option) == "{option}"
  }
}

test "a mark is painted in its own cell" {
  tab = open_tab("/")
  tab.click(cell(2, 3))
  tab.click("Mark thicker than 2½")
  (board, across) = (Board(tab), List.filled_by(20, step => F64(30 + step * 2)))
  expect across.any(x => board.color(6, x, 86.0) == colors.written)
  expect not across.any(x => board.color(7, x, 86.0) == colors.written)
}

test "a mark is painted with its side and its threshold, and the selection where it was made" {
  set_time_limit(120s)
  board = open_board(7)
  for (cell, threshold, key, expected) in [(23, 5, "a", "<5"), (48, 2, "s", ">2")] {
    board.tab.type("Threshold", "{threshold}")
    board.tab.click(css("#cell-{cell}"))
    board.tab.press(key)
    expect board.mark(cell) == expected
    expect board.showing(colors.selection, 50.0, 95.0) == board.grid_of([cell])
  }
}

test "the board is painted afresh when the window changes size" {
  tab = open_board(4).tab
  tab.resize(400, 800, pixel_ratio: 3.0)
  wait(100ms)
  expect tab.bounding_box(css("#board")).width == 380.0
  expect tab.attribute(css("#board"), "width") == "1140"
}
