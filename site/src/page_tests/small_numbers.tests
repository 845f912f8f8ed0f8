// Finds a cell's small numbers by their ink, wherever they've been put. Lengths are in hundredths
// of a cell.
import test_tabs { css }
import ../picture/colors
import ../rules/grid { Cell }
import ./onlooker { Board, open_board }
import ./player { Screen, mark, open_still_tab, strike }

with test_tabs

const small_phone = Screen { width: 360, height: 740, pixel_ratio: 3.0 }

// The box round some ink that's all in one piece.
data Blot { left: Int, top: Int, right: Int, bottom: Int }

fn Blot.height(self) -> Int { @bottom - @top + 1 }

fn Blot.is_near(self, x: Int, y: Int, across: Int, down: Int) -> Bool {
  @left - across <= x <= @right + across and @top - down <= y <= @bottom + down
}

fn take_piece(edit ink: Set<(Int, Int)>, start: (Int, Int)) -> List<(Int, Int)> {
  var piece = List<(Int, Int)>(), waiting: List<(Int, Int)> = [start]
  while waiting.pop() is some((x, y)) {
    if not ink.has((x, y)) { continue }
    _ = ink.swap_remove((x, y))
    piece.push((x, y))
    for step in 0..9 { waiting.push((x + step % 3 - 1, y + step / 3 - 1)) }
  }

  piece
}

// The pieces of penciled ink, in reading order. Expects clear snow all round each of them, and a
// third of its height to either side.
fn small_numbers(board: Board, cell: Cell) -> List<Blot> {
  var inked = List<(Int, Int)>()
  for y in 24..93 {
    for x in 7..94 {
      if board.pixel(cell, F64(x), F64(y)).g < 170 { inked.push((x, y)) }
    }
  }

  var left_over = Set.of(inked), blots = List<Blot>()
  for point in inked {
    if not left_over.has(point) or board.color(cell, F64(point.0), F64(point.1)) != colors.pencil {
      continue
    }

    piece = take_piece(edit left_over, point)
    (xs, ys) = (piece.map(it => it.0).sorted(), piece.map(it => it.1).sorted())
    blot = Blot { left: xs[0], top: ys[0], right: xs[xs.size - 1], bottom: ys[ys.size - 1] }
    expect piece.size == inked.count(((x, y)) => {
      blot.is_near(x, y, 2, 2) or blot.is_near(x, y, blot.height() / 3, 0)
    })

    blots.push(blot)
  }

  blots.sorted_by(blot => (blots.count(other => other.bottom < blot.top), blot.left))
}

fn read_digits(board: Board, cell: Cell, blots: [Blot]) -> Text {
  digits = blots.map(blot => {
    (x, y) = (F64(blot.left + blot.right) / 2.0, F64(blot.top + blot.bottom) / 2.0)
    board.digit(cell, x, y, size: type_size(blot))
  })

  digits.join("")
}

// In a plain font, a digit is about this much of its type's height.
fn type_size(digit: Blot) -> F64 { F64(digit.height()) / 0.73 }

test "seven small numbers stand apart, and keep their places clear of a mark" {
  set_time_limit(5m)
  screen = each(small_phone, Screen { width: 1280, height: 800, pixel_ratio: 3.0 })
  board = Board(open_still_tab("/?pasture=7-3", screen: screen))
  before = small_numbers(board, 14)
  expect read_digits(board, 14, before) == "1234567" and board.color(14, 28.0, 27.0) == colors.ink

  mark(board.tab, 3, 1, :thinner, 6)

  // This leaves the cell white again, since a tint would darken the edges of its ink.
  board.tab.type("Threshold", "3")
  expect small_numbers(board, 14) == before[..6] and board.mark(14) == "<6"
}

test "on a phone, in every size, small numbers are 11 px or more and clear of all else in a cell" {
  set_time_limit(5m)

  // Each of these cells has a hoofprint and every option, and its first hint rings it.
  (width, number, cell) = each((4, 60, 2), (5, 41, 5), (6, 1, 2), (7, 265, 29))
  board = Board(open_still_tab("/?pasture={width}-{number}", screen: small_phone))
  board.tab.click(css("#cell-{cell}"))
  board.tab.click("Hint")
  expect board.tab.name_of(css("#cell-{cell}")).contains("ringed")
  ringed = small_numbers(board, cell)
  expect read_digits(board, cell, ringed) == "1234567".first_bytes(width)
  expect ringed.sum(blot => type_size(blot)) / F64(width) * board.unit >= 11.0

  (row, column) = (cell / width + 1, cell % width + 1)
  mark(board.tab, row, column, :thicker, 1)
  mark(board.tab, row, column, :thinner, width - 1)
  board.tab.type("Threshold", "2")
  expect small_numbers(board, cell) == ringed[1..width - 1]
}

test "on a phone, struck numbers are faint and slashed, and the others keep their places" {
  set_time_limit(5m)
  board = Board(open_still_tab("/?pasture=7-3", screen: small_phone))
  board.tab.click(css("#cell-14"))
  before = small_numbers(board, 14)
  for number in [2, 6] { strike(board.tab, 3, 1, number) }
  expect small_numbers(board, 14) == [0, 2, 3, 4, 6].map(index => before[index])
  expect board.slashes(14) == [2, 6] and not board.tab.overflows_horizontally(css("html"))

  // These are the 2's foot and the 6's back, which the slashes miss.
  (two, six) = (before[1], before[5])
  for (x, y) in [(two.right - 2, two.bottom - 1), (six.left + 1, six.top + 7)] {
    expect 140 < board.pixel(14, F64(x), F64(y)).g < 200
  }
}

// Whether there's any red where the small numbers go, or just round them.
fn has_red_on_numbers(board: Board, cell: Cell) -> Bool {
  for y in 36..=74 by 2 {
    for x in 12..=88 by 2 {
      color = board.pixel(cell, F64(x), F64(y))
      if color.r > color.b { return true }
    }
  }

  false
}

test "a cell that a mark and strikes leave nothing for is flagged, clear of its struck numbers" {
  set_time_limit(5m)
  board = open_board(4)
  mark(board.tab, 1, 3, :thicker, 1)
  for number in [2, 3] { strike(board.tab, 1, 3, number) }
  expect board.is_flagged(2) and board.slashes(2) == [2, 3] and not has_red_on_numbers(board, 2)
}

test "on a phone, in every size, a cell with all its numbers struck is flagged, and shows them" {
  set_time_limit(5m)
  (width, number, cell) = each((4, 60, 2), (5, 41, 5), (6, 1, 2), (7, 3, 14))
  board = Board(open_still_tab("/?pasture={width}-{number}", screen: small_phone))
  board.tab.click(css("#cell-{cell}"))
  board.tab.press("x")
  for struck in 1..=width {
    expect not board.is_flagged(cell)
    board.tab.press("{struck}")
  }

  expect board.is_flagged(cell) and not has_red_on_numbers(board, cell)
  expect board.slashes(cell) == List.filled_by(width, index => index + 1)
}
