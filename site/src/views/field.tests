import test_tabs
import ../onlooker { open_board }
import ../picture/colors
import ../rules/grid { Width }
import ../rules/sketch { pinned }

with test_tabs

test "the picture has the pasture's patches, hoofprints and givens" {
  set_time_limit(120s)
  width: Width = each(4, 5, 6, 7)
  board = open_board(width)
  expect board.patches() == pinned(width).patches
  expect board.hoofprints() == pinned(width).hoofprints
  expect board.numbers(colors.ink) == pinned(width).givens
}
