import ./rules/grid { Line }
import ./rules/pasture { Pasture, numbered }
import ./rules/sketch { Sketch, confined_board, puzzle_of, sketch_of, spoken_for_board }

test "marks are written as limits" {
  expect marks(Note {}) == ""
  expect marks(Note {}.marked(:thinner, 3)) == "< 3½"
  expect marks(Note {}.marked(:thicker, 1)) == "> 1½"
  expect marks(Note {}.marked(:thicker, 1).marked(:thinner, 3)) == "1½ – 3½"
}

test "a hint about a column names it from 1" {
  placing = Placing {
    cell: 7,
    thickness: 4,
    reason: :only_place_in(Line { direction: :column, index: 2 }),
  }

  expect explain_placing(placing, 5)
    == "Every column needs a 4. In column 3, only the ringed cell can take it."
}

test "a hint about a hoofprint names its cell" {
  patch = Patch { cells: [6, 7, 8], hoofprint: 4 }
  placing = Placing { cell: 7, thickness: 4, reason: :only_place_for_hoofprint(patch) }
  expect explain_placing(placing, 5)
    == "A patch always holds its own middle value. Here, only row 2, column 3 can be the 4."
}

test "a hint about a patch of five counts two cells across" {
  patch = Patch { cells: [0, 1, 2, 5, 6], hoofprint: 2 }
  expect explain_forcing(Forcing { patch, threshold: 2, side: :thinner, cells: [5] })
    == "The middle value, 2, is thinner than 2½. So at most 2 of these 5 cells can be thicker. "
      + "2 already are, so the ringed cell must be thinner."
}

test "a wrong mark is named as it was made, on either side of every threshold" {
  var game = Game(numbered(7, 1))
  threshold = Threshold(each(1..7))

  // In the answer, cell 3 is a 1 and cell 6 is a 7.
  (cell, side) = each((3, Side.thicker), (6, Side.thinner))
  game.play(cell, :mark(side, threshold))
  expect explain(game.advice() else panic("there's a hint"), game)
    == "The mark “{side.name} than {threshold}½” in row 1, column {cell + 1} is wrong."
}

// Follows the hints to the end of a board, and returns the first one's words and its button's.
fn first_words(board: Sketch) -> (Text, Text) {
  var game = Game(Pasture.of(puzzle_of(board), :hard) else panic("hints can solve it"))
  first = game.advice() else panic("there's a hint")
  said = (explain(first, game), offer(first))
  while game.advice() is some(advice) { game.follow(advice) }
  expect game.is_won() and sketch_of(game.pasture) == board
  said
}

test "a hint about a confined value names the number and the line" {
  expect first_words(confined_board)
    == (
      "A patch always holds its own middle value. The outlined patch's 2 must be in row 2, so the ringed cell can't be 2.",
      "Strike out the 2",
    )
}

test "a hint about room that's spoken for names the line, the number and its places" {
  expect first_words(spoken_for_board)
    == (
      "Row 2's 4 must be in column 3 or 4, and takes this patch's only room above 2½. So the ringed cell must be thinner.",
      "Mark it thinner",
    )
}

test "a column's places are named by their rows, and a patch of five has a last room" {
  patch = Patch { cells: [2, 7, 11, 12, 13], hoofprint: 4 }
  need = Need { line: Line { direction: :column, index: 2 }, thickness: 1, places: [2, 7, 12] }
  forcing = Forcing { patch, threshold: 3, side: :thicker, cells: [11, 13] }
  expect explain_spoken_for(forcing, need, 5)
    == "Column 3's 1 must be in row 1, 2 or 3, and takes this patch's last room below 3½. "
      + "So the ringed cells must be thicker."
}
