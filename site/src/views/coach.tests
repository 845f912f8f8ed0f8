import test_tabs { css, open_tab }
import ../page_tests/onlooker { Board, open_board, sharp_screen }
import ../picture/colors
import ../page_tests/player {
  cell, contents, mark, open_still_tab, saved_game, selection, struck, write,
}
import ../rules/game { Game }
import ../rules/pasture { numbered }
import ../rules/sketch { pinned_number }

with test_tabs

test "the card counts the selected patch at the slider's threshold" {
  tab = open_tab("/")
  tab.click(cell(1, 1))
  expect tab.texts(css(".seat")) == ["undecided", "undecided", "undecided", "undecided", "thicker"]
  expect tab.texts(css(".reading")) == [
    "The middle value, 3, is thicker than 2½. So at most 2 of these 5 cells can be thinner. There's still room for 2.",
  ]

  tab.type("Threshold", "3")
  expect tab.texts(css(".seat")) == ["thinner", "thinner", "thinner", "undecided", "thicker"]
  expect tab.texts(css(".reading")) == [
    "The middle value, 3, is thinner than 3½. So at most 2 of these 5 cells can be thicker. There's still room for 1.",
  ]
}

test "the card says when a patch is full, decided or overfull" {
  tab = open_tab("/")
  tab.click(cell(3, 1))
  expect tab.texts(css(".reading strong")) == ["There's no room left, so the rest must be thicker."]
  expect tab.texts(css(".lineup li:nth-child(2) .middle")) == ["3"]
  tab.press("s")
  write(tab, 3, 2, 3)
  expect tab.texts(css(".reading strong")) == ["They're all decided at this threshold."]
  write(tab, 3, 2, 1)
  expect tab.texts(css(".reading strong")) == ["There are 2, which is too many."]
}

test "each kind of broken rule has its own warning" {
  tab = open_tab("/")
  expect tab.count(css(".warning")) == 0
  write(tab, 1, 1, 4)
  expect tab.texts(css(".warning")) == ["A number is repeated in a row or column."]
  tab.click("Undo")
  write(tab, 3, 1, 1)
  expect tab.texts(css(".warning"))
    == ["The red hoofprint can't be the middle value of its patch any more."]
  tab.click("Undo")
  write(tab, 2, 1, 3)
  write(tab, 1, 3, 1)
  expect tab.texts(css(".warning")) == ["No number fits in the cell with the red cross."]
}

test "a hint moves the slider and explains itself, but changes nothing until it's followed" {
  tab = open_tab("/")
  tab.type("Threshold", "1")
  tab.click("Hint")
  expect tab.value("Threshold") == "2" and tab.is_disabled("Undo")
  expect tab.texts(css(".advice")) == [
    "The middle value, 3, is thicker than 2½. So at most 1 of these 3 cells can be thinner. One already is, so the ringed cells must be thicker.",
  ]
  expect Board(tab).showing(colors.hint, 50.0, 96.0) == ".... .... .x.. x..."
  expect tab.count(css(".cells [aria-label*='ringed']")) == 2
  expect Board(tab).showing(colors.hint, 25.0, 33.0) == ".... .... xx.. ...."

  tab.click("Mark them thicker")
  expect [contents(tab, 3, 1), contents(tab, 3, 2)] == ["could be 3 4", "could be 3"]
  tab.click("Undo")
  expect [contents(tab, 3, 1), contents(tab, 3, 2)] == ["could be 1 3 4", "could be 1 2 3"]
}

test "a hint is followed at its own threshold, wherever the slider and the selection have gone" {
  tab = open_tab("/")
  tab.click("Hint")
  tab.type("Threshold", "3")
  tab.click(cell(1, 4))
  expect tab.texts(css(".seat")) == ["thinner", "undecided", "undecided"]
  tab.click("Mark them thicker")
  expect [contents(tab, 3, 1), contents(tab, 1, 4)] == ["could be 3 4", "could be 1 2 3"]
}

test "a hint goes away when the notes change, by a move or by Undo" {
  tab = open_tab("/")
  tab.click("Hint")
  write(tab, 1, 1, 1)
  expect tab.count(css(".advice")) == 0
  tab.click("Hint")
  expect tab.count(css(".advice")) == 1
  tab.click("Undo")
  expect tab.count(css(".advice")) == 0
}

test "a hint points out a wrong number, and then the wrong mark under it" {
  tab = open_tab("/")
  tab.click(cell(2, 4))
  tab.click("Mark thinner than 2½")
  tab.click("Write 1")
  tab.click("Hint")
  expect tab.texts(css(".advice")) == ["The 1 in row 2, column 4 is wrong."]
  tab.click("Erase it")
  tab.click("Hint")
  expect tab.texts(css(".advice")) == ["The mark “thinner than 2½” in row 2, column 4 is wrong."]
}

test "a hint names the wrong one of two marks, and takes off that one alone" {
  board = open_board(4)
  tab = board.tab
  mark(tab, 1, 3, :thicker, 1)
  mark(tab, 1, 3, :thinner, 2)
  tab.click("Hint")
  expect tab.texts(css(".advice")) == ["The mark “thinner than 2½” in row 1, column 3 is wrong."]
  expect board.showing(colors.clash, 50.0, 96.0) == board.grid_of([2])
  expect board.showing(colors.hint, 25.0, 33.0) == board.grid_of([])
  tab.click("Erase it")
  expect contents(tab, 1, 3) == "could be 2 3" and board.mark(2) == ">1"
  tab.click("Undo")
  expect contents(tab, 1, 3) == "could be 2"
  tab.click("Erase")
  expect contents(tab, 1, 3) == "could be 1 2 3"
}

test "a right mark outlasts the hints about the wrong number and the wrong mark in its cell" {
  tab = open_tab("/")
  mark(tab, 2, 3, :thicker, 1)
  mark(tab, 2, 3, :thinner, 3)
  write(tab, 2, 3, 2)
  tab.click("Hint")
  expect tab.texts(css(".advice")) == ["The 2 in row 2, column 3 is wrong."]
  tab.click("Erase it")
  expect contents(tab, 2, 3) == "could be 2 3"
  tab.click("Hint")
  said = tab.texts(css(".advice"))
  tab.click("Erase it")
  expect contents(tab, 2, 3) == "could be 1 2 3"
  expect said == ["The mark “thicker than 1½” in row 2, column 3 is wrong."]
}

test "H shows a hint and then follows it, but not while it's held down" {
  tab = open_tab("/")
  tab.key_down("h")
  tab.key_repeat("h")
  tab.key_up("h")
  expect contents(tab, 3, 2) == "could be 1 2 3"
  tab.press("h")
  tab.press("h")
  expect tab.texts(css(".advice")) == ["Everything but 3 has been ruled out in row 3, column 2."]
  tab.click("Write the 3")
  expect contents(tab, 3, 2) == "written 3"
}

// These eleven hints include one about a row, a column, a hoofprint, a last option and a full
// patch.
test "each kind of hint outlines what it reasons about, and rings what it would change" {
  set_time_limit(120s)
  board = open_board(6)
  var game = Game(numbered(6, pinned_number(6)))
  for _ in 0..11 {
    some(:deduce(hint)) = game.advice() else panic("there's a hint")
    (outlined, ringed): (List<Int>, List<Int>) = match hint {
      :force(forcing) => (forcing.patch.cells, forcing.cells)
      :confine(_) => panic("a gentle pasture has no hard step")
      :place(placing) => (
        match placing.reason {
          :last_option => [placing.cell]
          :only_place_for_hoofprint(patch) => patch.cells
          :only_place_in(line) => List.filled_by(6, step => {
            if line.direction == :row { line.index * 6 + step } else { step * 6 + line.index }
          })
        },
        [placing.cell],
      )
    }

    // The selection starts on a cell that leads to this hint, but that it doesn't change.
    start = List
        .filled_by(36, at => at)
        .first_where(at => not ringed.has(at) and game.advice_near(at) == :deduce(hint))
      else panic("there's such a cell")
    board.tab.click(css("#cell-{start}"))
    board.tab.click("Hint")
    expect board.showing(colors.hint, 25.0, 33.0) == board.grid_of(ringed)
    expect board.showing(colors.hint, 50.0, 96.0)
      == board.grid_of(outlined.filter(at => not outlined.has(at + 6)))
    expect selection(board.tab) == (ringed[0] / 6 + 1, ringed[0] % 6 + 1)
    if hint is :force(forcing) { expect board.tab.value("Threshold") == "{forcing.threshold}" }
    board.tab.click(css("#coach button"))
    game.follow(:deduce(hint))
  }
}

test "the card counts a patch at the highest thresholds too" {
  tab = open_tab("/?pasture=7-1")
  tab.click(cell(2, 5))
  tab.type("Threshold", "6")
  expect tab.texts(css(".seat")) == ["thinner", "undecided", "undecided", "undecided", "thicker"]
  expect tab.texts(css(".middle.thinner")) == ["5"]
  expect tab.texts(css(".reading")) == [
    "The middle value, 5, is thinner than 6½. So at most 2 of these 5 cells can be thicker. There's still room for 1.",
  ]
}

// Has an "x" for each cell that has this color somewhere along its right edge, or else its foot.
fn edged(board: Board, color: Str, is_upright: Bool) -> Text {
  board.grid_of(List.filled_by(board.width * board.width, at => at).filter(at => {
    [36.0, 44.0, 52.0, 60.0].any(along => {
      color == if is_upright { board.color(at, 96.0, along) } else { board.color(at, along, 96.0) }
    })
  }))
}

test "Confined shows its patch and its row, and is one hint and one step of Undo" {
  set_time_limit(120s)
  board = Board(open_still_tab("/?pasture=5-23-hard", screen: sharp_screen))
  tab = board.tab
  if each(false, true) { tab.click("Strike out") }
  tab.click(cell(2, 1))
  tab.click("Hint")
  expect tab.texts(css(".advice")) == [
    "A patch always holds its own middle value. The outlined patch's 4 must be in row 2, so the ringed cell can't be 4.",
  ]
  expect edged(board, colors.hint, false) == "..... .xxx. ..... ..... ....."
  expect edged(board, colors.line, false) == "..... xxxxx ..... ..... ....."
  expect board.showing(colors.hint, 25.0, 33.0) == board.grid_of([5])

  tab.click("Strike out the 4")
  expect contents(tab, 2, 1) == "could be 1 2 5" and struck(tab, 2, 1) == "4"
  expect edged(board, colors.line, false) == board.grid_of([])
  tab.click("Undo")
  expect contents(tab, 2, 1) == "could be 1 2 4 5" and tab.is_disabled("Undo")
  expect saved_game(tab).hints_used.number == 1
}

test "Spoken for moves the slider, shows its patch and its column, and ignores the switch" {
  set_time_limit(120s)
  board = Board(open_still_tab("/?pasture=4-3-hard", screen: sharp_screen))
  tab = board.tab
  tab.click("Strike out")
  tab.type("Threshold", "1")
  tab.click("Hint")
  expect tab.value("Threshold") == "2"
    and tab.texts(css(".advice")) == [
      "Column 4's 2 must be in row 1, 2 or 4, and takes this patch's last room below 2½. So the ringed cell must be thicker.",
    ]
  expect edged(board, colors.hint, false) == ".... .... .... ..xx"
  expect edged(board, colors.line, true) == "...x ...x ...x ...x"
  expect board.showing(colors.hint, 25.0, 33.0) == board.grid_of([14])

  tab.click("Mark it thicker")
  expect contents(tab, 4, 3) == "could be 3 4" and board.mark(14) == ">2"
  tab.click("Undo")
  expect contents(tab, 4, 3) == "could be 1 2 3 4" and tab.is_disabled("Undo")
  expect saved_game(tab).hints_used.number == 1
}
