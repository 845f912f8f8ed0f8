// Showing a hint, and following it.
import test_tabs { css, open_tab }
import ../picture/colors
import ../rules/game { Game }
import ../rules/pasture { numbered }
import ../rules/sketch { pinned_number }
import ./onlooker { Board, open_board, sharp_screen }
import ./player { cell, contents, open_still_tab, saved_game, selection, struck, write }

with test_tabs

test "a hint moves the slider and explains itself, but changes nothing until it's followed" {
  tab = open_tab("/")
  tab.type("Threshold", "1")
  tab.click("Hint")
  expect tab.value("Threshold") == "2" and tab.is_disabled("Undo")
  expect tab.texts(css(".advice")) == [
    "The middle value, 3, is thicker than 2½. So at most 1 of these 3 cells can be thinner. One already is, so the ringed cells must be thicker.",
  ]
  expect Board(tab).showing(colors.hint, 50.0, 96.0) == ".... .... .x.. x..."
  expect tab.count(css(".cells [aria-label*='ringed']")) == 2
  expect Board(tab).showing(colors.hint, 25.0, 33.0) == ".... .... xx.. ...."

  tab.click("Mark them thicker")
  expect [contents(tab, 3, 1), contents(tab, 3, 2)] == ["could be 3 4", "could be 3"]
  tab.click("Undo")
  expect [contents(tab, 3, 1), contents(tab, 3, 2)] == ["could be 1 3 4", "could be 1 2 3"]
}

test "a hint is followed at its own threshold, wherever the slider and the selection have gone" {
  tab = open_tab("/")
  tab.click("Hint")
  tab.type("Threshold", "3")
  tab.click(cell(1, 4))
  expect tab.texts(css(".seat")) == ["thinner", "undecided", "undecided"]
  tab.click("Mark them thicker")
  expect [contents(tab, 3, 1), contents(tab, 1, 4)] == ["could be 3 4", "could be 1 2 3"]
}

test "a hint goes away when the notes change, by a move or by Undo" {
  tab = open_tab("/")
  tab.click("Hint")
  write(tab, 1, 1, 1)
  expect tab.count(css(".advice")) == 0
  tab.click("Hint")
  expect tab.count(css(".advice")) == 1
  tab.click("Undo")
  expect tab.count(css(".advice")) == 0
}

test "H shows a hint and then follows it, but not while it's held down" {
  tab = open_tab("/")
  tab.key_down("h")
  tab.key_repeat("h")
  tab.key_up("h")
  expect contents(tab, 3, 2) == "could be 1 2 3"
  tab.press("h")
  tab.press("h")
  expect tab.texts(css(".advice")) == ["Everything but 3 has been ruled out in row 3, column 2."]
  tab.click("Write the 3")
  expect contents(tab, 3, 2) == "written 3"
}

// These eleven hints include one about a row, a column, a hoofprint, a last option and a full
// patch.
test "each kind of hint outlines what it reasons about, and rings what it would change" {
  set_time_limit(120s)
  board = open_board(6)
  var game = Game(numbered(6, pinned_number(6)))
  for _ in 0..11 {
    some(:deduce(hint)) = game.advice() else panic("there's a hint")
    (outlined, ringed): (List<Int>, List<Int>) = match hint {
      :force(forcing) => (forcing.patch.cells, forcing.cells)
      :confine(_) | :spoken_for(_, _) => panic("a gentle pasture has no hard step")
      :place(placing) => (
        match placing.reason {
          :last_option => [placing.cell]
          :only_place_for_hoofprint(patch) => patch.cells
          :only_place_in(line) => List.filled_by(6, step => {
            if line.direction == :row { line.index * 6 + step } else { step * 6 + line.index }
          })
        },
        [placing.cell],
      )
    }

    // The selection starts on a cell that leads to this hint, but that it doesn't change.
    start = List
        .filled_by(36, at => at)
        .first_where(at => not ringed.has(at) and game.advice_near(at) == :deduce(hint))
      else panic("there's such a cell")
    board.tab.click(css("#cell-{start}"))
    board.tab.click("Hint")
    expect board.showing(colors.hint, 25.0, 33.0) == board.grid_of(ringed)
    expect board.showing(colors.hint, 50.0, 96.0)
      == board.grid_of(outlined.filter(at => not outlined.has(at + 6)))
    expect selection(board.tab) == (ringed[0] / 6 + 1, ringed[0] % 6 + 1)
    if hint is :force(forcing) { expect board.tab.value("Threshold") == "{forcing.threshold}" }
    board.tab.click(css("#coach button"))
    game.follow(:deduce(hint))
  }
}

// Has an "x" for each cell that has this color somewhere along its right edge, or else its foot.
fn edged(board: Board, color: Str, is_upright: Bool) -> Text {
  board.grid_of(List.filled_by(board.width * board.width, at => at).filter(at => {
    [36.0, 44.0, 52.0, 60.0].any(along => {
      color == if is_upright { board.color(at, 96.0, along) } else { board.color(at, along, 96.0) }
    })
  }))
}

test "Confined shows its patch and its row, and is one hint and one step of Undo" {
  set_time_limit(120s)
  board = Board(open_still_tab("/?pasture=5-23-hard", screen: sharp_screen))
  tab = board.tab
  if each(false, true) { tab.click("Strike out") }
  tab.click(cell(2, 1))
  tab.click("Hint")
  expect tab.texts(css(".advice")) == [
    "A patch always holds its own middle value. The outlined patch's 4 must be in row 2, so the ringed cell can't be 4.",
  ]
  expect edged(board, colors.hint, false) == "..... .xxx. ..... ..... ....."
  expect edged(board, colors.line, false) == "..... xxxxx ..... ..... ....."
  expect board.showing(colors.hint, 25.0, 33.0) == board.grid_of([5])

  tab.click("Strike out the 4")
  expect contents(tab, 2, 1) == "could be 1 2 5" and struck(tab, 2, 1) == "4"
  expect edged(board, colors.line, false) == board.grid_of([])
  tab.click("Undo")
  expect contents(tab, 2, 1) == "could be 1 2 4 5" and tab.is_disabled("Undo")
  expect saved_game(tab).hints_used.number == 1
}

test "Spoken for moves the slider, shows its patch and its column, and ignores the switch" {
  set_time_limit(120s)
  board = Board(open_still_tab("/?pasture=4-3-hard", screen: sharp_screen))
  tab = board.tab
  tab.click("Strike out")
  tab.type("Threshold", "1")
  tab.click("Hint")
  expect tab.value("Threshold") == "2"
    and tab.texts(css(".advice")) == [
      "Column 4's 2 must be in row 1, 2 or 4, and takes this patch's last room below 2½. So the ringed cell must be thicker.",
    ]
  expect edged(board, colors.hint, false) == ".... .... .... ..xx"
  expect edged(board, colors.line, true) == "...x ...x ...x ...x"
  expect board.showing(colors.hint, 25.0, 33.0) == board.grid_of([14])

  tab.click("Mark it thicker")
  expect contents(tab, 4, 3) == "could be 3 4" and board.mark(14) == ">2"
  tab.click("Undo")
  expect contents(tab, 4, 3) == "could be 1 2 3 4" and tab.is_disabled("Undo")
  expect saved_game(tab).hints_used.number == 1
}

test "a whole pasture can be played by the hints' own buttons" {
  tab = open_tab("/")

  // There are fourteen cells to fill, and two patches to mark on the way.
  for _ in 0..16 {
    tab.click("Hint")
    tab.click(css("#coach button"))
  }

  expect tab.has_text(css(".finale"), "with 16 hints.")
}
