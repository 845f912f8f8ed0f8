// What's in view on a phone, upright or on its side.
import test_tabs { BrowserTab, css, open_blank_tab, wait }
import ../picture/colors
import ../rules/grid { Width }
import ../rules/pasture { numbered }
import ./onlooker { Board }
import ./player { Screen, cell, contents, mark, offer, open_still_tab, strike, touch_screen, write }

with test_tabs

const the_board = "#board, .cells button"

const the_controls =
  ".strike-out, .keys button, .slider input, .thumb, .marks button, .tools button"

const the_hint = "#coach .advice, #coach button"

fn is_in_view(tab: BrowserTab, selector: Str, screen: Screen) -> Bool {
  tab.bounding_boxes(css(selector)).all(box => {
    0.0 <= box.x <= F64(screen.width) - box.width
      and 0.0 <= box.y <= F64(screen.height) - box.height
  })
}

// Unlike the other tabs here, this one doesn't ask for less motion.
test "the page fits a small phone, where a hint is brought into view" {
  tab = open_blank_tab()
  tab.add_touch_screen()
  tab.resize(340, 640)
  tab.visit("/?pasture=7-1")
  tab.tap(cell(1, 2))
  expect not tab.overflows_horizontally(css("html, .marks button, .tools, .lineup li"))
  tab.tap("Hint")
  wait(500ms)
  card = tab.bounding_box(css("#coach"))
  expect card.y + card.height <= 640.0 and not tab.overflows_horizontally(css("html"))
}

test "a phone on its side shows the board with the controls, and then with a hint" {
  screen = touch_screen(844, 390)
  tab = open_still_tab("/", screen: screen)
  for code in ["7-3", "4-1", "7-99999-hard", "4-3-hard"] {
    tab.visit("/?pasture={code}")
    expect is_in_view(tab, "{the_board}, {the_controls}", screen)
    expect not tab.overflows_horizontally(css("html"))
    tab.tap("Hint")
    wait(500ms)
    expect is_in_view(tab, "{the_board}, {the_hint}", screen)
  }
}

test "on any phone on its side, in every size, the board stays in view however far it's scrolled" {
  set_time_limit(120s)
  (width, height) = each((568, 320), (640, 320), (740, 360), (844, 390), (932, 430))
  screen = touch_screen(width, height)
  tab = open_still_tab("/", screen: screen)
  for size in [7, 6, 5, 4] {
    tab.tap("{size}×{size}")
    wait(500ms)
    expect is_in_view(tab, "{the_board}, {the_controls}", screen)
    expect not tab.overflows_horizontally(css("html, .marks button, .tools, .seat"))

    tab.tap("Hint")
    wait(500ms)
    expect is_in_view(tab, "{the_board}, {the_hint}", screen)

    tab.tap(css("#coach button"))
    wait(500ms)
    expect is_in_view(tab, "{the_board}, {the_controls}", screen)

    tab.scroll_by(css("#coach"), 0.0, 2000.0)
    wait(500ms)
    expect is_in_view(tab, "{the_board}, .picker", screen)
  }
}

test "a notice hides neither the board nor a button, whichever way the screen is" {
  (width, height) = each((360, 740), (844, 390), (1280, 800))
  tab = open_still_tab("/", screen: touch_screen(width, height))
  tab.store(:local, "journal", "not JSON", is_heard: false)
  tab.reload()
  notice = tab.bounding_box(css(".toast"))
  for box in tab.bounding_boxes(css("{the_board}, {the_controls}, .opener")) {
    expect box.x >= notice.x + notice.width or box.y >= notice.y + notice.height
  }
}

// The board may lie over the cards, so it isn't enough for these to be in the window.
fn shows_clear_of_board(tab: BrowserTab, selector: Str, screen: Screen) -> Bool {
  board = tab.bounding_box(css("#board"))
  is_in_view(tab, selector, screen)
    and not tab.bounding_boxes(css(selector)).any(box => box.overlaps(board))
}

fn shows_board_with(tab: BrowserTab, selector: Str, screen: Screen) -> Bool {
  is_in_view(tab, the_board, screen) and shows_clear_of_board(tab, selector, screen)
}

fn tap_and_wait(tab: BrowserTab, target: Str) {
  tab.tap(target)
  wait(500ms)
}

test "on an upright phone, a hint shows with its rings, and then the Hint button with the board" {
  (width, height) = each((375, 667), (360, 740))
  screen = touch_screen(width, height)
  tab = open_still_tab("/?pasture=5-2", screen: screen)
  tab.tap(cell(2, 5))
  tap_and_wait(tab, "Hint")
  expect shows_board_with(tab, the_hint, screen) and tab.is_visible("Mark them thicker")
  expect Board(tab).showing(colors.hint, 50.0, 78.0) == "...x. ....x ..... ..... ....."
  tap_and_wait(tab, "Mark them thicker")
  expect shows_board_with(tab, "#hint", screen)
}

test "a phone that's too short shows the whole hint, and the top of the board on scrolling up" {
  screen = touch_screen(320, 568)
  tab = open_still_tab("/?pasture=5-2", screen: screen)
  tab.tap(cell(2, 5))
  tap_and_wait(tab, "Hint")
  expect shows_clear_of_board(tab, "#coach, {the_hint}", screen)
  expect tab.bounding_box(css("#board")).y == -8.0
  tab.scroll_by(css("#coach"), 0.0, -2000.0)
  wait(500ms)
  expect is_in_view(tab, the_board, screen) and offer(tab) == ("Mark them thicker", "2")
}

test "on an upright phone, a win by hints shows every row, the herd above them, and Lichen!" {
  set_time_limit(120s)
  screen = touch_screen(375, 667)
  tab = open_still_tab("/?pasture=4-1", screen: screen)
  for _ in 0..16 {
    tap_and_wait(tab, "Hint")
    tap_and_wait(tab, css("#coach button"))
  }

  expect tab.is_visible("Lichen!") and shows_board_with(tab, ".finale h2", screen)
  expect is_in_view(tab, "#herd", screen)
}

// Each of the three mistakes, the four gentle steps and the two hard ones has one of these.
const hint_phrases = [
  "in row 1, column 1 is wrong",
  "The mark",
  "shouldn't be struck out",
  "Everything but",
  "already",
  "Here, only",
  "needs a",
  "The outlined patch's",
  "takes this patch's",
]

test "on any upright phone, in every size, the board is in view with each kind of hint and the win" {
  set_time_limit(120s)
  (width, height) = each((375, 667), (360, 740), (390, 844))
  (size, number) = each((4, 193), (5, 5), (6, 1), (7, 38))
  screen = touch_screen(width, height)
  tab = open_still_tab("/?pasture={size}-{number}-hard", screen: screen)

  truth = numbered(Width(size), number, level: :hard).answer[0]
  strike(tab, 1, 1, truth)
  mark(tab, 1, 1, if truth == 1 { :thicker } else { :thinner }, 1)
  write(tab, 1, 1, truth % size + 1)

  var said = ""
  while tab.count(css(".finale")) == 0 {
    tap_and_wait(tab, "Hint")
    expect shows_board_with(tab, "#coach", screen)
    said += tab.texts(css(".advice"))[0]
    tap_and_wait(tab, css("#coach button"))
    expect shows_board_with(tab, "{the_controls}, .finale h2", screen)
  }

  expect is_in_view(tab, "#herd", screen)
  for phrase in hint_phrases { expect said.contains(phrase) }
}

test "on an upright screen of any size, each control can be reached while a hint is passed up" {
  set_time_limit(120s)
  (width, height) = each((375, 667), (360, 740), (390, 844), (320, 480), (375, 553), (768, 1024))
  screen = touch_screen(width, height)
  tab = open_still_tab("/?pasture=5-2", screen: screen)
  write(tab, 1, 5, 3)
  tab.tap(cell(3, 4))
  tap_and_wait(tab, "Hint")
  expect shows_clear_of_board(tab, "#coach", screen)

  // The focus goes down the cards, and then back up them.
  stops = tab.count(css(".panel :is(button, input):enabled"))
  tab.focus(cell(3, 4))
  for step in 1..2 * stops {
    tab.press(if step <= stops { "tab" } else { "shift+tab" })
    expect shows_clear_of_board(tab, ".panel :focus", screen)
  }

  tab.tap(cell(5, 1))
  tab.tap("Write 4")
  expect contents(tab, 5, 1) == "written 4" and tab.count(css(".advice")) == 0
  tab.scroll_by(css("#controls"), 0.0, -2000.0)
  wait(500ms)
  expect shows_board_with(tab, ".opener", screen)
}
