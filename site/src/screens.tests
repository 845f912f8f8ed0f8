// What's in view on a phone, upright or on its side.
import test_tabs { BrowserTab, css, open_blank_tab, wait }
import ./picture/colors
import ./player { cell, paint_at }

with test_tabs

const the_board = "#board, .cells button"

const the_controls =
  ".strike-out, .keys button, .slider input, .thumb, .marks button, .tools button"

const the_hint = "#coach .advice, #coach button"

fn open_phone(width: Int, height: Int) -> BrowserTab {
  tab = open_blank_tab()
  tab.add_touch_screen()
  tab.set_reduced_motion(true)
  tab.resize(width, height)
  tab
}

fn is_in_view(tab: BrowserTab, selector: Str, width: Int, height: Int) -> Bool {
  tab.bounding_boxes(css(selector)).all(box => {
    0.0 <= box.x <= F64(width) - box.width and 0.0 <= box.y <= F64(height) - box.height
  })
}

test "a phone on its side shows the board with the controls, and then with a hint" {
  tab = open_phone(844, 390)
  for code in ["7-3", "4-1", "7-99999-hard", "4-3-hard"] {
    tab.visit("/?pasture={code}")
    expect is_in_view(tab, "{the_board}, {the_controls}", 844, 390)
    expect not tab.overflows_horizontally(css("html"))
    tab.tap("Hint")
    wait(500ms)
    expect is_in_view(tab, "{the_board}, {the_hint}", 844, 390)
  }
}

test "on any phone on its side, in every size, the board stays in view however far it's scrolled" {
  set_time_limit(120s)
  (width, height) = each((568, 320), (640, 320), (740, 360), (844, 390), (932, 430))
  tab = open_phone(width, height)
  tab.visit("/")
  for size in [7, 6, 5, 4] {
    tab.tap("{size}×{size}")
    wait(500ms)
    expect is_in_view(tab, "{the_board}, {the_controls}", width, height)
    expect not tab.overflows_horizontally(css("html, .marks button, .tools, .seat"))

    tab.tap("Hint")
    wait(500ms)
    expect is_in_view(tab, "{the_board}, {the_hint}", width, height)

    tab.tap(css("#coach button"))
    wait(500ms)
    expect is_in_view(tab, "{the_board}, {the_controls}", width, height)

    tab.scroll_by(css("#coach"), 0.0, 2000.0)
    wait(500ms)
    expect is_in_view(tab, "{the_board}, .picker", width, height)
  }
}

test "a notice hides neither the board nor a button, whichever way the screen is" {
  (width, height) = each((360, 740), (844, 390), (1280, 800))
  tab = open_phone(width, height)
  tab.store(:local, "journal", "not JSON")
  tab.visit("/")
  notice = tab.bounding_box(css(".toast"))
  for box in tab.bounding_boxes(css("{the_board}, {the_controls}, .opener")) {
    expect box.x >= notice.x + notice.width or box.y >= notice.y + notice.height
  }
}

// The board may lie over the cards, so it isn't enough for these to be in the window.
fn shows_board_with(tab: BrowserTab, selector: Str, width: Int, height: Int) -> Bool {
  board = tab.bounding_box(css("#board"))
  is_in_view(tab, "{the_board}, {selector}", width, height)
    and not tab.bounding_boxes(css(selector)).any(box => box.overlaps(board))
}

fn tap_and_wait(tab: BrowserTab, target: Str) {
  tab.tap(target)
  wait(500ms)
}

test "on an upright phone, a hint shows with its rings, and then the Hint button with the board" {
  (width, height) = each((375, 667), (360, 740))
  tab = open_phone(width, height)
  tab.visit("/?pasture=5-2")
  tab.tap(cell(2, 5))
  tap_and_wait(tab, "Hint")
  expect shows_board_with(tab, the_hint, width, height) and tab.is_visible("Mark them thicker")
  expect [paint_at(tab, 1, 4, 50, 78), paint_at(tab, 2, 5, 50, 78)] == [colors.hint, colors.hint]
  tap_and_wait(tab, "Mark them thicker")
  expect shows_board_with(tab, "#hint", width, height)
}

test "on an upright phone, a win by hints shows every row, the herd above them, and Lichen!" {
  set_time_limit(120s)
  tab = open_phone(375, 667)
  tab.visit("/?pasture=4-1")
  for _ in 0..16 {
    tap_and_wait(tab, "Hint")
    tap_and_wait(tab, css("#coach button"))
  }

  expect tab.is_visible("Lichen!") and shows_board_with(tab, ".finale h2", 375, 667)
  expect is_in_view(tab, "#herd", 375, 667)
}
