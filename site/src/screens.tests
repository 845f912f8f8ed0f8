// What's in view on a phone that's on its side.
import test_tabs { BrowserTab, css, open_blank_tab, wait }

with test_tabs

const the_board = "#board, .cells button"

const the_controls =
  ".strike-out, .keys button, .slider input, .thumb, .marks button, .tools button"

const the_hint = "#coach .advice, #coach button"

fn open_phone(width: Int, height: Int) -> BrowserTab {
  tab = open_blank_tab()
  tab.add_touch_screen()
  tab.set_reduced_motion(true)
  tab.resize(width, height)
  tab
}

fn is_in_view(tab: BrowserTab, selector: Str, width: Int, height: Int) -> Bool {
  tab.bounding_boxes(css(selector)).all(box => {
    0.0 <= box.x <= F64(width) - box.width and 0.0 <= box.y <= F64(height) - box.height
  })
}

test "a phone on its side shows the board with the controls, and then with a hint" {
  tab = open_phone(844, 390)
  for code in ["7-3", "4-1", "7-99999-hard", "4-3-hard"] {
    tab.visit("/?pasture={code}")
    expect is_in_view(tab, "{the_board}, {the_controls}", 844, 390)
    expect not tab.overflows_horizontally(css("html"))
    tab.tap("Hint")
    wait(500ms)
    expect is_in_view(tab, "{the_board}, {the_hint}", 844, 390)
  }
}

test "on any phone on its side, in every size, the board stays in view however far it's scrolled" {
  set_time_limit(120s)
  (width, height) = each((568, 320), (640, 320), (740, 360), (844, 390), (932, 430))
  tab = open_phone(width, height)
  tab.visit("/")
  for size in [7, 6, 5, 4] {
    tab.tap("{size}×{size}")
    wait(500ms)
    expect is_in_view(tab, "{the_board}, {the_controls}", width, height)
    expect not tab.overflows_horizontally(css("html, .marks button, .tools, .seat"))

    tab.tap("Hint")
    wait(500ms)
    expect is_in_view(tab, "{the_board}, {the_hint}", width, height)

    tab.tap(css("#coach button"))
    wait(500ms)
    expect is_in_view(tab, "{the_board}, {the_controls}", width, height)

    tab.scroll_by(css("#coach"), 0.0, 2000.0)
    wait(500ms)
    expect is_in_view(tab, "{the_board}, .picker", width, height)
  }
}

test "a notice hides neither the board nor a button, whichever way the screen is" {
  (width, height) = each((360, 740), (844, 390), (1280, 800))
  tab = open_phone(width, height)
  tab.store(:local, "journal", "not JSON")
  tab.visit("/")
  notice = tab.bounding_box(css(".toast"))
  for box in tab.bounding_boxes(css("{the_board}, {the_controls}, .opener")) {
    expect box.x >= notice.x + notice.width or box.y >= notice.y + notice.height
  }
}
