// What's in view on a phone that's on its side.
import test_tabs { BrowserTab, css, open_blank_tab, wait }

with test_tabs

const the_board = "#board, .cells button"
const the_controls = ".keys button, .slider input, .thumb, .marks button, .tools button"
const the_hint = "#coach .advice, #coach button"

fn open_phone(width: Int, height: Int) -> BrowserTab {
  tab = open_blank_tab()
  tab.add_touch_screen()
  tab.set_reduced_motion(true)
  tab.resize(width, height)
  tab
}

fn is_in_view(tab: BrowserTab, selector: Str, width: Int, height: Int) -> Bool {
  tab.bounding_boxes(css(selector)).all(box => {
    0.0 <= box.x <= F64(width) - box.width and 0.0 <= box.y <= F64(height) - box.height
  })
}

test "a phone on its side shows the board with the controls, and then with a hint" {
  tab = open_phone(844, 390)
  for code in ["7-3", "4-1"] {
    tab.visit("/?pasture={code}")
    expect is_in_view(tab, "{the_board}, {the_controls}", 844, 390)
    expect not tab.overflows_horizontally(css("html"))
    tab.tap("Hint")
    wait(500ms)
    expect is_in_view(tab, "{the_board}, {the_hint}", 844, 390)
  }
}
