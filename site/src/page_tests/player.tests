// Steps and questions that the page tests share. Rows and columns count from 1, as they do on the
// page.
//
// The page opens on this pasture. Its givens are the 4 in row 1 and the 2 in row 4.
//
//     a a a b     1 4 3 2     a: 3
//     a a b b     3 2 1 4     b: 2
//     c c d d     4 3 2 1     c: 3
//     c d d d     2 1 4 3     d: 2
import json
import test_tabs { BrowserTab, css, open_blank_tab }
import ../journal { Entry, Journal }
import ../rules/median { Side }

pub data Screen { width: Int, height: Int, pixel_ratio: F64 = 1.0, has_touch: Bool = false }

pub fn touch_screen(width: Int, height: Int) -> Screen { Screen { width, height, has_touch: true } }

// The tab asks for less motion, so the scene stands still, and a long test spends no time on it.
pub fn open_still_tab(address: Str, screen: Screen? = none) -> BrowserTab {
  tab = open_blank_tab()
  tab.set_reduced_motion(true)
  if screen is some(it) {
    if it.has_touch { tab.add_touch_screen() }
    tab.resize(it.width, it.height, pixel_ratio: it.pixel_ratio)
  }

  tab.visit(address)
  tab
}

pub fn cell(row: Int, column: Int) -> Text {
  css(".cells [aria-label^='row {row}, column {column};']")
}

pub fn width_in(tab: BrowserTab) -> Int {
  cells = tab.count(css(".cells button"))
  [4, 5, 6, 7].first_where(width => width * width == cells) else panic("a pasture is open")
}

// The selected cell's row and column. A solved pasture has none.
pub fn selection(tab: BrowserTab) -> (Int, Int)? {
  selected = css(".cells [aria-current=true]")
  if tab.count(selected) == 0 { return none }
  number = tab.attribute(selected, "id")?.strip_prefix("cell-")?.to_int() else panic("it's a cell")
  width = width_in(tab)
  (number / width + 1, number % width + 1)
}

pub fn write(tab: BrowserTab, row: Int, column: Int, number: Int) {
  tab.click(cell(row, column))
  tab.click("Write {number}")
}

pub fn mark(tab: BrowserTab, row: Int, column: Int, side: Side, threshold: Int) {
  tab.click(cell(row, column))
  tab.type("Threshold", "{threshold}")
  tab.click("Mark {side.name} than {threshold}½")
}

// Leaves the switch off.
pub fn strike(tab: BrowserTab, row: Int, column: Int, number: Int) {
  tab.click(cell(row, column))
  tab.click("Strike out")
  tab.click("Strike out {number}")
  tab.click("Strike out")
}

// The numbers that a screen reader says are struck out in a cell, such as "2 3".
pub fn struck(tab: BrowserTab, row: Int, column: Int) -> Text {
  tab.name_of(cell(row, column)).split_text("; ").list()[2].strip_prefix("struck out ") else ""
}

// What a screen reader says is in a cell, such as "written 3" or "could be 1 2".
pub fn contents(tab: BrowserTab, row: Int, column: Int) -> Text {
  tab.name_of(cell(row, column)).split_text("; ").list()[1]
}

// The cells that a screen reader says a hint has ringed.
pub fn ringed(tab: BrowserTab) -> List<(Int, Int)> {
  width = width_in(tab)
  List
    .filled_by(width * width, at => (at / width + 1, at % width + 1))
    .filter(((row, column)) => tab.name_of(cell(row, column)).contains("; ringed"))
}

// What the hint's button says, and the threshold.
pub fn offer(tab: BrowserTab) -> (Text, Text) {
  (tab.texts(css("#coach button")).join(""), tab.value("Threshold"))
}

pub fn hint_at(tab: BrowserTab, row: Int, column: Int) {
  tab.click(cell(row, column))
  tab.click("Hint")
}

pub const unread_notice = "Your saved progress couldn't be read, so the pastures start afresh."

pub fn saved_journal(tab: BrowserTab) -> Journal {
  json.decode<Journal>(tab.stored(:local, "journal") else "")
}

// What's saved of the pasture that was opened last.
pub fn saved_game(tab: BrowserTab) -> Entry {
  stored = saved_journal(tab)
  stored.entry(stored.latest())
}

// A tab that's frozen, or in the back/forward cache, isn't told what other tabs save.
pub fn miss_what_was_saved(tab: BrowserTab, other: BrowserTab) {
  tab.store(:local, "journal", other.stored(:local, "journal"), is_heard: false)
}

// Presses nothing but H, and returns what each hint said.
pub fn solve_by_hints(tab: BrowserTab) -> List<Text> {
  var said = List<Text>()
  while tab.count(css(".finale")) == 0 {
    tab.press("h")
    said.append(tab.texts(css(".advice")))
    tab.press("h")
  }

  said
}

pub fn solve_first_pasture(tab: BrowserTab) {
  for index, number in [1, 4, 3, 2, 3, 2, 1, 4, 4, 3, 2, 1, 2, 1, 4, 3] {
    tab.click(cell(index / 4 + 1, index % 4 + 1))
    tab.press("{number}")
  }
}
