// What one tab saves, and reads back.
import test_tabs { BrowserTab, css, open_blank_tab, open_tab }
import ./player { contents, solve_first_pasture, unread_notice, write }

with test_tabs

test "numbers, marks and the count of hints outlast a reload" {
  tab = open_tab("/")
  tab.click("Hint")
  tab.click("Mark them thicker")
  write(tab, 1, 1, 1)
  write(tab, 2, 2, 2)
  tab.click("Undo")
  tab.reload()
  expect [contents(tab, 1, 1), contents(tab, 3, 1)] == ["written 1", "could be 3 4"]
  expect contents(tab, 2, 2) == "could be 1 2 3"
  solve_first_pasture(tab)
  tab.reload()
  expect tab.has_text(css(".finale"), "with 1 hint.")
}

test "a hint counts even if the page is reloaded before it's followed" {
  tab = open_tab("/")
  tab.click("Hint")
  tab.reload()
  solve_first_pasture(tab)
  expect tab.has_text(css(".finale"), "with 1 hint.")
}

test "the game goes on when nothing can be saved" {
  tab = open_tab("/")
  tab.set_storage_full(true)
  write(tab, 1, 1, 1)
  write(tab, 2, 2, 2)
  expect [contents(tab, 1, 1), contents(tab, 2, 2)] == ["written 1", "written 2"]

  // Waking up mustn't put back what was last stored.
  tab.hide()
  tab.show()
  tab.click("Pasture 2")
  tab.click("Pasture 1")
  expect [contents(tab, 1, 1), contents(tab, 2, 2)] == ["written 1", "written 2"]
}

// This is what the page used to save, and people will go on having it in their browsers.
test "a journal from the first version still opens where it was left" {
  blank = `{"least":1,"most":7}`
  notes = [
    `{"written":1,"least":1,"most":2},{"written":4,"least":1,"most":7}`,
    List.filled(7, blank).join(","),
    `{"least":3,"most":7},{"least":1,"most":2}`,
    blank,
    `{"written":2,"least":1,"most":7}`,
    List.filled(3, blank).join(","),
  ]

  stored = `{"entries":{"4-1":{"notes":[`
    + notes.join(",")
    + `],"is_solved":false,"hints_used":1},`
    + `"6-12":{"notes":[],"is_solved":true,"hints_used":3}},`
    + `"recent":[{"width":6,"number":12},{"width":4,"number":1}]}`

  tab = open_blank_tab()
  tab.store(:local, "journal", stored)
  tab.visit("/")
  expect [contents(tab, 1, 1), contents(tab, 3, 2), contents(tab, 3, 3)]
    == ["written 1", "could be 3", "could be 1 2"]
  tab.click("6×6")
  expect tab.address() == "/?pasture=6-12" and tab.has_text(css(".finale"), "with 3 hints.")
  expect tab.texts(css(".picker [aria-pressed=true], .trail .solved")) == ["6×6", "Gentle", "12"]
  expect not tab.is_visible(unread_notice)
  tab.visit("/?pasture=6-12-hard")
  expect tab.count(css(".finale, .trail .solved")) == 0
}

fn open_saved_game(entry: Str) -> BrowserTab {
  tab = open_blank_tab()
  tab.store(:local, "journal", `{"entries":{"4-1":` + entry + "}}")
  tab.visit("/")
  tab
}

test "a game that was saved with a huge count of hints plays on, and the count stops at 9,999" {
  notes = `{"written":1},{"written":4},{},{},{},{},{},{},{},{},{},{},{"written":2},{},{},{}`
  tab = open_saved_game(`{"notes":[` + notes + `],"hints_used":9223372036854775807}`)
  expect contents(tab, 1, 1) == "written 1"
  tab.click("Hint")
  expect tab.count(css(".advice")) == 1
  solve_first_pasture(tab)
  tab.reload()
  expect tab.has_text(css(".finale"), "with 9,999 hints.")
}

test "a win that was saved with a negative count of hints took none" {
  tab = open_saved_game(`{"is_solved":true,"hints_used":-3}`)
  expect tab.has_text(css(".finale"), "without a hint.")
}
