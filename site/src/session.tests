import test_tabs { BrowserTab, css, open_blank_tab, open_tab, wait }
import ./page_tests/onlooker { Board }
import ./page_tests/player { cell, contents, open_still_tab, selection, solve_first_pasture, write }

with test_tabs

test "numbers, marks and the count of hints outlast a reload" {
  tab = open_tab("/")
  tab.click("Hint")
  tab.click("Mark them thicker")
  write(tab, 1, 1, 1)
  write(tab, 2, 2, 2)
  tab.click("Undo")
  tab.reload()
  expect [contents(tab, 1, 1), contents(tab, 3, 1)] == ["written 1", "could be 3 4"]
  expect contents(tab, 2, 2) == "could be 1 2 3"
  solve_first_pasture(tab)
  tab.reload()
  expect tab.has_text(css(".finale"), "with 1 hint.")
}

test "each pasture keeps its own notes, and Back returns to the last one" {
  tab = open_tab("/")
  write(tab, 1, 1, 1)
  tab.click("Hint")
  tab.click("5×5")
  expect tab.address() == "/?pasture=5-1" and tab.count(css(".cells button")) == 25
  expect tab.is_disabled("Undo") and tab.count(css(".advice")) == 0
  expect contents(tab, 1, 1) == "could be 1 2 3 5"
  tab.back()
  expect contents(tab, 1, 1) == "written 1"
}

test "going to a smaller pasture brings the selection and the slider inside it" {
  tab = open_tab("/?pasture=7-1")
  tab.click(cell(7, 7))
  tab.type("Threshold", "6")
  tab.click("4×4")
  expect tab.value("Threshold") == "2" and selection(tab) == (1, 1)
  tab.click("7×7")
  expect tab.value("Threshold") == "3"
}

test "the page opens where the player left off, in each size" {
  tab = open_tab("/?pasture=5-12")
  tab.click("4×4")
  tab.click("Pasture 3")
  tab.visit(each("/", "/?pasture=nonsense"))
  expect tab.texts(css(".picker [aria-pressed=true], .picker [aria-current=true]"))
    == ["4×4", "Gentle", "3"]
  tab.click("5×5")
  expect tab.texts(css(".trail button")) == ["9", "10", "11", "12", "13", "14", "15"]
}

test "a solved pasture is ticked off, and leads to the next" {
  tab = open_tab("/")
  solve_first_pasture(tab)
  tab.click("Next pasture")
  expect tab.address() == "/?pasture=4-2" and tab.count(css(".finale")) == 0
  expect tab.texts(css(".trail .solved")) == ["1"]
  tab.click("Pasture 1, solved")
  tab.click("Try 5×5")
  expect tab.address() == "/?pasture=5-1" and tab.count(css(".trail .solved")) == 0
}

test "starting over halfway asks first, and can be undone" {
  tab = open_tab("/")
  expect tab.is_disabled("Start over")
  write(tab, 1, 1, 1)
  tab.click("Start over")
  expect tab.has_text(css("dialog"), "Your numbers and marks will go.")
  tab.click("Keep it")
  expect contents(tab, 1, 1) == "written 1"
  tab.click("Start over")
  tab.reload()
  expect contents(tab, 1, 1) == "written 1"
  tab.click("Start over")
  tab.click("Clear it")
  expect contents(tab, 1, 1) == "could be 1 3"
  tab.click("Undo")
  expect contents(tab, 1, 1) == "written 1"
}

test "agreeing to start over spares a game that another tab has added to meanwhile" {
  (first, second) = (open_tab("/"), open_tab("/"))
  write(first, 1, 1, 1)
  first.click("Start over")
  write(second, 2, 2, 2)
  first.click("Clear it")
  for tab in [first, second, first, second] {
    expect [contents(tab, 1, 1), contents(tab, 2, 2)] == ["written 1", "written 2"]
    tab.reload()
  }
}

test "two tabs in one pasture share their moves, and neither can undo the other's" {
  (first, second) = (open_tab("/"), open_tab("/"))
  write(first, 1, 1, 1)
  write(second, 2, 2, 2)
  wait(100ms)
  expect [contents(second, 1, 1), contents(first, 2, 2)] == ["written 1", "written 2"]
  expect first.is_disabled("Undo")
}

test "a tab in another pasture disturbs nothing" {
  (first, second) = (open_tab("/"), open_tab("/?pasture=4-2"))
  write(first, 1, 1, 1)
  second.click("Hint")
  second.press("h")
  wait(100ms)
  expect first.is_enabled("Undo")
  second.reload()
  expect second.is_enabled("Start over")
}

test "a damaged journal gives a fresh game" {
  tab = open_blank_tab()
  tab.store(:local, "journal", each("not JSON", `{"entries":{"4-1":{"notes":[{"written":1}]}}}`))
  tab.visit("/")
  expect contents(tab, 1, 1) == "could be 1 3"
}

const unread_notice = "Your saved progress couldn't be read, so the pastures start afresh."

test "an unreadable journal gets a notice on that visit alone, and play goes on" {
  tab = open_blank_tab()
  tab.store(:local, "journal", "not JSON")
  tab.visit("/")
  expect tab.is_visible(unread_notice) and contents(tab, 1, 1) == "could be 1 3"
  expect tab.stored(:local, "journal.unread") == "not JSON"
  write(tab, 1, 1, 1)
  expect tab.is_visible(unread_notice)
  tab.reload()
  expect contents(tab, 1, 1) == "written 1" and not tab.is_visible(unread_notice)
  expect tab.stored(:local, "journal.unread") == "not JSON"
}

type Discovery = on_loading | at_once | on_waking | on_moving | on_changing_pasture

test "however and whenever the journal is damaged, one notice stays until it's dismissed" {
  set_time_limit(120s)
  tab = open_still_tab("/")
  write(tab, 1, 1, 1)
  good = tab.stored(:local, "journal") else panic("the move was saved")
  damaged = match each(0..4) {
    0 => ""
    1 => good.first_bytes(good.size / 2)
    2 => good.replace("false", `"no"`)
    else => good.replace(`"width":4`, `"width":9`)
  }

  discovery = Discovery.all[each(0..Discovery.all.size)]
  tab.store(:local, "journal", damaged, is_heard: discovery == :at_once)
  match discovery {
    :on_loading => tab.reload()
    :at_once => {}
    :on_waking => {
      tab.hide()
      tab.show()
    }
    :on_moving => write(tab, 2, 2, 2)
    :on_changing_pasture => tab.click("Pasture 2")
  }

  wait(1m)
  expect tab.is_visible(unread_notice)
  tab.click("Hint")
  expect tab.stored(:local, "journal.unread") == damaged
  tab.click("Dismiss")
  tab.click("5×5")
  wait(1s)
  expect not tab.is_visible(unread_notice)
}

test "a first visit has no notice" { expect not open_tab("/").is_visible(unread_notice) }

test "the game goes on when nothing can be saved" {
  tab = open_tab("/")
  tab.set_storage_full(true)
  write(tab, 1, 1, 1)
  write(tab, 2, 2, 2)
  expect [contents(tab, 1, 1), contents(tab, 2, 2)] == ["written 1", "written 2"]

  // Waking up mustn't put back what was last stored.
  tab.hide()
  tab.show()
  tab.click("Pasture 2")
  tab.click("Pasture 1")
  expect [contents(tab, 1, 1), contents(tab, 2, 2)] == ["written 1", "written 2"]
}

test "a hint counts even if the page is reloaded before it's followed" {
  tab = open_tab("/")
  tab.click("Hint")
  tab.reload()
  solve_first_pasture(tab)
  expect tab.has_text(css(".finale"), "with 1 hint.")
}

// This is what the page used to save, and people will go on having it in their browsers.
test "a journal from the first version still opens where it was left" {
  blank = `{"least":1,"most":7}`
  notes = [
    `{"written":1,"least":1,"most":2},{"written":4,"least":1,"most":7}`,
    List.filled(7, blank).join(","),
    `{"least":3,"most":7},{"least":1,"most":2}`,
    blank,
    `{"written":2,"least":1,"most":7}`,
    List.filled(3, blank).join(","),
  ]

  stored = `{"entries":{"4-1":{"notes":[`
    + notes.join(",")
    + `],"is_solved":false,"hints_used":1},`
    + `"6-12":{"notes":[],"is_solved":true,"hints_used":3}},`
    + `"recent":[{"width":6,"number":12},{"width":4,"number":1}]}`

  tab = open_blank_tab()
  tab.store(:local, "journal", stored)
  tab.visit("/")
  expect [contents(tab, 1, 1), contents(tab, 3, 2), contents(tab, 3, 3)]
    == ["written 1", "could be 3", "could be 1 2"]
  tab.click("6×6")
  expect tab.address() == "/?pasture=6-12" and tab.has_text(css(".finale"), "with 3 hints.")
  expect tab.texts(css(".picker [aria-pressed=true], .trail .solved")) == ["6×6", "Gentle", "12"]
  expect not tab.is_visible(unread_notice)
  tab.visit("/?pasture=6-12-hard")
  expect tab.count(css(".finale, .trail .solved")) == 0
}

test "a hint goes away when another tab moves, and a win there is a win here" {
  (first, second) = (open_tab("/"), open_tab("/"))
  first.click("Hint")
  wait(100ms)
  expect first.count(css(".advice")) == 1
  write(second, 3, 1, 4)
  wait(100ms)
  expect first.count(css(".advice")) == 0
  solve_first_pasture(second)
  wait(100ms)
  expect first.has_text(css(".finale"), "with 1 hint.")
    and Board(first).tints() == "-+++ ++-+ +++- +-++"
}

test "starting a solved pasture over takes away its tick and its count of hints, for good" {
  tab = open_tab("/")
  tab.click("Hint")
  solve_first_pasture(tab)
  expect tab.texts(css(".trail .solved")) == ["1"]
  tab.click("Start over")
  tab.click("Clear it")
  tab.reload()
  expect tab.count(css(".trail .solved")) == 0
  solve_first_pasture(tab)
  expect tab.has_text(css(".finale"), "without a hint.")
}

// A tab that's frozen, or in the back/forward cache, isn't told what other tabs save.
fn miss_what_was_saved(tab: BrowserTab, other: BrowserTab) {
  tab.store(:local, "journal", other.stored(:local, "journal"), is_heard: false)
}

test "a tab that missed another's moves doesn't save over them" {
  (asleep, awake) = (open_tab("/"), open_tab("/", browser: "other"))
  write(awake, 1, 1, 1)
  write(awake, 2, 2, 2)
  miss_what_was_saved(asleep, awake)
  write(asleep, 3, 3, 2)
  asleep.reload()
  expect [contents(asleep, 1, 1), contents(asleep, 2, 2)] == ["written 1", "written 2"]
}

test "a tab that missed a win doesn't take it away by asking for a hint" {
  (asleep, awake) = (open_tab("/"), open_tab("/", browser: "other"))
  solve_first_pasture(awake)
  miss_what_was_saved(asleep, awake)
  asleep.click("Hint")
  asleep.reload()
  expect asleep.texts(css(".trail .solved")) == ["1"]
  expect asleep.has_text(css(".finale"), "without a hint.")
}

test "a tab catches up on what it missed as soon as it's shown again" {
  (asleep, awake) = (open_tab("/"), open_tab("/", browser: "other"))
  asleep.hide()
  write(awake, 1, 1, 1)
  miss_what_was_saved(asleep, awake)
  asleep.show()
  wait(100ms)
  expect contents(asleep, 1, 1) == "written 1"
}

test "whatever is pressed in a tab that's behind, it shows and keeps the other tab's game" {
  set_time_limit(120s)
  control = each(
    "Write 4",
    "Mark thinner than 2½",
    "Erase",
    "Undo",
    "Redo",
    "Hint",
    "Mark them thicker",
    "Start over",
  )
  (asleep, awake) = (open_tab("/"), open_tab("/", browser: "other"))

  // This leaves every control with something to do.
  asleep.click(cell(2, 1))
  for key in ["s", "3", "ctrl+z", "h"] { asleep.press(key) }
  asleep.click(cell(2, 1))

  write(awake, 1, 1, 1)
  miss_what_was_saved(asleep, awake)
  asleep.click(control)
  if control == "Start over" { asleep.click("Clear it") }
  expect [contents(asleep, 1, 1), contents(asleep, 2, 1)] == ["written 1", "could be 3 4"]
  expect asleep.stored(:local, "journal") == awake.stored(:local, "journal")
}

test "a move stands, and can be undone, if what the tab missed was in another pasture" {
  (asleep, awake) = (open_tab("/"), open_tab("/", browser: "other"))
  for tab in [asleep, awake] { write(tab, 1, 1, 1) }
  awake.click("5×5")
  write(awake, 1, 1, 2)
  miss_what_was_saved(asleep, awake)
  write(asleep, 2, 2, 2)
  expect contents(asleep, 2, 2) == "written 2" and asleep.is_enabled("Undo")
  asleep.click("5×5")
  expect contents(asleep, 1, 1) == "written 2"
}

test "a hint that's only shown in another tab leaves Start over undoable" {
  (first, second) = (open_tab("/"), open_tab("/"))
  write(first, 2, 2, 2)
  first.click("Start over")
  first.click("Clear it")
  second.click("Hint")
  wait(100ms)
  expect first.is_enabled("Undo")
  first.click("Undo")
  expect contents(first, 2, 2) == "written 2"
}

test "one stray press of Start over doesn't take a solved pasture's tick" {
  tab = open_tab("/")
  tab.click("Hint")
  solve_first_pasture(tab)
  tab.click("Start over")
  tab.click("Keep it")
  tab.click("Start over")
  tab.reload()
  expect tab.texts(css(".trail .solved")) == ["1"]
  expect tab.has_text(css(".finale"), "with 1 hint.")
}

test "agreeing to clear a win spares a game that another tab has begun meanwhile" {
  (first, second) = (open_tab("/"), open_tab("/"))
  solve_first_pasture(first)
  wait(100ms)
  for tab in [first, second] { tab.click("Start over") }
  second.click("Clear it")
  write(second, 1, 1, 1)
  first.click("Clear it")
  first.reload()
  expect [contents(first, 1, 1), contents(first, 2, 2)] == ["written 1", "could be 1 2 3"]
}

test "Back withdraws the question about a win, and clears neither pasture" {
  tab = open_tab("/?pasture=5-1")
  write(tab, 1, 1, 1)
  tab.click("4×4")
  solve_first_pasture(tab)
  tab.click("Start over")
  expect tab.is_visible("Clear it")
  tab.back()
  expect not tab.is_visible("Clear it") and contents(tab, 1, 1) == "written 1"
  tab.forward()
  expect tab.texts(css(".trail .solved")) == ["1"]
}

test "a yes to Start over clears the game just if no note has changed since the question" {
  set_time_limit(120s)

  // These are pressed in the other tab, whose selection is on the 1.
  (keys, is_heard, expected) = each(
    ("3", true, "written 3"),
    ("3", false, "written 3"),
    ("down s", true, "written 1"),
    ("down s", false, "written 1"),
    ("h h", true, "written 1"),
    ("3 ctrl+z", true, "written 1"),
    ("h", true, "could be 1 3"),
    ("h", false, "could be 1 3"),
  )
  (asking, other) = (open_tab("/"), open_tab("/", browser: if is_heard { "tab" } else { "other" }))
  for tab in [asking, other] { write(tab, 1, 1, 1) }
  asking.click("Start over")
  for key in keys.words() { other.press(key) }
  stored = other.stored(:local, "journal")
  if not is_heard { miss_what_was_saved(asking, other) }
  asking.click("Clear it")

  is_spared = keys != "h"
  expect contents(asking, 1, 1) == expected
  expect (asking.stored(:local, "journal") == stored) == is_spared
  expect asking.is_visible("The game has changed, so it wasn't cleared.") == is_spared
}

test "agreeing to clear a win spares one that another tab has earned since" {
  set_time_limit(120s)
  (first, second) = (open_tab("/"), open_tab("/"))
  solve_first_pasture(first)
  wait(100ms)
  for tab in [first, second] { tab.click("Start over") }
  second.click("Clear it")
  solve_first_pasture(second)
  first.click("Clear it")
  first.reload()
  expect first.texts(css(".trail .solved")) == ["1"]
}

test "no key plays behind the question, and Back withdraws it without clearing either game" {
  tab = open_tab("/?pasture=5-1")
  write(tab, 1, 1, 2)
  tab.click("4×4")
  write(tab, 1, 1, 1)
  tab.click("Start over")
  for key in ["3", "h", "h"] { tab.press(key) }
  expect tab.is_visible("Clear it")
  tab.back()
  expect not tab.is_visible("Clear it") and contents(tab, 1, 1) == "written 2"
  tab.forward()
  expect contents(tab, 1, 1) == "written 1"
}

fn open_saved_game(entry: Str) -> BrowserTab {
  tab = open_blank_tab()
  tab.store(:local, "journal", `{"entries":{"4-1":` + entry + "}}")
  tab.visit("/")
  tab
}

test "a game that was saved with a huge count of hints plays on, and the count stops at 9,999" {
  notes = `{"written":1},{"written":4},{},{},{},{},{},{},{},{},{},{},{"written":2},{},{},{}`
  tab = open_saved_game(`{"notes":[` + notes + `],"hints_used":9223372036854775807}`)
  expect contents(tab, 1, 1) == "written 1"
  tab.click("Hint")
  expect tab.count(css(".advice")) == 1
  solve_first_pasture(tab)
  tab.reload()
  expect tab.has_text(css(".finale"), "with 9,999 hints.")
}

test "a win that was saved with a negative count of hints took none" {
  tab = open_saved_game(`{"is_solved":true,"hints_used":-3}`)
  expect tab.has_text(css(".finale"), "without a hint.")
}
