// Start over and its question, even when the game changes behind it.
import test_tabs { css, open_tab, wait }
import ./player {
  contents, miss_what_was_saved, selection, solve_by_hints, solve_first_pasture, write,
}

with test_tabs

test "starting over halfway asks first, and can be undone" {
  tab = open_tab("/")
  expect tab.is_disabled("Start over")
  write(tab, 1, 1, 1)
  tab.click("Start over")
  expect tab.has_text(css("dialog"), "Your numbers and marks will go.")
  tab.click("Keep it")
  expect contents(tab, 1, 1) == "written 1"
  tab.click("Start over")
  tab.reload()
  expect contents(tab, 1, 1) == "written 1"
  tab.click("Start over")
  tab.click("Clear it")
  expect contents(tab, 1, 1) == "could be 1 3"
  tab.click("Undo")
  expect contents(tab, 1, 1) == "written 1"
}

test "starting a solved pasture over takes away its tick and its count of hints, for good" {
  tab = open_tab("/")
  tab.click("Hint")
  solve_first_pasture(tab)
  expect tab.texts(css(".trail .solved")) == ["1"]
  tab.click("Start over")
  tab.click("Clear it")
  tab.reload()
  expect tab.count(css(".trail .solved")) == 0
  solve_first_pasture(tab)
  expect tab.has_text(css(".finale"), "without a hint.")
}

test "starting a solved pasture over puts the controls back as they are when it opens" {
  tab = open_tab("/?pasture=4-1")
  tab.click("Strike out")
  tab.type("Threshold", "3")
  _ = solve_by_hints(tab)
  tab.click("Start over")
  tab.click("Clear it")
  expect tab.value("Threshold") == "2" and not tab.is_checked("Strike out")
  expect selection(tab) == (1, 1) and tab.is_disabled("Undo") and tab.is_disabled("Redo")
}

test "one stray press of Start over doesn't take a solved pasture's tick" {
  tab = open_tab("/")
  tab.click("Hint")
  solve_first_pasture(tab)
  tab.click("Start over")
  tab.click("Keep it")
  tab.click("Start over")
  tab.reload()
  expect tab.texts(css(".trail .solved")) == ["1"]
  expect tab.has_text(css(".finale"), "with 1 hint.")
}

test "no key plays behind the question, and Back withdraws it without clearing either game" {
  tab = open_tab("/?pasture=5-1")
  write(tab, 1, 1, 2)
  tab.click("4×4")
  write(tab, 1, 1, 1)
  tab.click("Start over")
  for key in ["3", "h", "h"] { tab.press(key) }
  expect tab.is_visible("Clear it")
  tab.back()
  expect not tab.is_visible("Clear it") and contents(tab, 1, 1) == "written 2"
  tab.forward()
  expect contents(tab, 1, 1) == "written 1"
}

test "Back withdraws the question about a win, and clears neither pasture" {
  tab = open_tab("/?pasture=5-1")
  write(tab, 1, 1, 1)
  tab.click("4×4")
  solve_first_pasture(tab)
  tab.click("Start over")
  expect tab.is_visible("Clear it")
  tab.back()
  expect not tab.is_visible("Clear it") and contents(tab, 1, 1) == "written 1"
  tab.forward()
  expect tab.texts(css(".trail .solved")) == ["1"]
}

test "agreeing to start over spares a game that another tab has added to meanwhile" {
  (first, second) = (open_tab("/"), open_tab("/"))
  write(first, 1, 1, 1)
  first.click("Start over")
  write(second, 2, 2, 2)
  first.click("Clear it")
  for tab in [first, second, first, second] {
    expect [contents(tab, 1, 1), contents(tab, 2, 2)] == ["written 1", "written 2"]
    tab.reload()
  }
}

test "a yes to Start over clears the game just if no note has changed since the question" {
  set_time_limit(120s)

  // These are pressed in the other tab, whose selection is on the 1.
  (keys, is_heard, expected) = each(
    ("3", true, "written 3"),
    ("3", false, "written 3"),
    ("down s", true, "written 1"),
    ("down s", false, "written 1"),
    ("h h", true, "written 1"),
    ("3 ctrl+z", true, "written 1"),
    ("h", true, "could be 1 3"),
    ("h", false, "could be 1 3"),
  )
  (asking, other) = (open_tab("/"), open_tab("/", browser: if is_heard { "tab" } else { "other" }))
  for tab in [asking, other] { write(tab, 1, 1, 1) }
  asking.click("Start over")
  for key in keys.words() { other.press(key) }
  stored = other.stored(:local, "journal")
  if not is_heard { miss_what_was_saved(asking, other) }
  asking.click("Clear it")

  is_spared = keys != "h"
  expect contents(asking, 1, 1) == expected
  expect (asking.stored(:local, "journal") == stored) == is_spared
  expect asking.is_visible("The game has changed, so it wasn't cleared.") == is_spared
}

test "agreeing to clear a win spares a game that another tab has begun meanwhile" {
  (first, second) = (open_tab("/"), open_tab("/"))
  solve_first_pasture(first)
  wait(100ms)
  for tab in [first, second] { tab.click("Start over") }
  second.click("Clear it")
  write(second, 1, 1, 1)
  first.click("Clear it")
  first.reload()
  expect [contents(first, 1, 1), contents(first, 2, 2)] == ["written 1", "could be 1 2 3"]
}

test "agreeing to clear a win spares one that another tab has earned since" {
  set_time_limit(120s)
  (first, second) = (open_tab("/"), open_tab("/"))
  solve_first_pasture(first)
  wait(100ms)
  for tab in [first, second] { tab.click("Start over") }
  second.click("Clear it")
  solve_first_pasture(second)
  first.click("Clear it")
  first.reload()
  expect first.texts(css(".trail .solved")) == ["1"]
}

test "a hint that's only shown in another tab leaves Start over undoable" {
  (first, second) = (open_tab("/"), open_tab("/"))
  write(first, 2, 2, 2)
  first.click("Start over")
  first.click("Clear it")
  second.click("Hint")
  wait(100ms)
  expect first.is_enabled("Undo")
  first.click("Undo")
  expect contents(first, 2, 2) == "written 2"
}
