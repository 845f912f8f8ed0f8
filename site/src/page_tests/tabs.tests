// Tabs that share a journal, even one that slept through a save.
import test_tabs { css, open_tab, wait }
import ./onlooker { Board }
import ./player {
  cell, contents, hint_at, miss_what_was_saved, ringed, saved_game, solve_first_pasture, write,
}

with test_tabs

test "two tabs in one pasture share their moves, and neither can undo the other's" {
  (first, second) = (open_tab("/"), open_tab("/"))
  write(first, 1, 1, 1)
  write(second, 2, 2, 2)
  wait(100ms)
  expect [contents(second, 1, 1), contents(first, 2, 2)] == ["written 1", "written 2"]
  expect first.is_disabled("Undo")
}

test "a tab in another pasture disturbs nothing" {
  (first, second) = (open_tab("/"), open_tab("/?pasture=4-2"))
  write(first, 1, 1, 1)
  second.click("Hint")
  second.press("h")
  wait(100ms)
  expect first.is_enabled("Undo")
  second.reload()
  expect second.is_enabled("Start over")
}

test "tabs in the two levels of one number don't disturb each other" {
  (gentle, hard) = (open_tab("/?pasture=4-1"), open_tab("/?pasture=4-1-hard"))
  write(gentle, 1, 1, 1)
  write(hard, 2, 2, 3)
  wait(100ms)
  expect gentle.is_enabled("Undo") and hard.is_enabled("Undo")
  for tab in [gentle, hard] { tab.reload() }
  expect [contents(gentle, 1, 1), contents(gentle, 2, 2)] == ["written 1", "could be 1 2 3"]
  expect [contents(hard, 1, 1), contents(hard, 2, 2)] == ["could be 1 4", "written 3"]
}

test "a hint goes away when another tab moves, and a win there is a win here" {
  (first, second) = (open_tab("/"), open_tab("/"))
  first.click("Hint")
  wait(100ms)
  expect first.count(css(".advice")) == 1
  write(second, 3, 1, 4)
  wait(100ms)
  expect first.count(css(".advice")) == 0
  solve_first_pasture(second)
  wait(100ms)
  expect first.has_text(css(".finale"), "with 1 hint.")
    and Board(first).tints() == "-+++ ++-+ +++- +-++"
}

test "two tabs each keep the hint for their own cell, and both are counted" {
  (first, second) = (open_tab("/?pasture=5-2"), open_tab("/?pasture=5-2"))
  hint_at(first, 2, 5)
  hint_at(second, 3, 4)
  wait(100ms)
  first.click("Hint")
  expect ringed(first) == [(1, 4), (2, 5)] and ringed(second) == [(3, 4), (4, 4)]
  expect saved_game(first).hints_used.number == 2
}

test "a tab that missed another's moves doesn't save over them" {
  (asleep, awake) = (open_tab("/"), open_tab("/", browser: "other"))
  write(awake, 1, 1, 1)
  write(awake, 2, 2, 2)
  miss_what_was_saved(asleep, awake)
  write(asleep, 3, 3, 2)
  asleep.reload()
  expect [contents(asleep, 1, 1), contents(asleep, 2, 2)] == ["written 1", "written 2"]
}

test "a tab that missed a win doesn't take it away by asking for a hint" {
  (asleep, awake) = (open_tab("/"), open_tab("/", browser: "other"))
  solve_first_pasture(awake)
  miss_what_was_saved(asleep, awake)
  asleep.click("Hint")
  asleep.reload()
  expect asleep.texts(css(".trail .solved")) == ["1"]
  expect asleep.has_text(css(".finale"), "without a hint.")
}

test "a tab catches up on what it missed as soon as it's shown again" {
  (asleep, awake) = (open_tab("/"), open_tab("/", browser: "other"))
  asleep.hide()
  write(awake, 1, 1, 1)
  miss_what_was_saved(asleep, awake)
  asleep.show()
  wait(100ms)
  expect contents(asleep, 1, 1) == "written 1"
}

test "whatever is pressed in a tab that's behind, it shows and keeps the other tab's game" {
  set_time_limit(120s)
  control = each(
    "Write 4",
    "Mark thinner than 2½",
    "Erase",
    "Undo",
    "Redo",
    "Hint",
    "Mark them thicker",
    "Start over",
  )
  (asleep, awake) = (open_tab("/"), open_tab("/", browser: "other"))

  // This leaves every control with something to do.
  asleep.click(cell(2, 1))
  for key in ["s", "3", "ctrl+z", "h"] { asleep.press(key) }
  asleep.click(cell(2, 1))

  write(awake, 1, 1, 1)
  miss_what_was_saved(asleep, awake)
  asleep.click(control)
  if control == "Start over" { asleep.click("Clear it") }
  expect [contents(asleep, 1, 1), contents(asleep, 2, 1)] == ["written 1", "could be 3 4"]
  expect asleep.stored(:local, "journal") == awake.stored(:local, "journal")
}

test "a move stands, and can be undone, if what the tab missed was in another pasture" {
  (asleep, awake) = (open_tab("/"), open_tab("/", browser: "other"))
  for tab in [asleep, awake] { write(tab, 1, 1, 1) }
  awake.click("5×5")
  write(awake, 1, 1, 2)
  miss_what_was_saved(asleep, awake)
  write(asleep, 2, 2, 2)
  expect contents(asleep, 2, 2) == "written 2" and asleep.is_enabled("Undo")
  asleep.click("5×5")
  expect contents(asleep, 1, 1) == "written 2"
}
