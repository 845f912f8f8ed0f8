// Choosing a level, and playing a hard pasture.
import test_tabs { BrowserTab, css, open_tab, wait }
import ./page_tests/player { contents, solve_first_pasture, write }

with test_tabs

fn chosen(tab: BrowserTab) -> Text {
  tab.texts(css(".picker [aria-pressed=true], .picker [aria-current=true]")).join(" ")
}

// Returns what each hint said.
fn solve_by_hints(tab: BrowserTab) -> List<Text> {
  var said = List<Text>()
  while tab.count(css(".finale")) == 0 {
    tab.press("h")
    said.append(tab.texts(css(".advice")))
    tab.press("h")
  }

  said
}

test "each level has its own games, and each level and size its own last pasture" {
  set_time_limit(120s)
  tab = open_tab("/")
  expect chosen(tab) == "4×4 Gentle 1"
  solve_first_pasture(tab)
  tab.click("Hard")
  expect tab.address() == "/?pasture=4-1-hard" and chosen(tab) == "4×4 Hard 1"
  expect tab.is_disabled("Start over") and tab.count(css(".trail .solved")) == 0

  said = solve_by_hints(tab)
  expect said.any(text => text.contains("must be in"))
  expect tab.has_text(css(".finale"), "with {said.size} hints.")
  for (control, code) in [
    ("Next pasture", "4-2-hard"),
    ("5×5", "5-1-hard"),
    ("Gentle", "5-1"),
    ("4×4", "4-1"),
  ] {
    tab.click(control)
    expect tab.address() == "/?pasture={code}"
  }

  expect tab.has_text(css(".finale"), "without a hint.")
  tab.click("Hard")
  expect tab.address() == "/?pasture=4-2-hard"
  for address in ["/", "/?pasture=4-1-harder", "/?pasture=4-0-hard", "/?pasture=9-1"] {
    tab.visit(address)
    expect chosen(tab) == "4×4 Hard 2"
  }

  tab.click("Pasture 1, solved")
  tab.click("Try 5×5")
  expect tab.address() == "/?pasture=5-1-hard"
}

test "tabs in the two levels of one number don't disturb each other" {
  (gentle, hard) = (open_tab("/?pasture=4-1"), open_tab("/?pasture=4-1-hard"))
  write(gentle, 1, 1, 1)
  write(hard, 2, 2, 3)
  wait(100ms)
  expect gentle.is_enabled("Undo") and hard.is_enabled("Undo")
  for tab in [gentle, hard] { tab.reload() }
  expect [contents(gentle, 1, 1), contents(gentle, 2, 2)] == ["written 1", "could be 1 2 3"]
  expect [contents(hard, 1, 1), contents(hard, 2, 2)] == ["could be 1 4", "written 3"]
}
