// Going from one pasture to another, by its address or by the buttons.
import test_tabs { BrowserTab, css, open_tab }
import ./player {
  cell, contents, open_still_tab, selection, solve_by_hints, solve_first_pasture, width_in, write,
}

with test_tabs

fn chosen(tab: BrowserTab) -> Text {
  tab.texts(css(".picker [aria-pressed=true], .picker [aria-current=true]")).join(" ")
}

test "each pasture keeps its own notes, and Back returns to the last one" {
  tab = open_tab("/")
  write(tab, 1, 1, 1)
  tab.click("Hint")
  tab.click("5×5")
  expect tab.address() == "/?pasture=5-1" and tab.count(css(".cells button")) == 25
  expect tab.is_disabled("Undo") and tab.count(css(".advice")) == 0
  expect contents(tab, 1, 1) == "could be 1 2 3 5"
  tab.back()
  expect contents(tab, 1, 1) == "written 1"
}

test "going to a smaller pasture brings the selection and the slider inside it" {
  tab = open_tab("/?pasture=7-1")
  tab.click(cell(7, 7))
  tab.type("Threshold", "6")
  tab.click("4×4")
  expect tab.value("Threshold") == "2" and selection(tab) == (1, 1)
  tab.click("7×7")
  expect tab.value("Threshold") == "3"
}

test "the page opens where the player left off, in each size" {
  tab = open_tab("/?pasture=5-12")
  tab.click("4×4")
  tab.click("Pasture 3")
  tab.visit(each("/", "/?pasture=nonsense"))
  expect chosen(tab) == "4×4 Gentle 3"
  tab.click("5×5")
  expect tab.texts(css(".trail button")) == ["9", "10", "11", "12", "13", "14", "15"]
}

test "a mistyped link opens the last pasture without a word, and stays as it was typed" {
  tab = open_tab("/?pasture=6-12")
  tab.visit("/?pasture=5-2-Hard")
  expect chosen(tab) == "6×6 Gentle 12" and width_in(tab) == 6
  expect tab.count(css(".toast")) == 0 and tab.address() == "/?pasture=5-2-Hard"
}

test "a solved pasture is ticked off, and leads to the next" {
  tab = open_tab("/")
  solve_first_pasture(tab)
  tab.click("Next pasture")
  expect tab.address() == "/?pasture=4-2" and tab.count(css(".finale")) == 0
  expect tab.texts(css(".trail .solved")) == ["1"]
  tab.click("Pasture 1, solved")
  tab.click("Try 5×5")
  expect tab.address() == "/?pasture=5-1" and tab.count(css(".trail .solved")) == 0
}

test "the last pasture of the largest size leads to no other" {
  set_time_limit(120s)
  tab = open_still_tab("/?pasture=7-99999-hard")
  expect tab.texts(css(".trail button")) == ["99996", "99997", "99998", "99999"]
  expect solve_by_hints(tab).size == 54 and tab.has_text(css(".finale"), "with 54 hints.")
  expect tab.texts(css(".trail .solved")) == ["99999"] and tab.count(css(".finale button")) == 0
}

test "each level has its own games, and each level and size its own last pasture" {
  set_time_limit(120s)
  tab = open_tab("/")
  expect chosen(tab) == "4×4 Gentle 1"
  solve_first_pasture(tab)
  tab.click("Hard")
  expect tab.address() == "/?pasture=4-1-hard" and chosen(tab) == "4×4 Hard 1"
  expect tab.is_disabled("Start over") and tab.count(css(".trail .solved")) == 0

  said = solve_by_hints(tab)
  expect said.any(text => text.contains("must be in"))
  expect tab.has_text(css(".finale"), "with {said.size} hints.")
  for (control, code) in [
    ("Next pasture", "4-2-hard"),
    ("5×5", "5-1-hard"),
    ("Gentle", "5-1"),
    ("4×4", "4-1"),
  ] {
    tab.click(control)
    expect tab.address() == "/?pasture={code}"
  }

  expect tab.has_text(css(".finale"), "without a hint.")
  tab.click("Hard")
  expect tab.address() == "/?pasture=4-2-hard"
  for address in ["/", "/?pasture=4-1-harder", "/?pasture=4-0-hard", "/?pasture=9-1"] {
    tab.visit(address)
    expect chosen(tab) == "4×4 Hard 2"
  }

  tab.click("Pasture 1, solved")
  tab.click("Try 5×5")
  expect tab.address() == "/?pasture=5-1-hard"
}
