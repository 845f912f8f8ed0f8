// What teaches the game: How to play, the welcome on a fresh pasture, and README.md's example.
import test_tabs { css, open_tab, role }
import ./onlooker { Board }
import ./player { cell, contents, write }

with test_tabs

test "the help gives the rules, and keys pressed in it don't reach the pasture" {
  tab = open_tab("/")
  tab.click("How to play")
  expect tab.has_text(role(:dialog), "the median of 1, 4, 1 is 1")
  tab.press("3")
  tab.press("escape")
  expect tab.count(role(:dialog)) == 0 and contents(tab, 1, 1) == "could be 1 3"
}

test "the help says where Hint starts" {
  tab = open_tab("/")
  tab.click("How to play")
  expect tab.has_text(role(:dialog), "Hint starts from the selected cell")
  expect tab.has_text(role(:dialog), "hard steps below come in their own order")
}

test "the rules are on the page until the first move" {
  tab = open_tab("/?pasture=5-1")
  expect tab.has_text(css(".welcome"), "1 to 5")
  write(tab, 1, 1, 1)
  expect tab.count(css(".welcome")) == 0
}

test "the help teaches striking and both hard steps, with examples that fit a small phone" {
  tab = open_tab("/")
  tab.resize(340, 640)
  tab.click("How to play")
  for words in ["turn on Strike out", "Confined.", "Spoken for."] {
    expect tab.has_text(role(:dialog), words)
  }

  expect tab.texts(css(".two-rows .ringed")) == ["2 3", "2 3"]
  expect not tab.overflows_horizontally(css("dialog, .two-rows > div"))
  tab.click("Keyboard")
  expect tab.has_text(css(".shortcuts"), "Turn Strike out on or off")
}

test "the first moves in README.md run as shown" {
  tab = open_tab("/?pasture=4-1")
  expect tab.texts(css(".thumb")) == ["2½"]
  for column in [1, 2] {
    tab.click(cell(3, column))
    tab.click("Mark thicker than 2½")
  }

  expect Board(tab).tints() == ".+.. .... ++.. -..." and contents(tab, 3, 2) == "could be 3"
  tab.press("3")
  expect contents(tab, 3, 1) == "could be 4"
  tab.click(cell(3, 1))
  tab.press("4")
  expect [contents(tab, 3, 1), contents(tab, 3, 2)] == ["written 4", "written 3"]
}
