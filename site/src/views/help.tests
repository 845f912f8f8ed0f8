import test_tabs { css, open_tab, role }
import ../player { contents, write }

with test_tabs

test "the help gives the rules, and keys pressed in it don't reach the pasture" {
  tab = open_tab("/")
  tab.click("How to play")
  expect tab.has_text(role(:dialog), "the median of 1, 4, 1 is 1")
  tab.press("3")
  tab.press("escape")
  expect tab.count(role(:dialog)) == 0 and contents(tab, 1, 1) == "could be 1 3"
}

test "the rules are on the page until the first move" {
  tab = open_tab("/?pasture=5-1")
  expect tab.has_text(css(".welcome"), "1 to 5")
  write(tab, 1, 1, 1)
  expect tab.count(css(".welcome")) == 0
}
