import test_tabs { css, open_tab }
import ../player { cell, write }

with test_tabs

test "the card counts the selected patch at the slider's threshold" {
  tab = open_tab("/")
  tab.click(cell(1, 1))
  expect tab.texts(css(".seat")) == ["undecided", "undecided", "undecided", "undecided", "thicker"]
  expect tab.texts(css(".reading")) == [
    "The middle value, 3, is thicker than 2½. So at most 2 of these 5 cells can be thinner. There's still room for 2.",
  ]

  tab.type("Threshold", "3")
  expect tab.texts(css(".seat")) == ["thinner", "thinner", "thinner", "undecided", "thicker"]
  expect tab.texts(css(".reading")) == [
    "The middle value, 3, is thinner than 3½. So at most 2 of these 5 cells can be thicker. There's still room for 1.",
  ]
}

test "the card says when a patch is full, decided or overfull" {
  tab = open_tab("/")
  tab.click(cell(3, 1))
  expect tab.texts(css(".reading strong")) == ["There's no room left, so the rest must be thicker."]
  expect tab.texts(css(".lineup li:nth-child(2) .middle")) == ["3"]
  tab.press("s")
  write(tab, 3, 2, 3)
  expect tab.texts(css(".reading strong")) == ["They're all decided at this threshold."]
  write(tab, 3, 2, 1)
  expect tab.texts(css(".reading strong")) == ["There are 2, which is too many."]
}

test "each kind of broken rule has its own warning" {
  tab = open_tab("/")
  expect tab.count(css(".warning")) == 0
  write(tab, 1, 1, 4)
  expect tab.texts(css(".warning")) == ["A number is repeated in a row or column."]
  tab.click("Undo")
  write(tab, 3, 1, 1)
  expect tab.texts(css(".warning"))
    == ["The red hoofprint can't be the middle value of its patch any more."]
  tab.click("Undo")
  write(tab, 2, 1, 3)
  write(tab, 1, 3, 1)
  expect tab.texts(css(".warning")) == ["No number fits in the cell with the red cross."]
}
