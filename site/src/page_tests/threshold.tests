// The slider, and what it tints and counts on the board and on the card.
import test_tabs { css, open_tab }
import ../picture/colors
import ./onlooker { Board }
import ./player { cell, write }

with test_tabs

test "the slider tints each cell by the side that all of its options are on" {
  tab = open_tab("/")
  expect Board(tab).tints() == ".+.. .... .... -..."
  tab.type("Threshold", "3")
  expect Board(tab).tints() == "-+-- .-.. .-.. --.."
  tab.type("Threshold", "1")
  expect Board(tab).tints() == ".+.. .... .... +..."
  expect tab.texts(css(".keys .thinner")) == ["1"] and tab.texts(css(".thumb")) == ["1½"]
}

test "the thumb can be dragged from where it's drawn" {
  tab = open_tab("/")
  slider = tab.bounding_box(css(".slider"))
  tab.point_at(css(".slider"), slider.width * 0.5, 20.0)
  tab.pointer_down()
  tab.point_at(css(".slider"), slider.width * 0.72, 20.0)
  tab.pointer_up()
  expect tab.value("Threshold") == "3"
}

test "the rings by a hoofprint fill as its room is taken" {
  tab = open_tab("/")
  board = Board(tab)
  expect [board.color(10, 61.0, 18.0), board.color(10, 77.0, 18.0)] == [colors.snow, colors.snow]
  write(tab, 4, 4, 3)
  expect [board.color(10, 61.0, 18.0), board.color(10, 77.0, 18.0)]
    == [colors.deep_tint(:thicker), colors.snow]
  expect board.color(8, 61.0, 18.0) == colors.deep_tint(:thinner)
}

test "the card counts the selected patch at the slider's threshold" {
  tab = open_tab("/")
  tab.click(cell(1, 1))
  expect tab.texts(css(".seat")) == ["undecided", "undecided", "undecided", "undecided", "thicker"]
  expect tab.texts(css(".reading")) == [
    "The middle value, 3, is thicker than 2½. So at most 2 of these 5 cells can be thinner. There's still room for 2.",
  ]

  tab.type("Threshold", "3")
  expect tab.texts(css(".seat")) == ["thinner", "thinner", "thinner", "undecided", "thicker"]
  expect tab.texts(css(".reading")) == [
    "The middle value, 3, is thinner than 3½. So at most 2 of these 5 cells can be thicker. There's still room for 1.",
  ]
}

test "the card says when a patch is full, decided or overfull" {
  tab = open_tab("/")
  tab.click(cell(3, 1))
  expect tab.texts(css(".reading strong")) == ["There's no room left, so the rest must be thicker."]
  expect tab.texts(css(".lineup li:nth-child(2) .middle")) == ["3"]
  tab.press("s")
  write(tab, 3, 2, 3)
  expect tab.texts(css(".reading strong")) == ["They're all decided at this threshold."]
  write(tab, 3, 2, 1)
  expect tab.texts(css(".reading strong")) == ["There are 2, which is too many."]
}

test "the card counts a patch at the highest thresholds too" {
  tab = open_tab("/?pasture=7-1")
  tab.click(cell(2, 5))
  tab.type("Threshold", "6")
  expect tab.texts(css(".seat")) == ["thinner", "undecided", "undecided", "undecided", "thicker"]
  expect tab.texts(css(".middle.thinner")) == ["5"]
  expect tab.texts(css(".reading")) == [
    "The middle value, 5, is thinner than 6½. So at most 2 of these 5 cells can be thicker. There's still room for 1.",
  ]
}
