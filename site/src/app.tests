import test_tabs { css, open_tab }

with test_tabs

test "each patch is a slab of snow, with a gap between it and the next" {
  tab = open_tab("/")
  cell = tab.bounding_box(css("#board")).width / 4.0
  expect tab.color_at(css("#board"), cell * 2.0, cell * 0.5).a == 255
  expect tab.color_at(css("#board"), cell * 3.0, cell * 0.5).a == 0
}
