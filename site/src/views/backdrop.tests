import test_tabs { BrowserTab, TestColor, css, open_blank_tab, wait }

with test_tabs

fn aurora(tab: BrowserTab) -> List<TestColor> {
  List.filled_by(6, step => tab.color_at(css("#sky"), 100.0 + F64(step) * 200.0, 50.0))
}

test "the aurora drifts, unless the person has asked for less motion" {
  is_reduced = each(false, true)
  tab = open_blank_tab()
  tab.set_reduced_motion(is_reduced)
  tab.visit("/")
  wait(100ms)
  before = aurora(tab)
  wait(1s)
  expect before.all(color => color.a == 255)
  expect (aurora(tab) == before) == is_reduced
}
