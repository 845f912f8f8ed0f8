// The sky behind the herd.
import test_tabs { BrowserTab, TestColor, css, open_tab, wait }
import ./player { open_still_tab }

with test_tabs

fn aurora(tab: BrowserTab) -> List<TestColor> {
  List.filled_by(6, step => tab.color_at(css("#sky"), 100.0 + F64(step) * 200.0, 50.0))
}

test "the aurora drifts, unless the person has asked for less motion" {
  is_reduced = each(false, true)
  tab = if is_reduced { open_still_tab("/") } else { open_tab("/") }
  wait(100ms)
  before = aurora(tab)
  wait(1s)
  expect before.all(color => color.a == 255)
  expect (aurora(tab) == before) == is_reduced
}
