// A journal that can't be read, and the notice about it.
import test_tabs { open_blank_tab, open_tab, wait }
import ./player { contents, open_still_tab, unread_notice, write }

with test_tabs

test "a damaged journal gives a fresh game" {
  tab = open_blank_tab()
  tab.store(:local, "journal", each("not JSON", `{"entries":{"4-1":{"notes":[{"written":1}]}}}`))
  tab.visit("/")
  expect contents(tab, 1, 1) == "could be 1 3"
}

test "an unreadable journal gets a notice on that visit alone, and play goes on" {
  tab = open_blank_tab()
  tab.store(:local, "journal", "not JSON")
  tab.visit("/")
  expect tab.is_visible(unread_notice) and contents(tab, 1, 1) == "could be 1 3"
  expect tab.stored(:local, "journal.unread") == "not JSON"
  write(tab, 1, 1, 1)
  expect tab.is_visible(unread_notice)
  tab.reload()
  expect contents(tab, 1, 1) == "written 1" and not tab.is_visible(unread_notice)
  expect tab.stored(:local, "journal.unread") == "not JSON"
}

type Discovery = on_loading | at_once | on_waking | on_moving | on_changing_pasture

test "however and whenever the journal is damaged, one notice stays until it's dismissed" {
  set_time_limit(120s)
  tab = open_still_tab("/")
  write(tab, 1, 1, 1)
  good = tab.stored(:local, "journal") else panic("the move was saved")
  damaged = match each(0..4) {
    0 => ""
    1 => good.first_bytes(good.size / 2)
    2 => good.replace("false", `"no"`)
    else => good.replace(`"width":4`, `"width":9`)
  }

  discovery = Discovery.all[each(0..Discovery.all.size)]
  tab.store(:local, "journal", damaged, is_heard: discovery == :at_once)
  match discovery {
    :on_loading => tab.reload()
    :at_once => {}
    :on_waking => {
      tab.hide()
      tab.show()
    }
    :on_moving => write(tab, 2, 2, 2)
    :on_changing_pasture => tab.click("Pasture 2")
  }

  wait(1m)
  expect tab.is_visible(unread_notice)
  tab.click("Hint")
  expect tab.stored(:local, "journal.unread") == damaged
  tab.click("Dismiss")
  tab.click("5×5")
  wait(1s)
  expect not tab.is_visible(unread_notice)
}

test "a first visit has no notice" { expect not open_tab("/").is_visible(unread_notice) }
