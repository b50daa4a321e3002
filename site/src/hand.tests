import test_tabs { BrowserTab, css, wait }
import ./looking { ledger, open_page }

with test_tabs

fn tab_to_the_cliff(tab: BrowserTab) {
  for _ in 0..15 {
    if not tab.is_focused(css("#cliff")) { tab.press("shift+tab") }
  }

  expect tab.is_focused(css("#cliff"))
}

test "the space bar blows until it's let go, or the cliff loses the focus" {
  set_time_limit(5m)
  tab = open_page()
  tab_to_the_cliff(tab)
  tab.key_down("space")
  wait(500ms)
  tab.key_repeat("space")
  if each(true, false) { tab.key_up("space") } else { tab.press("tab") }
  wait(1s)
  carved = ledger(tab)[0]
  wait(500ms)
  expect ledger(tab)[0] == carved > 1000

  tab.press("ctrl+z")
  wait(300ms)
  expect ledger(tab) == [0, 0, 0]
}
