import test_tabs { open_tab, wait }

import ./helpers { reverse_arrows }

test "sound starts off, stays on once it's chosen, and doesn't upset a game" with test_tabs {
  tab = open_tab("/")
  expect tab.attribute("Sound", "aria-pressed") == "false"
  tab.click("Sound")
  tab.reload()
  expect tab.attribute("Sound", "aria-pressed") == "true"
  reverse_arrows(tab, [1, 2, 2])
  wait(1s)
  expect tab.is_visible("Handed in!")
}
