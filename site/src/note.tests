import test_tabs { css, open_tab }

import ./helpers { reverse_arrows }

test "the note tells what has happened, and forgets what's undone" with test_tabs {
  tab = open_tab("/")
  expect tab.texts(css(".story")) == ["Nothing has eaten my homework. Yet."]
  reverse_arrows(tab, [2, 2, 2, 1])
  so_far = "I can explain. The dog ate my homework. Then the sock ate the vacuum."
  expect tab.texts(css(".story")) == ["{so_far} After that, my homework bit back and ate the dog."]
  tab.click("Undo")
  expect tab.texts(css(".story")) == [so_far]
}
