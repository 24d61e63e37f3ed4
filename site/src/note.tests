import test_tabs { css, open_tab }

import ./events { opening_events }
import ./examples { food_chain, usual_excuse, with_eaten }
import ./helpers { check_draft, reverse_arrows, tally }
import ./term { term }

test "the note tells what has happened, and forgets what's undone" with test_tabs {
  tab = open_tab("/")
  expect tab.texts(css(".story")) == ["Nothing has eaten my homework. Yet."]
  reverse_arrows(tab, [2, 2, 2, 1])
  so_far = "I can explain. The dog ate my homework. Then the sock ate the vacuum."
  expect tab.texts(css(".story")) == ["{so_far} After that, my homework bit back and ate the dog."]
  tab.click("Undo")
  expect tab.texts(css(".story")) == [so_far]
}

fn opening(numbers: [Int]) -> Text {
  account_of(opening_events(with_eaten(food_chain(), numbers).start() else panic("no start")))
}

test "the opening meals are told deepest first, and then by arrow number" {
  // Arrow 4 goes before 6, though the dog is ahead of the cat in pecking order.
  expect opening([6, 4]) == "I can explain. The sock ate the cat. Then the sandwich ate the dog."

  // The homework and the vacuum are both two deep, in separate piles.
  expect opening([1, 3, 5, 6])
    == [
      "I can explain. The dog ate my homework. Then the duck ate the vacuum.",
      "After that, Grandpa ate the duck. Naturally, the sandwich ate the dog.",
    ].join(" ")

  // It's how deep a meal lies that counts, and not how much it holds.
  expect opening([1, 2, 3])
    == [
      "I can explain. The vacuum ate the sock. Then the dog ate my homework.",
      "After that, the duck ate the vacuum.",
    ].join(" ")
}

expect term.all(level => opening_events(level.start).is_empty())

test "the note keeps its opening meals through Undo and starting over" with test_tabs {
  set_time_limit(120s)
  tab = open_tab("/")
  check_draft(tab, "Sockless", with_eaten(usual_excuse(), [2]))
  tab.click("Play")
  at_first = "I can explain. The vacuum ate the sock."
  for way_back in ["Undo", "Start over"] {
    reverse_arrows(tab, [2])
    expect tab.texts(css(".story")) == ["{at_first} Then the sock bit back and ate the vacuum."]
    tab.click(way_back)
    expect tab.texts(css(".story")) == [at_first] and tally(tab) == "0 reversals"
  }
}
