import test_tabs { BrowserTab, css, open_tab, wait }

import ./chart { Arrow }
import ./examples { circle, full_house, usual_excuse, with_eaten }
import ./helpers {
  chalked_arrows, choose_level, copy_link, drawn_tiles, heading, link_to, open_draft,
  open_quick_tab, place, reverse_arrows, run_check, tally,
}
import ./layout { Layout }

with test_tabs

const odd_title = "Zoë's <b>50% & #1?"
const first_day = "Week 1, Monday The usual excuse"
const checking_words = "Checking that this puzzle can be won…"

fn notice(tab: BrowserTab) -> Text { tab.texts(css(".toast")).join("") }

test "a link opens the same puzzle in another browser, unless it's cut short" {
  set_time_limit(120s)
  mine = open_tab("/")
  open_draft(mine, "Circle", circle())
  expect run_check(mine) == "Par is 5."
  mine.type("Title", odd_title)
  link = copy_link(mine)

  theirs = open_quick_tab(link, browser: "friend")
  expect heading(theirs) == "Homemade {odd_title}" and theirs.is_visible("Par is 5")
  expect drawn_tiles(theirs) == "homework a2, dog b1, vacuum c2, sock d1"
  expect chalked_arrows(theirs)
    == ["Dog eats Homework", "Vacuum eats Sock", "Dog eats Vacuum", "Sock eats Dog"]
  expect theirs.stored_keys(:local).is_empty()
  reverse_arrows(theirs, [1])
  expect copy_link(theirs) == link

  cut = open_quick_tab(link[..link.size - 1], browser: "stranger")
  expect notice(cut).contains("That link is cut short") and heading(cut) == first_day
}

test "a link opens again on a reload, at its start, until another puzzle is picked" {
  set_time_limit(120s)
  tab = open_quick_tab(link_to("The usual excuse", circle()))
  reverse_arrows(tab, [4])
  tab.click("Back to the maker")
  place(tab, "dog", "e3")
  tab.reload()
  wait(1s)
  expect tally(tab) == "0 reversals" and tab.is_visible("Par is 5")
  choose_level(tab, "The usual excuse")
  expect tab.address() == "/" and tab.is_visible("Par is 3")
  tab.reload()
  expect heading(tab) == first_day
}

test "a link that breaks a rule or gets no par gives a notice and the usual level" {
  set_time_limit(120s)
  greedy = circle().arrows + [Arrow { eater: :homework, meal: :sock }]
  (layout, reason) = each(
    (usual_excuse(homework: "d1", dog: "c1"), "breaks the rules"),
    (Layout { ..circle(), arrows: greedy }, "breaks the rules"),
    (Layout { ..circle(), spots: [:waiting; 8] }, "breaks the rules"),
    (with_eaten(circle(), [2, 3, 4]), "breaks the rules"),
    (usual_excuse(dog: "e2"), "can't be won"),
  )
  tab = open_tab("/")
  tab.store(:local, "marks", `{"best": {"The usual excuse": 3}}`)
  choose_level(tab, "Doggy bag")
  tab.visit(link_to("Bad", layout))
  wait(1s)
  expect notice(tab).contains(reason) and heading(tab) == "Week 1, Tuesday Moving target"
}

test "a link that's too big to check isn't opened" {
  set_time_limit(300s)
  tab = open_quick_tab(link_to("Too big", full_house(homework: "f4")))
  expect notice(tab).contains("too big to check") and heading(tab) == first_day
}

test "a link that's pasted over the maker leaves the draft and the results as they were" {
  set_time_limit(120s)
  tab = open_tab("/")
  reverse_arrows(tab, [1, 2, 2])
  helpers.open_maker(tab)
  place(tab, "dog", "e3")
  saved = [tab.stored(:local, "draft"), tab.stored(:local, "marks")]
  tab.click("Levels")
  tab.visit(link_to("Circle", circle()))
  wait(1s)
  expect heading(tab) == "Homemade Circle" and not tab.is_visible("Your report card")
  tab.visit(link_to("Circle", usual_excuse(homework: "b3")))
  wait(1s)
  expect tab.is_visible("Par is 4")
  expect [tab.stored(:local, "draft"), tab.stored(:local, "marks")] == saved
}

test "a link that's still being checked doesn't open over what's picked instead" {
  set_time_limit(120s)
  tab = open_tab(link_to("Slow", full_house()))
  expect tab.is_visible(checking_words)
  tab.press("1")
  way = each(0..3)
  match way {
    0 => tab.click("Cancel")
    1 => choose_level(tab, "The usual excuse")
    else => helpers.open_maker(tab)
  }

  wait(1m)
  if way == 2 { tab.click("Back to the game") }
  expect heading(tab) == first_day and tally(tab) == "0 reversals" and tab.address() == "/"
}

test "a pop quiz's link opens the same quiz" {
  set_time_limit(120s)
  mine = open_tab("/")
  expect not mine.is_visible("Copy link")
  mine.click("Levels")
  mine.click("Take a pop quiz")
  theirs = open_quick_tab(copy_link(mine), browser: "friend")
  expect heading(theirs) == heading(mine) and heading(mine).starts_with("Pop quiz no. ")
  expect drawn_tiles(theirs) == drawn_tiles(mine) and chalked_arrows(theirs) == chalked_arrows(mine)
  expect theirs.texts(css(".tally")) == mine.texts(css(".tally"))
  for part in [".square", ".puddle", ".flap", ".solid"] {
    expect theirs.count(css(part)) == mine.count(css(part))
  }
}

test "Back leaves a link that's still being checked" {
  set_time_limit(120s)
  tab = open_tab("/")
  tab.visit(link_to("Slow", full_house()))
  expect tab.is_visible(checking_words)
  tab.back()
  wait(1m)
  expect heading(tab) == first_day
}
