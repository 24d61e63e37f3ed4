import random
import test_tabs { BrowserTab, css, open_tab, wait }

import ./helpers { choose_level, drawn_on, reverse_arrows, tally }

with test_tabs

fn trail(tab: BrowserTab, thing: Str) -> Text? {
  line = css(".trail[data-thing={thing}]")
  if tab.count(line) == 0 { none } else { tab.attribute(line, "points") }
}

test "pointing at an arrow previews the trails, and makes no move" {
  tab = open_tab("/")
  dogs_trail = "357.0 57.0, 357.0 157.0, 257.0 157.0, 157.0 157.0"
  expect trail(tab, "dog") == dogs_trail and trail(tab, "homework") is none
  tab.hover("Reverse: Dog eats Homework")
  expect trail(tab, "homework") == "150.0 150.0, 150.0 50.0, 250.0 50.0, 350.0 50.0"
  expect trail(tab, "dog") is none and tally(tab) == "0 reversals"
  tab.hover(css("h1"))
  expect trail(tab, "dog") == dogs_trail
}

test "after a click, the trails show the chart as it now is" {
  tab = open_tab("/")
  reverse_arrows(tab, [1])
  expect trail(tab, "homework") == "150.0 50.0, 250.0 50.0, 350.0 50.0"
}

test "after Try again, the trails show the chart as it starts" {
  tab = open_tab("/")
  reverse_arrows(tab, [1, 2, 2])
  wait(1s)
  tab.click("Try again")
  wait(1s)
  expect trail(tab, "vacuum") is not none and trail(tab, "sock") is none
  expect tab.is_visible("Pick an arrow to turn it around.")
}

test "a preview lasts while the button is down, though the focus leaves another arrow" {
  tab = open_tab("/")
  reverse_arrows(tab, [1])
  tab.hover("Reverse: Vacuum eats Sock")
  tab.pointer_down()
  expect trail(tab, "sock") is not none and trail(tab, "vacuum") is none
}

test "tabbing to an arrow previews it, even after a click, until the focus moves on" {
  tab = open_tab("/")
  reverse_arrows(tab, [1])
  tab.hover(css("h1"))
  tab.press("tab")
  expect trail(tab, "sock") is not none and trail(tab, "vacuum") is none
  tab.press("tab")
  expect trail(tab, "vacuum") is not none and trail(tab, "sock") is none
}

test "the roster says what everything is doing" {
  tab = open_tab("/")
  reverse_arrows(tab, [1])
  expect tab.texts(css(".roster li")) == [
    "Homework is 2 steps from the dog",
    "Dog has nothing to chase",
    "Vacuum is 2 steps from the sock",
    "Sock has nothing to chase",
  ]

  reverse_arrows(tab, [1, 2])
  expect tab.texts(css(".roster li")) == [
    "Homework is inside the dog",
    "Dog has nothing to chase",
    "Vacuum is inside the sock",
    "Sock has nothing to chase",
  ]
}

test "an arrowhead sits on the edge that the next step crosses" {
  tab = open_tab("/")
  expect tab.attribute(css(".first-step[data-thing=dog]"), "transform")
    == "translate(357.0 100.0) rotate(90)"
  expect tab.attribute(css(".first-step[data-thing=vacuum]"), "transform")
    == "translate(100.0 243.0) rotate(0)"
}

test "a thing that's cut off from its meal says so, and has no trail" {
  tab = open_tab("/")
  choose_level(tab, "Who left the bath on?")
  expect tab.texts(css(".roster li")).has("Vacuum can't reach a meal")
  expect trail(tab, "vacuum") is none
}

test "a thing that's two stomachs deep is drawn on its carrier's tile" {
  tab = open_tab("/")
  (title, numbers, tile) =
    each(("Moving target", [1, 1, 1, 3, 1][..], "d2"), ("Doggy bag", [1, 1, 3][..], "c2"))
  choose_level(tab, title)
  reverse_arrows(tab, numbers)
  expect tab.texts(css(".roster li"))[2..]
    == ["Vacuum is inside the dog", "Sock is inside the vacuum"]
  expect ["dog", "vacuum", "sock"].map(thing => drawn_on(tab, thing)) == [tile, tile, tile]
}

type Gesture = point_at(Int) | point_away | click(Int) | press(Literal) | win | come_back

const gestures: List<Gesture> = [
  :point_at(1), :point_at(2), :point_away, :click(1), :click(2), :press("tab"), :press("shift+tab"),
  :press("1"), :press("z"), :press("h"), :win, :come_back,
]

fn perform(tab: BrowserTab, gesture: Gesture) {
  match gesture {
    :point_at(number) => tab.hover(css(".arrow[data-number='{number}']"))
    :point_away => tab.hover(css("h1"))
    :click(number) => reverse_arrows(tab, [number])
    :press(key) => tab.press(key)
    :win => {
      tab.press("r")
      reverse_arrows(tab, [1, 2, 2])
    }
    // A window that comes to the front tells its focused element so again.
    :come_back => if tab.count(css(".arrow:focus")) == 1 {
      tab.fire_event(css(".arrow:focus"), "focus")
    }
  }

  wait(2s)
  if tab.is_visible("Handed in!") {
    tab.click("Try again")
    wait(1s)
  }
}

test "unless an arrow is lit up, the page shows what is, and not what might be" {
  set_time_limit(180s)
  var rng = random.new(each(0..3))
  tab = open_tab("/")
  tab.set_frame_rate(4)
  for _ in 0..30 {
    perform(tab, gestures[rng.below(gestures.size)])
    if tab.count(css(".arrow:hover, .arrow:focus-visible")) > 0 { continue }
    caption = tab.texts(css(".chalkboard p")).join("")
    expect not caption.contains(" will ") and not caption.contains("on this move")
    for line in tab.texts(css(".roster li")) {
      (name, activity) = line.cut(' ')
      expect (trail(tab, name.lower_ascii()) is not none) == (activity else "").contains(" from ")
    }
  }
}
