// Steps and questions that the page tests share.
import json
import test_tabs { BrowserTab, becomes_true, css, open_tab, wait }

import ./blueprint { name_of_tile }
import ./layout { Layout, Puzzle }
import ./links { write_code }
import ./things { Thing }
import ./titles { Title }

pub const said_kept = "It's kept under My puzzles."

// Opens a tab, and gives its link time to be checked. Every frame of an animation has to be run, so
// this tab only draws four a second, which makes a test much quicker.
pub fn open_quick_tab(address: Str, browser: Str = "tab") -> BrowserTab {
  tab = open_tab(address, browser: browser)
  tab.set_frame_rate(4)
  wait(1s)
  tab
}

// Clicks the arrows that have these numbers on the chalkboard, and lets each move play out.
pub fn reverse_arrows(tab: BrowserTab, numbers: [Int]) {
  for number in numbers {
    tab.click(css(".arrow[data-number='{number}']"))
    wait(1s)
  }
}

// Presses these arrows' keys, and doesn't wait for the moves to play out.
pub fn press_arrows(tab: BrowserTab, numbers: [Int]) {
  for number in numbers { tab.press("{number}") }
}

// Wins by these arrows, and leaves the teacher's verdict up.
pub fn hand_in(tab: BrowserTab, numbers: [Int]) {
  press_arrows(tab, numbers)
  wait(2s)
  expect tab.is_visible("Handed in!")
}

// Wins by these arrows, and closes the verdict.
pub fn win(tab: BrowserTab, numbers: [Int]) {
  hand_in(tab, numbers)
  tab.press("escape")
}

// The name of the tile that a thing is drawn on, such as "b2".
pub fn drawn_on(tab: BrowserTab, thing: Str) -> Text {
  transform = tab.attribute(css(".actor[data-thing={thing}]"), "transform") else panic("not drawn")
  numbers =
    transform.replace("(", " ").replace(")", " ").words().list().filter_map(word => word.to_float())
  (column, row) = (
    (numbers[0] / 100.0).floor().to_int_clamped(0, 9),
    (numbers[1] / 100.0).floor().to_int_clamped(0, 9),
  )
  "{"abcdefghij"[column..column + 1]}{row + 1}"
}

pub fn is_drawn_swallowed(tab: BrowserTab, thing: Str) -> Bool {
  tab.count(css(".actor[data-thing={thing}] .belly")) == 1
}

pub fn tally(tab: BrowserTab) -> Text { tab.texts(css(".tally strong")).join("") }

pub fn choose_level(tab: BrowserTab, title: Str) {
  tab.click("Levels")
  tab.click(css(".assignment strong", text: title))
}

pub fn heading(tab: BrowserTab) -> Text { tab.texts(css(".scene h2")).join("") }

// Plays to the end, and waits for the verdict.
pub fn follow_hints(tab: BrowserTab) {
  while tab.is_visible("Hint") {
    tab.click("Hint")
    expect becomes_true(10s, () => tab.count(css(".arrow.suggested")) == 1)
    tab.click(css(".arrow.suggested"))
  }

  wait(2s)
}

pub fn open_maker(tab: BrowserTab) {
  tab.click("Levels")
  tab.click("Make a puzzle")
}

// Picks the thing up from the tray, unless it's held already.
pub fn pick_up(tab: BrowserTab, thing: Str) {
  button = css(".tray [data-thing={thing}]")
  if tab.attribute(button, "aria-pressed") != "true" { tab.click(button) }
}

pub fn place(tab: BrowserTab, thing: Str, tile: Str) {
  pick_up(tab, thing)
  tab.click(css("[data-tile={tile}]"))
}

// Where everything is drawn, in pecking order, as in "homework b2, dog d1".
pub fn drawn_tiles(tab: BrowserTab) -> Text {
  drawn = Thing.all.filter(thing => tab.count(css(".actor[data-thing={thing.name}]")) == 1)
  drawn.map(thing => "{thing.name} {drawn_on(tab, thing.name)}").join(", ")
}

pub fn refusal(tab: BrowserTab) -> Text { tab.texts(css(".refusal")).join("") }

pub fn add_arrow(tab: BrowserTab, eater: Str, meal: Str) {
  tab.type("Eater", eater)
  tab.type("Meal", meal)
  tab.click("Add arrow")
}

pub fn listed_arrows(tab: BrowserTab) -> List<Text> { tab.texts(css(".arrows .words")) }

pub fn switch_of(number: Int) -> Text { "Already eaten, arrow {number}" }

// The numbers of the arrows whose switches are on.
pub fn switched_on(tab: BrowserTab) -> List<Int> {
  numbers = List.filled_by(listed_arrows(tab).size, index => index + 1)
  numbers.filter(number => tab.is_checked(switch_of(number)))
}

// Where the tray says that a thing is.
pub fn in_tray(tab: BrowserTab, thing: Str) -> Text {
  tab.texts(css(".tray [data-thing={thing}] small")).join("")
}

pub fn story(tab: BrowserTab) -> Text { tab.texts(css(".desk .story")).join("") }

// Makes the puzzle by the maker's own controls, starting from a copy of the first level.
pub fn make_puzzle(tab: BrowserTab, layout: Layout) {
  open_maker(tab)
  tab.click(layout.home.title)

  // A tile that's taken is refused, and the copy has things where `circle` and `full_house` want
  // others. So these three first go to tiles that are free in both of those puzzles.
  place(tab, "dog", "c3")
  place(tab, "vacuum", "e2")
  place(tab, "sock", "c1")
  for thing in layout.cast() {
    if layout.spot(thing) is :placed(tile) { place(tab, thing.name, name_of_tile(tile)) }
  }

  for arrow in layout.arrows[2..] { add_arrow(tab, arrow.eater.title, arrow.meal.title) }
}

// Opens the maker on this puzzle, as if it had been made earlier.
pub fn open_draft(tab: BrowserTab, title: Title, layout: Layout) {
  tab.store(:local, "draft", json.encode(Puzzle { title, layout }))
  if tab.count(css(".plan")) == 0 { open_maker(tab) }
}

pub fn finding(tab: BrowserTab) -> Text { tab.texts(css(".finding")).join("") }

pub fn run_check(tab: BrowserTab) -> Text {
  tab.click("Check")
  wait(1s)
  finding(tab)
}

// Leaves the maker open on this puzzle, ready to be played or kept.
pub fn check_draft(tab: BrowserTab, title: Title, layout: Layout) {
  open_draft(tab, title, layout)
  expect run_check(tab).starts_with("Par is")
}

// Those of the maker's Play, Keep and Copy link that can be pressed.
pub fn usable_buttons(tab: BrowserTab) -> List<Text> { tab.texts(css(".uses button:enabled")) }

// The address that Copy link gives, without the site's name.
pub fn copy_link(tab: BrowserTab) -> Text {
  tab.click("Copy link")
  (site, some(code)) = (tab.copied() else "").cut('#') else panic("no link was copied")
  expect site.starts_with("http") and site.ends_with("/")
  "/#{code}"
}

pub fn link_to(title: Title, layout: Layout) -> Text {
  "/#{write_code(:homemade(Puzzle { title, layout }))}"
}

pub fn chalked_arrows(tab: BrowserTab) -> List<Text> {
  List.filled_by(tab.count(css(".arrow")), index => {
    label = tab.attribute(css(".arrow[data-number='{index + 1}']"), "aria-label") else ""
    label.replace("Reverse: ", "")
  })
}

// All that a yes-or-no question says, or "" if none is being asked.
pub fn question(tab: BrowserTab) -> Text { tab.texts(css("dialog.confirm")).join("") }

pub fn replace_draft(tab: BrowserTab) {
  tab.click("Copy puzzle in play")
  tab.click("Replace")
}

// Each puzzle's title, grade and result, as the report card shows them.
pub fn my_puzzles(tab: BrowserTab) -> List<Text> {
  tab.click("Levels")
  lines = List.filled_by(tab.count(css(".kept")), at => {
    tab.texts(css(".kept:nth-child({at + 1}) :is(strong, small:last-of-type, .mark)")).join(" | ")
  })

  tab.click("Close")
  lines
}

pub fn delete_puzzle(tab: BrowserTab, title: Str) {
  tab.click("Levels")
  tab.click("Delete {title}")
  tab.click("Delete")
  tab.click("Close")
}
