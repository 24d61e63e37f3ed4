import random
import test_tabs { css, open_tab }

import ./examples { usual_excuse }
import ./helpers {
  add_arrow, drawn_on, finding, my_puzzles, open_draft, open_maker, open_quick_tab, place, question,
  refusal, replace_draft, run_check, usable_buttons,
}

with test_tabs

const long_title = "The dog and the vacuum go for a very long walk"
const wrong_length = "A title has 1 to 40 characters."
const only_spaces = "A title can't be only white space."

test "a title is saved as it's typed, and a run of typing is one step" {
  tab = open_tab("/")
  open_maker(tab)
  place(tab, "dog", "e2")
  tab.type("Title", "x")
  for key in ["y", "z", "space", "1"] { tab.press(key) }
  tab.click("Undo")
  expect tab.value("Title") == "The usual excuse" and drawn_on(tab, "dog") == "e2"
  tab.click("Redo")
  expect tab.value("Title") == "xyz 1"
  tab.type("Title", " two  spaces ")
  tab.reload()
  open_maker(tab)
  expect tab.value("Title") == " two  spaces "
}

test "a title that's empty or too long is refused, and changes nothing" {
  tab = open_tab("/")
  open_maker(tab)
  bad = each("", "a".repeat(41))
  tab.type("Title", "T")
  tab.type("Title", bad)
  expect refusal(tab) == "A title has 1 to 40 characters." and tab.value("Title") == bad
  tab.press("tab")
  expect tab.value("Title") == bad
  tab.click("Undo")
  expect tab.value("Title") == "The usual excuse" and tab.is_disabled("Undo")
  tab.type("Title", "é".repeat(40))
  tab.press("tab")
  expect refusal(tab) == "" and tab.value("Title") == "é".repeat(40)
}

test "a refused title stays to be mended, and nothing can be kept meanwhile" {
  set_time_limit(180s)
  tab = open_quick_tab("/")
  open_maker(tab)
  expect run_check(tab) == "Par is 3."
  tab.type("Title", long_title)
  expect finding(tab) == "Par is 3."
  place(tab, "homework", "b3")
  expect run_check(tab) == "Par is 4."
  expect tab.value("Title") == long_title and refusal(tab) == wrong_length
  expect usable_buttons(tab).is_empty()

  mended = "The dog and the vacuum go for a walk"
  tab.type("Title", mended)
  expect usable_buttons(tab) == ["Play", "Keep", "Copy link"]
  tab.click("Keep")
  expect my_puzzles(tab) == ["{mended} | Par 4"]
  tab.type("Title", "   ")
  expect refusal(tab) == only_spaces and usable_buttons(tab).is_empty()
  tab.click("Undo")
  expect tab.value("Title") == mended and drawn_on(tab, "homework") == "b3"
  expect refusal(tab) == "" and finding(tab) == "Par is 4."
}

test "a refused title outlasts Redo and another tab's edit, unless Redo brings a title" {
  set_time_limit(120s)
  tab = open_quick_tab("/")
  open_maker(tab)
  place(tab, "dog", "e2")
  tab.type("Title", "Mine")
  for _ in 0..2 { tab.click("Undo") }
  tab.type("Title", long_title)
  tab.click("Redo")
  expect tab.value("Title") == long_title and drawn_on(tab, "dog") == "e2"
  tab.click("Redo")
  expect tab.value("Title") == "Mine"

  tab.type("Title", long_title)
  place(tab, "dog", "e3")
  open_draft(tab, "Theirs", usual_excuse())
  expect tab.value("Title") == long_title
  tab.click("Undo")
  expect tab.value("Title") == "Theirs" and drawn_on(tab, "dog") == "d1" and tab.is_disabled("Undo")
}

test "a refused title and a refused edit each show their own reason" {
  set_time_limit(120s)
  tab = open_quick_tab("/")
  open_maker(tab)
  tab.type("Title", "")
  place(tab, "sock", "a1")
  expect tab.texts(css(".refusal")) == ["Nothing can start on the furniture.", wrong_length]
  add_arrow(tab, "Dog", "Dog")
  expect tab.texts(css(".refusal")) == [wrong_length, "Nothing can eat itself."]
  tab.click("Copy puzzle in play")
  expect question(tab) == "" and tab.value("Title") == ""
  tab.click("Undo")
  expect tab.value("Title") == "The usual excuse"
  expect tab.is_disabled("Undo") and tab.is_disabled("Redo")
}

type Step = type(Text) | move_homework | check | undo | copy_level | leave | reload

data Version { title: Text = "The usual excuse", refused: Text? = none, homework: Text = "b2" }

// A plain model of the maker: all that it has shown and Undo can go back to, the latest last.
type Versions { all: List<Version> = [Version {}] }

fn Versions.now(self) -> Version { @all[@all.size - 1] }

fn Versions.add(edit self, version: Version) {
  if version != @now() { @all.push(version) }
}

// As if the refused text had never been typed.
fn Versions.drop_refused(edit self) {
  for version in replace(edit @all, [@all[0]]) { @add(Version { ..version, refused: none }) }
}

fn Versions.take_step(edit self, step: Step) {
  if step is :type(_) | :copy_level | :leave | :reload { @drop_refused() }
  now = @now()
  match step {
    :type(text) if bad_titles.has(text) => @add(Version { ..now, refused: text })
    :type(title) => @add(Version { ..now, title })
    :move_homework =>
      @add(Version { ..now, homework: if now.homework == "b2" { "b3" } else { "b2" } })
    :undo => _ = @all.pop()
    :copy_level => @add(Version {})
    :reload => @all = [now]
    :check | :leave => {}
  }
}

const bad_titles: List<Text> = ["", " \u{a0}\u{3000}", "a".repeat(41)]

fn random_steps(seed: Int) -> List<Step> {
  var rng = random.new(seed)
  others: List<Step> = [
    :type(" A "), :type("B"), :move_homework, :move_homework, :move_homework, :check, :undo, :undo,
    :undo, :copy_level, :leave, :reload,
  ]
  choices = others + bad_titles.map(text => Step.type(text))
  List.filled_by(25, _ => choices[rng.below(choices.size)])
}

test "the title field agrees with a plain list of what the maker has shown" {
  set_time_limit(240s)
  steps: List<Step> = each(
    [:type("B"), :move_homework, :type(""), :move_homework, :check, :undo, :undo, :undo, :undo],
    random_steps(1),
    random_steps(2),
    random_steps(3),
  )
  tab = open_quick_tab("/")
  open_maker(tab)
  var model = Versions {}
  for step in steps {
    if step == :undo and model.all.size == 1 { continue }
    if step == :copy_level and Version { ..model.now(), refused: none } == Version {} { continue }
    model.take_step(step)
    now = model.now()
    match step {
      :type(text) => tab.type("Title", text)
      :move_homework => place(tab, "homework", now.homework)
      :check => expect run_check(tab).starts_with("Par is")
      :undo => tab.click("Undo")
      :copy_level => replace_draft(tab)
      :leave => tab.click("Back to the game")
      :reload => tab.reload()
    }

    if step is :leave | :reload { open_maker(tab) }
    tab.click(css(".scene h2"))
    expect tab.value("Title") == (now.refused else now.title)
    expect (refusal(tab) == "") == (now.refused is none)
    expect drawn_on(tab, "homework") == now.homework
    expect tab.is_disabled("Undo") == (model.all.size == 1)
    can_be_used = now.refused is none and finding(tab).starts_with("Par is")
    expect usable_buttons(tab).size == if can_be_used { 3 } else { 0 }
  }
}

test "clicking about at random never breaks the maker" {
  set_time_limit(180s)
  tab = open_tab("/")
  open_maker(tab)
  tab.run_random_steps(80)
}
