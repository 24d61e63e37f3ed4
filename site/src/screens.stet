// What the page is showing, and the ways from one puzzle or screen to another.
import ./draft
import ./game
import ./levels { Level }
import ./quiz { pop_quiz }

pub type Screen = game | maker

pub var showing = Screen.game

pub fn play(level: Level) {
  game.open_level(level)
  @showing = :game
}

pub fn take_quiz() { play(pop_quiz(1 + Random.below(99_999))) }

pub fn open_maker() {
  draft.open()
  @showing = :maker
}

pub fn back_to_game() { @showing = :game }
