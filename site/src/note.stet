// The note to the teacher, on a page torn from a notebook.
import ./excuse { account_of, ending, greeting }
import ./game

live story = account_of(game.current.events)

pub live note_text = if game.is_won {
  "{@story} {ending(game.current.events, game.current.position.places)}"
} else {
  @story
}

pub view Note() {
  <section class="note" aria-label="Your excuse">
    <div class="scroller">
      <div class="lines">
        <p>{greeting}</p>
        <p class="story">{@note_text}</p>
      </div>
    </div>
  </section>
}
