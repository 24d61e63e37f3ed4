// The count of reversals, and the buttons that take them back.
import icons { Icon }

import ./game
import ./hints
import ./screens
import ./sharing { CopyLink, Keep }

pub view Controls(on.next) {
  <div class="controls">
    <p class="tally" class.over={game.current.reversals > game.level.par}>
      <strong>{game.current.reversals.with_noun("reversal", "reversals")}</strong>
      <small>"Par is {game.level.par}"</small>
    </p>
    <button disabled={not game.can_undo} on.click={game.undo_step()}>
      <Icon name={icons.undo_2}/>"Undo"
    </button>
    <button
      class="icon"
      aria-label="Redo"
      data-tip="Redo"
      disabled={not game.can_redo}
      on.click={game.redo_step()}
    >
      <Icon name={icons.redo_2}/>
    </button>
    <button
      class="icon"
      aria-label="Start over"
      data-tip="Start over"
      disabled={game.current.reversals == 0}
      on.click={game.start_over()}
    >
      <Icon name={icons.rotate_ccw}/>
    </button>
    if game.is_won {
      <button class="primary" on.click={on.next()}>"Go on"</button>
    } else {
      <button on.click={hints.ask()}><Icon name={icons.lightbulb}/>"Hint"</button>
    }
  </div>
}

// What can be done with the puzzle in play, if it isn't one of the term's.
pub view Extras() {
  if game.level.origin is :term { return }
  <div class="controls extras">
    if game.level.origin is :homemade(_) {
      <button on.click={screens.open_maker()}>
        <Icon name={icons.pencil}/>"Back to the maker"
      </button>
      <Keep level={game.level}/>
    }
    <CopyLink level={game.level}/>
  </div>
}
