// The maker's buttons and fields, apart from its house and its arrows.
import icons { Icon }

import ./draft
import ./game
import ./homes { Home }
import ./scenery { Scenery, view_box }
import ./screens
import ./titles { title_refusal }

pub view MakerTools() {
  <div class="tools">
    <button disabled={not draft.can_undo} on.click={draft.undo_step()}>
      <Icon name={icons.undo_2}/>"Undo"
    </button>
    <button
      class="icon"
      aria-label="Redo"
      data-tip="Redo"
      disabled={not draft.can_redo}
      on.click={draft.redo_step()}
    >
      <Icon name={icons.redo_2}/>
    </button>
    <button
      data-tip="Replace the draft with the start of “{game.level.title}”"
      on.click={draft.copy_puzzle_in_play()}
    >
      "Copy puzzle in play"
    </button>
    <button
      class="icon end"
      aria-label="Back to the game"
      data-tip="Back to the game"
      on.click={screens.back_to_game()}
    >
      <Icon name={icons.x}/>
    </button>
  </div>
}

pub view TitleField() {
  live refusal = title_refusal(draft.title_field)

  <label class="title">
    <span>"Title"</span>
    <input
      autocomplete="off"
      aria-label="Title"
      aria-describedby="title-refusal"
      value={draft.title_field}
      on.input={draft.type_title(value)}
      on.blur={draft.finish_title()}
    />
    <small id="title-refusal" class="refusal" role="status">{@refusal else ""}</small>
  </label>
}

pub view HomePicker() {
  <div class="homes" role="group" aria-label="House">
    for home in Home.all {
      <button
        class="plain"
        aria-pressed={home == draft.puzzle.layout.home}
        on.click={draft.make(:choose_home(home))}
      >
        <svg viewBox={view_box(home.house())} aria-hidden="true">
          <Scenery house={home.house()}/>
        </svg>
        {home.title}
      </button>
    }
  </div>
}
