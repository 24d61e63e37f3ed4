// The teacher's verdict on homework that has been handed in.
import icons { Icon }
import widgets/dialog
import widgets/toasts

import ./controls { Extras }
import ./excuse { greeting }
import ./game
import ./grades { grade_for }
import ./note { Note }

action copy_excuse() {
  skip if running

  if await Clipboard.write("{greeting}\n\n{note.note_text}") {
    toasts.show("Your excuse is copied.", kind: :success)
  } else {
    toasts.show("This browser wouldn't copy it.", kind: :error)
  }
}

pub view Verdict(on.next) {
  live reversals = game.current.reversals
  live grade = grade_for(@reversals, game.level.par)

  <dialog.Dialog class="verdict" aria-label="Handed in" on.close={game.dismiss_verdict()}>
    <div class="marking">
      <hgroup>
        <h2>"Handed in!"</h2>
        <p class="score">
          "{@reversals.with_noun("reversal", "reversals")}, and par is {game.level.par}."
        </p>
        <p class="remark">{@grade.remark}</p>
      </hgroup>
      <p class="grade">{@grade.mark}</p>
    </div>
    <Note/>
    <Extras/>
    <footer>
      <button class="ghost" on.click={copy_excuse()}>
        <Icon name={icons.clipboard}/>"Copy excuse"
      </button>
      <button on.click={game.start_over()}>"Try again"</button>
      <button class="primary" autofocus on.click={on.next()}>
        "Next"<Icon name={icons.arrow_right}/>
      </button>
    </footer>
  </dialog.Dialog>
}
