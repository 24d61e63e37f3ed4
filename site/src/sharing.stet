// The buttons that keep a puzzle and copy its link. They're disabled while there's no level.
import browser
import icons { Icon }
import widgets/toasts

import ./game
import ./layout { NewTitle }
import ./levels { Level }
import ./links { shared_for, write_code }
import ./shelf

action copy_link(level: Level) {
  skip if running

  shared = shared_for(level) else return
  link = "{window.origin}/#{write_code(shared)}"
  if await Clipboard.write(link) {
    toasts.show("The link is copied.", kind: :success)
  } else {
    toasts.show("This browser wouldn't copy it. The link is {link}", kind: :error, duration: 0s)
  }
}

pub view CopyLink(level: Level?) {
  <button disabled={level is none} on.click={if level is some(chosen) { copy_link(chosen) }}>
    <Icon name={icons.link}/>"Copy link"
  </button>
}

pub view Keep(level: Level?) {
  fn keep() {
    chosen = level else return
    :homemade(solved) = chosen.origin else return
    if NewTitle.of(chosen.title) is some(title) { return shelf.keep(title, solved, game.best_win) }

    // Only a puzzle from an older link or card can be in play without a name.
    advice = "To keep this puzzle, copy it in the maker and name it."
    toasts.show("A title can't be only white space. {advice}", kind: :error, duration: 15s)
  }

  <button disabled={level is none} on.click={keep()}><Icon name={icons.bookmark}/>"Keep"</button>
}
