// The buttons that keep a puzzle and copy its link. They're disabled while there's no level.
import browser
import icons { Icon }
import widgets/toasts

import ./game
import ./levels { Level }
import ./links { shared_for, write_code }
import ./shelf
import ./titles { new_title }

action copy_link(level: Level) {
  skip if running

  shared = shared_for(level) else return
  link = "{window.origin}/#{write_code(shared)}"
  if await Clipboard.write(link) {
    toasts.show("The link is copied.", kind: :success)
  } else {
    toasts.show("This browser wouldn't copy it. The link is {link}", kind: :error, duration: 0s)
  }
}

pub view CopyLink(level: Level?) {
  <button disabled={level is none} on.click={if level is some(chosen) { copy_link(chosen) }}>
    <Icon name={icons.link}/>"Copy link"
  </button>
}

pub view Keep(level: Level?) {
  fn keep() {
    chosen = level else return
    :homemade(solved) = chosen.origin else return
    title = new_title(chosen.title) catch fault {
      // Only a puzzle from an older link or card can be in play without a name.
      advice = "To keep this puzzle, copy it in the maker and name it."
      return toasts.show("{fault.reason} {advice}", kind: :error, duration: 15s)
    }

    shelf.keep(title, solved, game.best_win)
  }

  <button disabled={level is none} on.click={keep()}><Icon name={icons.bookmark}/>"Keep"</button>
}
