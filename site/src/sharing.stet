// The buttons that keep a puzzle and copy its link. They're disabled while there's no level.
import browser
import icons { Icon }
import widgets/toasts

import ./keeper
import ./level { Level }
import ./links { shared_for, write_code }

action copy_link(level: Level) {
  skip if running

  shared = shared_for(level) else return
  link = "{window.origin}/#{write_code(shared)}"
  if await Clipboard.write(link) {
    toasts.show("The link is copied.", kind: :success)
  } else {
    toasts.show("This browser wouldn't copy it. The link is {link}", kind: :error, duration: 0s)
  }
}

pub view CopyLink(level: Level?) {
  <button disabled={level is none} on.click={if level is some(chosen) { copy_link(chosen) }}>
    <Icon name={icons.link}/>"Copy link"
  </button>
}

pub view Keep(level: Level?) {
  <button disabled={level is none} on.click={if level is some(chosen) { keeper.keep(chosen) }}>
    <Icon name={icons.bookmark}/>"Keep"
  </button>
}
