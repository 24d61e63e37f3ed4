// When the page warns that a save has failed. Stet's own notice only comes up when saving starts to
// fail, so every store turns that off, and is watched from here.
import widgets/toasts

import ./draft
import ./progress
import ./puzzle_files
import ./sound

type Store = results | puzzles | draft | sound

// The stores that the warning on the screen is about.
var failing = Set<Store>()

// Every store warns when it starts to fail. The first two also warn afresh for each change that
// fails after that.
pub view SaveWarning() {
  <Watch store={:results} has_failed={progress.has_failed} failures={progress.failures}/>
  <Watch store={:puzzles} has_failed={puzzle_files.has_failed} failures={puzzle_files.failures}/>
  <Watch store={:draft} has_failed={draft.has_failed}/>
  <Watch store={:sound} has_failed={sound.has_failed}/>
}

// A store's next save includes what it failed to save, so a success takes its warning back.
view Watch(store: Store, has_failed: Bool, failures: Int = 0) {
  task follow {
    restart on has_failed, failures

    if has_failed {
      @failing.add(store)
      show()
    } else {
      _ = @failing.swap_remove(store)
      if @failing.is_empty() { show.stop() }
    }
  }
}

// Only a toast with a button goes when its action is stopped, which is why these don't pile up.
action show() {
  restart if running

  text = "Your changes couldn't be saved on this device."
  _ = await toasts.show_with_button(text, "OK", kind: :error, duration: 0s)
  @failing.clear()
}
