// The warning that a save has failed. Stet's own only comes up when saving starts to fail, so every
// store turns that off and reports here.
import widgets/toasts

pub type Store = results | puzzles | draft | sound

// The stores that the warning on the screen is about.
var failing = Set<Store>()

// A failure warns afresh. A store's next save includes what it failed to save, so a success takes
// its warning back.
pub fn report(store: Store, has_failed: Bool) {
  if has_failed {
    @failing.add(store)
    show()
  } else {
    _ = @failing.swap_remove(store)
    if @failing.is_empty() { show.stop() }
  }
}

// Only a toast with a button goes when its action is stopped, which is why these don't pile up.
action show() {
  restart if running

  text = "Your changes couldn't be saved on this device."
  _ = await toasts.show_with_button(text, "OK", kind: :error, duration: 0s)
  @failing.clear()
}

// Reports whenever a store starts or stops failing.
pub helper watch(store: Store, has_failed: Bool) {
  task follow {
    restart on has_failed

    report(store, has_failed)
  }
}
