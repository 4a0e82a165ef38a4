// Notices saved text that can't be read whole, and warns of it.
import storage
import widgets/toasts
import ../rules/save_format

pub helper damage_watch(key: Str) {
  // The damaged text that was in storage at the latest check, if any.
  pub var text = find_damage(key)

  live other_tabs = storage.watch(key, on.outside_change: check())

  task warn_on_opening {
    if @text is not none { warn() }
  }

  pub fn check() {
    found = find_damage(key)
    if found is not none and found != @text { warn() }
    @text = found
  }

  // It waits until it's dismissed, so that warnings never pile up.
  action warn() {
    skip if running

    message = "Some of your saved progress couldn't be read."
    _ = await toasts.show_with_button(message, "OK", kind: :warning, duration: 0s)
  }
}

fn find_damage(key: Str) -> Text? {
  text = try Storage.get(:local, key)
  if save_format.read(text) is none { text } else { none }
}
