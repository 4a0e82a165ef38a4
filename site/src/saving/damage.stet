// Notices saved text that can't be read whole, and warns of it.
import widgets/toasts
import ../rules/save_format { storage_key }

// The damaged text that was in storage at the latest check, if any.
pub var found_text = find_damage()

task warn_on_opening {
  if @found_text is not none { warn() }
}

pub fn check() {
  found = find_damage()
  if found is not none and found != @found_text { warn() }
  @found_text = found
}

fn find_damage() -> Text? {
  stored = try Storage.get(:local, storage_key)
  if save_format.read(stored) is none { stored } else { none }
}

// It waits until it's dismissed, so that warnings never pile up.
action warn() {
  skip if running

  message = "Some of your saved progress couldn't be read."
  _ = await toasts.show_with_button(message, "OK", kind: :warning, duration: 0s)
}
