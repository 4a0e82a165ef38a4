// A slot shows its own notice when a save fails. Once that's dismissed, it stays away for as long
// as the saves go on failing, so this puts up the same words in its place.
import notices
import widgets/toasts

const message = "Your changes couldn't be saved on this device."

pub fn is_slots_notice_up() -> Bool { notices.all.any(shown => shown.text == message) }

pub action show() {
  skip if running

  _ = await toasts.show_with_button(message, "OK", kind: :error, duration: 0s)
}

pub fn withdraw() { show.stop() }
