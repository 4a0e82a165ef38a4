// A killed browser can undo a minute of saves, so each is copied to an area that outlasts that. The
// save itself can't move there, since earlier versions of the page share its key.
import json { Json }
import storage
import ../rules/progress { Progress }
import ../rules/save_format

const spare_key = "spare"

data Spare is Json { text: Text = "", saved_at_ms: Int = 0 }

// `on.come_back` gets what was last saved before the browser was killed.
pub helper spare_copy(on.come_back: Progress) {
  var opened_at = Clock.now()

  live slot = storage.slot(spare_key, Spare {}, area: :unsent, on.outside_change: hear_change())
  pub live has_failed = @slot.has_failed

  // A spare that's up to date keeps its time, so that each tab that opens after a kill recovers it.
  pub fn keep(progress: Progress) {
    stored = json.try_decode<Spare>(Storage.get(:unsent, spare_key) else "") else Spare {}
    if @has_failed or save_format.read(stored.text) != some(progress) {
      @slot.set(Spare { text: save_format.write(progress), saved_at_ms: Clock.now().ms() })
    }
  }

  // After a kill, the spare comes back a moment after the page opens. Another tab's save changes it
  // too, but that one was made while this page was open.
  fn hear_change() {
    found = @slot.found else return
    if @opened_at.ms() <= found.saved_at_ms <= Clock.now().ms() { return }
    if save_format.read(found.text) is some(last_saved) { on.come_back(last_saved) }
  }
}
