// A killed browser can undo a minute of saves, so each is copied to an area that outlasts that. The
// save itself can't move there, since earlier versions of the page share its key.
import json { Json }
import ../rules/progress { Progress }
import ../rules/save_format

pub const spare_key = "spare"

pub data Spare is Json { text: Text = "", saved_at_ms: Int = 0 }

pub const no_spare = Spare {}

var opened_at = Clock.now()

pub fn copy_of(progress: Progress) -> Spare {
  Spare { text: save_format.write(progress), saved_at_ms: Clock.now().ms() }
}

pub fn is_up_to_date(progress: Progress) -> Bool {
  stored = json.try_decode<Spare>(Storage.get(:unsent, spare_key) else "") else no_spare
  save_format.read(stored.text) == some(progress)
}

// After a kill, the spare comes back a moment after the page opens. Another tab's save changes it
// too, but that one was made while this page was open, so for that this is none.
pub fn saved_before_kill(found: Spare) -> Progress? {
  if @opened_at.ms() <= found.saved_at_ms <= Clock.now().ms() { return none }
  save_format.read(found.text)
}
