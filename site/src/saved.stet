// The player's progress, which the browser keeps.
import storage
import ./rules/desk { Attempt }
import ./rules/postmark { Postmark }
import ./rules/progress { Progress }
import ./rules/rounds { Round }

live slot = storage.slot("progress", Progress(), on.outside_change: collect_again())
var earned_here: List<Postmark> = []

pub live progress = @slot.value
pub live postmarks = Round.all.filter_map(round => @progress.postmark(round))

pub fn keep_draft(round: Round, attempt: Attempt) {
  @slot.change(it => it.keep_draft(round, attempt))
}

pub fn collect(earned: Postmark) {
  if not @earned_here.has(earned) { @earned_here.push(earned) }
  @slot.change(it => it.collect(earned))
}

// The browser has no lock on its storage, so another tab can save over a postmark that it hadn't
// heard of yet.
fn collect_again() {
  for earned in copy @earned_here { collect(earned) }
}
