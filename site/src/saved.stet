// The player's progress, which the browser keeps.
import storage
import ./rules/desk { Attempt }
import ./rules/postmark { Postmark }
import ./rules/progress { Progress }
import ./rules/rounds { Round }

live slot = storage.slot("progress", Progress())

pub live progress = @slot.value
pub live postmarks = Round.all.filter_map(round => @progress.postmark(round))

pub fn keep_draft(round: Round, attempt: Attempt) {
  @slot.change(it => it.keep_draft(round, attempt))
}

pub fn collect(earned: Postmark) { @slot.change(it => it.collect(earned)) }
