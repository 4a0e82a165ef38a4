// The player's progress, which the browser keeps.
import json
import storage
import ./rules/desk { Attempt }
import ./rules/postmark { Postmark }
import ./rules/progress { Progress }
import ./rules/rounds { Round }

const storage_key = "progress"

live slot = storage.slot(storage_key, Progress(), on.outside_change: collect_again())
var earned_here: List<Postmark> = []
var unsaved_drafts = Map<Round, Attempt>()

pub live progress = @slot.value
pub live postmarks = Round.all.filter_map(round => @progress.postmark(round))

pub fn keep_draft(round: Round, attempt: Attempt) {
  if attempt != @progress.draft(round) { @unsaved_drafts[round] = attempt }
  @slot.change(it => it.keep_draft(round, attempt))
  finish_saving()
}

pub fn collect(earned: Postmark) {
  if not @earned_here.has(earned) { @earned_here.push(earned) }
  @slot.change(it => it.collect(earned))
  finish_saving()
}

// The browser has no lock on its storage, so another tab can save over a postmark that it hadn't
// heard of yet.
fn collect_again() {
  for earned in copy @earned_here { collect(earned) }
}

// Once a save has failed, the slot won't save over another tab's, even when there's room again. So
// this adds what's unsaved here to what's stored, and saves that.
fn finish_saving() {
  if @slot.has_failed and stored_progress() is some(stored) {
    var merged = stored
    for postmark in @postmarks { merged.collect(postmark) }
    for round, attempt in @unsaved_drafts { merged.keep_draft(round, attempt) }

    // The next visit opens at this tab's round.
    merged.keep_draft(@progress.round, merged.draft(@progress.round))
    @slot.set(merged)
  }

  if not @slot.has_failed { @unsaved_drafts.clear() }
}

// It's none unless all of it can be read, since another version of the page may have saved more.
fn stored_progress() -> Progress? {
  text = try Storage.get(:local, storage_key)
  stored = try json.try_decode<Progress>(text)
  if json.encode(stored) == text { stored } else { none }
}
