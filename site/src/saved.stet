// The player's progress, which the browser keeps.
import json
import storage
import widgets/toasts
import ./rules/desk { Draft }
import ./rules/postmark { Postmark }
import ./rules/progress { Progress }
import ./rules/rounds { Round }
import ./rules/salvage

const storage_key = "progress"

// The slot refuses text that has any damage. It keeps the value that it had, if any, and copies
// that text to "progress.unread" before it next saves.
live slot = storage.slot(
  storage_key,
  Progress(),
  from_text: salvage.read_whole,
  to_text: salvage.write,
  on.outside_change: collect_again(),
)

live watcher = storage.watch(storage_key, on.outside_change: look_for_damage())
var damaged_text = stored_damage()
var earned_here: List<Postmark> = []
var unsaved_drafts = Map<Round, Draft>()

live salvaged = @damaged_text.map(text => salvage.read_pieces(text, known: @slot.value))

pub live progress = @slot.found else @salvaged else Progress()
pub live postmarks = Round.all.filter_map(round => @progress.postmark(round))

task warn_on_opening {
  if @damaged_text is not none { warn() }
}

pub fn keep_draft(round: Round, draft: Draft) {
  mend()
  if draft != @progress.draft(round) { @unsaved_drafts[round] = draft }
  @slot.change(it => it.keep_draft(round, draft))
  finish_saving()
}

pub fn collect(earned: Postmark) {
  mend()
  if not @earned_here.has(earned) { @earned_here.push(earned) }
  @slot.change(it => it.collect(earned))
  finish_saving()
}

fn stored_damage() -> Text? {
  text = try Storage.get(:local, storage_key)
  if salvage.read_whole(text) is none { text } else { none }
}

// It waits until it's dismissed, so that warnings never pile up.
action warn() {
  skip if running

  message = "Some of your saved progress couldn't be read."
  _ = await toasts.show_with_button(message, "OK", kind: :warning, duration: 0s)
}

fn look_for_damage() {
  found = stored_damage()
  if found is not none and found != @damaged_text { warn() }
  @damaged_text = found
}

// Saves what can be read of damaged text. After a failed save, `finish_saving` does that.
fn mend() {
  look_for_damage()
  if not @slot.has_failed and @salvaged is some(salvaged) { @slot.set(salvaged) }
}

// The browser has no lock on its storage, so another tab can save over a postmark that it hadn't
// heard of yet.
fn collect_again() {
  for earned in copy @earned_here { collect(earned) }
}

// Once a save has failed, the slot won't save over another tab's, even when there's room again. So
// this adds what's unsaved here to what's stored, and saves that.
fn finish_saving() {
  if @slot.has_failed and stored_progress() is some(stored) {
    var merged = stored
    for postmark in @postmarks { merged.collect(postmark) }
    for round, draft in @unsaved_drafts { merged.keep_draft(round, draft) }

    // The next visit opens at this tab's round.
    merged.keep_draft(@progress.round, merged.draft(@progress.round))
    @slot.set(merged)
  }

  if not @slot.has_failed { @unsaved_drafts.clear() }
}

// It's none if it looks like another version's, with more fields than this one or nothing to keep.
fn stored_progress() -> Progress? {
  if @damaged_text is some(damaged) {
    return if salvage.read_pieces(damaged) == Progress() { none } else { @salvaged }
  }

  text = try Storage.get(:local, storage_key)
  stored = try json.try_decode<Progress>(text)
  if salvage.write(stored) == text { stored } else { none }
}
