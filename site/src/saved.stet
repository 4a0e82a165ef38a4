// The player's progress, which the browser keeps.
import json { Json }
import notices
import storage
import widgets/toasts
import ./rules/desk { Draft }
import ./rules/merging { Backlog }
import ./rules/postmark { Postmark }
import ./rules/progress { Progress }
import ./rules/rounds { Round }
import ./rules/salvage
import ./rules/save_format

const storage_key = "progress"
const spare_key = "spare"
const unsaved_warning = "Your changes couldn't be saved on this device."

// The slot refuses text that has any damage. It keeps the value that it had, if any, and copies
// that text to "progress.unread" before it next saves.
live slot = storage.slot(
  storage_key,
  Progress(),
  from_text: save_format.read,
  to_text: save_format.write,
  on.outside_change: collect_again(),
)

// A killed browser can undo a minute of the slot's saves, so each is copied to an area that
// outlasts that. The slot can't move there, since earlier versions of the page share its key.
data Spare is Json { text: Text = "", saved_at_ms: Int = 0 }

live spare = storage.slot(spare_key, Spare {}, area: :unsent, on.outside_change: recover())
var opened_at = Clock.now()

// The round that was open when the browser was killed, once that's known.
pub var recovered_round: Round? = none

live has_failed = @slot.has_failed or @spare.has_failed
live watcher = storage.watch(storage_key, on.outside_change: look_again())
var damaged_text = stored_damage()
var earned_here: List<Postmark> = []
var backlog = Backlog {}

// An open tab keeps what it has when the site's data is cleared.
var last_known = Progress()

live salvaged =
  @damaged_text.map(text => merging.after_damage(@slot.value, salvage.read_pieces(text)))

pub live progress = @slot.found else @salvaged else @last_known
pub live postmarks = @progress.postmarks()

task remember {
  restart on @progress

  @last_known = @progress
}

task warn_on_opening {
  if @damaged_text is not none { warn() }
}

pub fn keep_draft(round: Round, draft: Draft) {
  mend()
  if draft != @progress.draft(round) { @backlog.drafts[round] = draft }
  @slot.change(it => it.keep_draft(round, draft))
  finish_saving()
}

pub fn collect(earned: Postmark) {
  was_dismissed = @has_failed and not notices.all.any(shown => shown.text == unsaved_warning)
  if not @earned_here.has(earned) { @earned_here.push(earned) }
  keep_postmark(earned)
  if was_dismissed and @has_failed { warn_again() }
}

fn keep_postmark(postmark: Postmark) {
  mend()
  @slot.change(it => it.collect(postmark))
  finish_saving()
}

fn is_cleared() -> Bool { Storage.get(:local, storage_key) is none }

fn stored_damage() -> Text? {
  text = try Storage.get(:local, storage_key)
  if save_format.read(text) is none { text } else { none }
}

// It waits until it's dismissed, so that warnings never pile up.
action warn() {
  skip if running

  message = "Some of your saved progress couldn't be read."
  _ = await toasts.show_with_button(message, "OK", kind: :warning, duration: 0s)
}

// The slot's own notice stays dismissed for as long as its saves go on failing.
action warn_again() {
  skip if running

  _ = await toasts.show_with_button(unsaved_warning, "OK", kind: :error, duration: 0s)
}

fn look_for_damage() {
  found = stored_damage()
  if found is not none and found != @damaged_text { warn() }
  @damaged_text = found
}

fn look_again() {
  look_for_damage()
  if is_cleared() { @backlog.was_cleared = true }
}

// Saves what can be read of damaged text, or puts back what was cleared. After a failed save,
// `finish_saving` does that.
fn mend() {
  look_for_damage()
  if @slot.has_failed { return }
  if @salvaged is some(salvaged) { @slot.set(salvaged) }
  if is_cleared() { @slot.set(@progress) }
}

// The browser has no lock on its storage, so another tab can save over a postmark that it hadn't
// heard of yet.
fn collect_again() {
  for earned in copy @earned_here { keep_postmark(earned) }
}

fn finish_saving() {
  if @slot.has_failed { catch_up() }
  if @slot.has_failed { return }
  @backlog = Backlog {}
  keep_spare()
  if not @spare.has_failed { warn_again.stop() }
}

// Once a save has failed, the slot won't save over another tab's, even when there's room again. So
// this adds what's unsaved here to what's stored, and saves that.
fn catch_up() {
  stored = match salvage.examine(Storage.get(:local, storage_key)) {
    :nothing => Progress()
    :whole(progress) => progress
    :damaged(pieces) => merging.after_damage(@slot.value, pieces)
    :another_version => return
  }

  @slot.set(merging.after_failed_save(stored, @progress, @backlog))
}

// A spare that's up to date keeps its time, so that each tab that opens after a kill recovers it.
fn keep_spare() {
  stored = json.try_decode<Spare>(Storage.get(:unsent, spare_key) else "") else Spare {}
  if @spare.has_failed or save_format.read(stored.text) != some(@progress) {
    @spare.set(Spare { text: save_format.write(@progress), saved_at_ms: Clock.now().ms() })
  }
}

// After a kill, the spare comes back a moment after the page opens. Another tab's save changes it
// too, but that one was made while this page was open.
fn recover() {
  found = @spare.found else return
  if @opened_at.ms() <= found.saved_at_ms <= Clock.now().ms() { return }
  last_saved = save_format.read(found.text) else return
  if last_saved == @progress { return }

  mend()
  for round in Round.all {
    if last_saved.postmark(round) is some(postmark) { @earned_here.push(postmark) }
    if last_saved.kept_draft(round) is some(draft) { @backlog.drafts[round] = draft }
  }

  // It's one save, since a tab that heard only part of it could save over the rest.
  @slot.change(it => it = merging.after_kill(it, last_saved))
  finish_saving()
  @recovered_round = last_saved.round
}
