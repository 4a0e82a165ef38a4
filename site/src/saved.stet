// The player's progress, which the browser keeps. Every save starts here. The files in saving/ look
// after damage, the spare and the warning of a failed save, and rules/merging.stet says which plan
// wins.
import storage
import ./rules/desk { Draft }
import ./rules/merging { Backlog }
import ./rules/postmark { Postmark }
import ./rules/progress { Progress }
import ./rules/rounds { Round }
import ./rules/salvage
import ./rules/save_format { storage_key }
import ./saving/damage
import ./saving/spare { no_spare, spare_key }
import ./saving/unsaved_warning

// The slot refuses text that has any damage. It keeps the value that it had, if any, and copies
// that text to "progress.unread" before it next saves.
live slot = storage.slot(
  storage_key,
  Progress(),
  from_text: save_format.read,
  to_text: save_format.write,
  on.outside_change: put_back_postmarks(),
)

live spare_slot = storage.slot(spare_key, no_spare, area: :unsent, on.outside_change: recover())

// The slot doesn't report damage, or anything at all while its saves are failing.
live watcher = storage.watch(storage_key, on.outside_change: inspect_storage())

var backlog = Backlog {}

// The postmarks that this tab puts back if they're saved over: those that it earned, and those that
// it recovered after a kill.
var guarded: List<Postmark> = []

// An open tab keeps what it has when the site's data is cleared.
var last_known = Progress()

// The round that was open when the browser was killed, once that's known.
pub var recovered_round: Round? = none

live has_failed = @slot.has_failed or @spare_slot.has_failed

live salvaged =
  damage.found_text.map(text => merging.after_damage(@slot.value, salvage.read_pieces(text)))

pub live progress = @slot.found else @salvaged else @last_known
pub live postmarks = @progress.postmarks()

task remember {
  restart on @progress

  @last_known = @progress
}

pub fn keep_draft(round: Round, draft: Draft) {
  begin_save()
  if draft != @progress.draft(round) { @backlog.drafts[round] = draft }
  @slot.change(it => it.keep_draft(round, draft))
  finish_save()
}

pub fn collect(earned: Postmark) {
  was_dismissed = @has_failed and not unsaved_warning.is_slots_notice_up()
  guard(earned)
  keep_postmark(earned)
  if was_dismissed and @has_failed { unsaved_warning.show() }
}

fn keep_postmark(postmark: Postmark) {
  begin_save()
  @slot.change(it => it.collect(postmark))
  finish_save()
}

fn recover() {
  found = @spare_slot.found else return
  last_saved = spare.saved_before_kill(found) else return
  if last_saved == @progress { return }

  begin_save()
  for postmark in last_saved.postmarks() { guard(postmark) }
  for round, draft in last_saved.drafts { @backlog.drafts[round] = draft }

  // It's one save, since a tab that heard only part of it could save over the rest.
  @slot.change(it => it = merging.after_kill(it, last_saved))
  finish_save()
  @recovered_round = last_saved.round
}

fn guard(postmark: Postmark) {
  if not @guarded.has(postmark) { @guarded.push(postmark) }
}

// The browser has no lock on its storage, so another tab can save over a postmark that it hadn't
// heard of yet.
fn put_back_postmarks() {
  for postmark in copy @guarded { keep_postmark(postmark) }
}

// A change is made to what's stored, so this first repairs any damage, or puts back what was
// cleared. After a failed save, `catch_up` does that instead.
fn begin_save() {
  damage.check()
  if @slot.has_failed { return }
  if @salvaged is some(salvaged) { @slot.set(salvaged) }
  if is_cleared() { @slot.set(@progress) }
}

fn finish_save() {
  if @slot.has_failed { catch_up() }
  if @slot.has_failed { return }
  @backlog = Backlog {}
  keep_spare()
  if not @spare_slot.has_failed { unsaved_warning.withdraw() }
}

// A spare that's up to date keeps its time, so that each tab that opens after a kill recovers it.
fn keep_spare() {
  if @spare_slot.has_failed or not spare.is_up_to_date(@progress) {
    @spare_slot.set(spare.copy_of(@progress))
  }
}

// Once a save has failed, the slot won't save over another tab's, even when there's room again. So
// this adds what's unsaved here to what's stored, and saves that.
fn catch_up() {
  stored = match salvage.examine(Storage.get(:local, storage_key)) {
    :nothing => Progress()
    :whole(progress) => progress
    :damaged(pieces) => merging.after_damage(@slot.value, pieces)
    :another_version => return
  }

  @slot.set(merging.after_failed_save(stored, @progress, @backlog))
}

fn inspect_storage() {
  damage.check()
  if is_cleared() { @backlog.was_cleared = true }
}

fn is_cleared() -> Bool { Storage.get(:local, storage_key) is none }
