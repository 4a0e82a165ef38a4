// Which plan wins when two copies of the progress meet. A round gets the first of these there is:
//
// 1. One that's waiting to be saved, because its save failed or a killed browser undid it.
// 2. The one in storage, if that can be read.
// 3. The one that this tab holds.
//
// Postmarks need no such order, since a round always keeps the better one.
import ./desk { Draft, first_draft }
import ./progress { Progress }
import ./rounds { Round }
import ./salvage { Pieces }

// What has happened since a tab's last successful save: the plans that are waiting to be saved, and
// whether storage has been cleared.
pub data Backlog { drafts: Map<Round, Draft> = Map(), was_cleared: Bool = false }

pub fn after_damage(take held: Progress, stored: Pieces) -> Progress {
  held.take_in(stored.open_round, stored.drafts, stored.postmarks)
  held
}

pub fn after_kill(take stored: Progress, spare: Progress) -> Progress {
  claim result.round == spare.round
  claim every round: Round {
    result.kept_draft(round) == match spare.kept_draft(round) {
      some(draft) => some(draft)
      none => (old stored).kept_draft(round)
    }
  }

  drafts = Round.all.filter_map(round => (round, try spare.kept_draft(round)))

  // The postmarks keep their saved order, so that the text comes back as it was.
  postmarks = spare.best.keys().filter_map(round => spare.postmark(round))
  stored.take_in(spare.round, drafts, postmarks)
  stored
}

pub fn after_failed_save(take stored: Progress, held: Progress, backlog: Backlog) -> Progress {
  claim result.round == held.round
  claim every round: Round {
    if backlog.drafts.get(round) is some(unsaved) { result.draft(round) == unsaved }
  }

  drafts = Round.all.filter_map(round => (round, try newest_draft(round, stored, held, backlog)))
  stored.take_in(none, drafts, held.postmarks())
  prove every round: Round {
    if backlog.drafts.get(round) is some(unsaved) { stored.kept_draft(round) == unsaved }
  }

  // The next visit opens at this tab's round.
  stored.keep_draft(held.round, stored.draft(held.round))
  stored
}

fn newest_draft(round: Round, stored: Progress, held: Progress, backlog: Backlog) -> Draft? {
  claim if backlog.drafts.get(round) is some(unsaved) { result == unsaved }

  if backlog.drafts.get(round) is some(unsaved) { return unsaved }
  found = stored.kept_draft(round) else return held.kept_draft(round)

  // A tab that opens on cleared storage saves a first plan, which is no newer than this tab's.
  if backlog.was_cleared and found == first_draft(round) { held.kept_draft(round) } else { found }
}
