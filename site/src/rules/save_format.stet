// The text that progress is saved as. salvage.stet reads what it can of text that this refuses.
import json { Json }
import ./desk { Attempt, Draft }
import ./pins { Pins, no_pins }
import ./plan { Plan }
import ./progress { Progress }
import ./rounds { Round }

pub const storage_key = "progress"

// Unlike the types that they stand for, these have no defaults. A default could only be a guess at
// a damaged field, and would turn a blue postmark red. `D` is a SavedDraft, or its text for
// `read_draft` to check.
data SavedProgress<D> { round: Round, drafts: Map<Round, D>, best: Map<Round, SavedAttempt> }
SavedProgress<D: Json> is Json

data SavedAttempt is Json { plan: Plan, is_assisted: Bool }

// If no dial is pinned, `pins` is left out, as it is in saves from before there were pins.
data SavedDraft { plan: Plan, pins: Pins?, is_assisted: Bool }
SavedDraft is Json { null_is_none = false }

pub fn write(progress: Progress) -> Text {
  json.encode(SavedProgress {
    round: progress.round,
    drafts: Map.of_pairs(progress.drafts.map((round, draft) => (round, saved_draft(draft)))),
    best: Map.of_pairs(progress.best.map((round, attempt) => (round, saved_attempt(attempt)))),
  })
}

fn saved_attempt(attempt: Attempt) -> SavedAttempt {
  SavedAttempt { plan: attempt.plan, is_assisted: attempt.is_assisted }
}

fn saved_draft(draft: Draft) -> SavedDraft {
  pins = if draft.pins == no_pins { none } else { some(draft.pins) }
  SavedDraft { plan: draft.plan, pins, is_assisted: draft.is_assisted }
}

// It's none unless every piece can be read. The text is decoded twice: first without defaults, to
// find any damage, and then as a Progress, which is the type that Stet checks against the record of
// earlier saves in saved/.
pub fn read(text: Str) -> Progress? {
  saved = try json.try_decode<SavedProgress<json.RawJson>>(text)
  if saved.drafts.any((_, draft) => read_draft(draft.text()) is none) { return none }
  json.try_decode<Progress>(text)
}

pub fn read_attempt(text: Str) -> Attempt? {
  saved = try json.try_decode<SavedAttempt>(text)
  Attempt { plan: saved.plan, is_assisted: saved.is_assisted }
}

pub fn read_draft(text: Str) -> Draft? {
  saved = json.decode_strict<SavedDraft>(text) catch _ {
    // An unknown field is allowed only beside the pins. In their place, it could be damaged pins.
    lenient = try json.try_decode<SavedDraft>(text)
    if lenient.pins is none { return none }
    lenient
  }

  Draft { plan: saved.plan, pins: saved.pins else no_pins, is_assisted: saved.is_assisted }
}
