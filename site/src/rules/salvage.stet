// Reads saved progress that may be damaged. It's made of pieces: the open round, each round's plan,
// and each round's postmark.
import json { Json }
import ./desk { Attempt, Draft }
import ./pins { Pins, no_pins }
import ./plan { Plan }
import ./postmark { award }
import ./progress { Progress }
import ./rounds { Round }

// A Progress, an Attempt and a Draft as they're saved, but with no defaults. A default could only
// be a guess at a damaged field, and would turn a blue postmark red.
data Whole is Json { round: Round, drafts: Map<Round, json.RawJson>, best: Map<Round, Marked> }
data Marked is Json { plan: Plan, is_assisted: Bool }
data Pinned is Json { plan: Plan, pins: Pins, is_assisted: Bool }

// A plan that has no pins is saved just as it was before there were any.
pub fn write(progress: Progress) -> Text {
  json.encode(progress).replace("\"pins\":{json.encode(no_pins)},", "")
}

// It's none unless every piece can be read.
pub fn read_whole(text: Str) -> Progress? {
  whole = try json.try_decode<Whole>(text)
  if whole.drafts.any((_, draft) => read_draft(draft.text()) is none) { return none }
  json.try_decode<Progress>(text)
}

// Keeps every piece that can be read. The rest are as they were in `known`.
pub fn read_pieces(text: Str, take known: Progress = Progress()) -> Progress {
  // Text that was edited by hand may have spaces after its names.
  unspaced = text.split(':').map(part => part.trim()).join(":")
  open = open_round(unspaced)
  drafts = pieces_in(list_named("drafts", "best", unspaced))
    .filter_map(((round, piece)) => (round, try read_draft(piece.text())))
  best = pieces_in(list_named("best", "drafts", unspaced))
    .filter_map(((round, piece)) => award(round, try read_attempt(piece.text())))
  known.take_in(open, drafts, best)
  known
}

fn open_round(text: Str) -> Round? {
  document = json.parse(text) catch _ {
    rest = try text.cut_text(`"round":"`).1
    return Round.from_name(rest.cut('"').0)
  }

  Round.from_name(try document.at("round").as_text())
}

// The text of one list and none of the other, since a plan that's read as a postmark could earn it.
fn list_named(name: Str, other: Str, text: Str) -> Text {
  document = json.parse(text) catch _ { return torn_list(text, heading(name), heading(other)) }
  document.at(name).json()
}

fn heading(name: Str) -> Text { "\"{name}\":[" }

// Once the text isn't JSON, its brackets can't be trusted. So they end a list only if the other
// list has lost its heading.
fn torn_list(text: Str, own_heading: Str, other_heading: Str) -> Text {
  [_, .., rest] = text.split_text(own_heading).list() else return ""
  rest.cut_text(if text.contains(other_heading) { other_heading } else { "]]" }).0
}

// Each piece is in square brackets, and has none inside it. So it can be found without reading any
// of the others.
fn pieces_in(list: Str) -> List<(Round, json.RawJson)> {
  list.split('[').filter_map(part => json.try_decode<(Round, json.RawJson)>("[{part.cut(']').0}]"))
}

fn read_attempt(text: Str) -> Attempt? {
  marked = try json.try_decode<Marked>(text)
  Attempt { plan: marked.plan, is_assisted: marked.is_assisted }
}

fn read_draft(text: Str) -> Draft? {
  if json.try_decode<Pinned>(text) is some(pinned) {
    return Draft { plan: pinned.plan, pins: pinned.pins, is_assisted: pinned.is_assisted }
  }

  // It has no pins only if it has no other field, which could be pins with a damaged name or value.
  marked = json.decode_strict<Marked>(text) catch _ { return none }
  Draft { plan: marked.plan, is_assisted: marked.is_assisted }
}
