// Reads saved progress that may be damaged. It's made of pieces: the open round, each round's plan,
// and each round's postmark.
import json { Json }
import ./desk { Attempt }
import ./plan { Plan }
import ./postmark { award }
import ./progress { Progress }
import ./rounds { Round }

// A Progress and an Attempt as they're saved, but with no defaults. The page writes every field, so
// a default could only be a guess at a damaged one, and would turn a blue postmark red.
data Whole is Json { round: Round, drafts: Map<Round, Marked>, best: Map<Round, Marked> }
data Marked is Json { plan: Plan, is_assisted: Bool }

// It's none unless every piece can be read.
pub fn read_whole(text: Str) -> Progress? {
  if json.try_decode<Whole>(text) is none { none } else { json.try_decode<Progress>(text) }
}

// Keeps every piece that can be read. The rest are as they were in `known`.
pub fn read_pieces(text: Str, take known: Progress = Progress()) -> Progress {
  // Text that was edited by hand may have spaces after its names.
  unspaced = text.split(':').map(part => part.trim()).join(":")
  open = open_round(unspaced)
  drafts = attempts_in(list_named("drafts", "best", unspaced))
  best = attempts_in(list_named("best", "drafts", unspaced))
  known.take_in(open, drafts, best.filter_map(((round, attempt)) => award(round, attempt)))
  known
}

fn open_round(text: Str) -> Round? {
  document = json.parse(text) catch _ {
    rest = try text.cut_text(`"round":"`).1
    return Round.from_name(rest.cut('"').0)
  }

  Round.from_name(try document.at("round").as_text())
}

// The text of one list and none of the other, since a plan that's read as a postmark could earn it.
fn list_named(name: Str, other: Str, text: Str) -> Text {
  document = json.parse(text) catch _ { return torn_list(text, heading(name), heading(other)) }
  document.at(name).json()
}

fn heading(name: Str) -> Text { "\"{name}\":[" }

// Once the text isn't JSON, its brackets can't be trusted. So they end a list only if the other
// list has lost its heading.
fn torn_list(text: Str, own_heading: Str, other_heading: Str) -> Text {
  [_, .., rest] = text.split_text(own_heading).list() else return ""
  rest.cut_text(if text.contains(other_heading) { other_heading } else { "]]" }).0
}

// Each piece is in square brackets, and has none inside it. So it can be found without reading any
// of the others.
fn attempts_in(list: Str) -> List<(Round, Attempt)> {
  list.split('[').filter_map(part => {
    (round, marked) = try json.try_decode<(Round, Marked)>("[{part.cut(']').0}]")
    (round, Attempt { plan: marked.plan, is_assisted: marked.is_assisted })
  })
}
