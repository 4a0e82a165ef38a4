// Reads saved progress that may be damaged. It's made of pieces: the open round, each round's plan,
// and each round's postmark.
import json
import ./postmark { award }
import ./progress { Progress }
import ./rounds { Round }
import ./save_format { read_attempt, read_draft }

// Keeps every piece that can be read. The rest are as they were in `known`.
pub fn read_pieces(text: Str, take known: Progress = Progress()) -> Progress {
  // Text that was edited by hand may have spaces after its names.
  unspaced = text.split(':').map(part => part.trim()).join(":")
  open = open_round(unspaced)
  drafts = pieces_in(list_named("drafts", "best", unspaced))
    .filter_map(((round, piece)) => (round, try read_draft(piece.text())))
  best = pieces_in(list_named("best", "drafts", unspaced))
    .filter_map(((round, piece)) => award(round, try read_attempt(piece.text())))
  known.take_in(open, drafts, best)
  known
}

fn open_round(text: Str) -> Round? {
  document = json.parse(text) catch _ {
    rest = try text.cut_text(`"round":"`).1
    return Round.from_name(rest.cut('"').0)
  }

  Round.from_name(try document.at("round").as_text())
}

// The text of one list and none of the other, since a plan that's read as a postmark could earn it.
fn list_named(name: Str, other: Str, text: Str) -> Text {
  document = json.parse(text) catch _ { return torn_list(text, heading(name), heading(other)) }
  document.at(name).json()
}

fn heading(name: Str) -> Text { "\"{name}\":[" }

// Once the text isn't JSON, its brackets can't be trusted. So they end a list only if the other
// list has lost its heading.
fn torn_list(text: Str, own_heading: Str, other_heading: Str) -> Text {
  [_, .., rest] = text.split_text(own_heading).list() else return ""
  rest.cut_text(if text.contains(other_heading) { other_heading } else { "]]" }).0
}

// Each piece is in square brackets, and has none inside it. So it can be found without reading any
// of the others.
fn pieces_in(list: Str) -> List<(Round, json.RawJson)> {
  list.split('[').filter_map(part => json.try_decode<(Round, json.RawJson)>("[{part.cut(']').0}]"))
}
