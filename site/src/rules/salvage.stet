// Reads saved progress that may be damaged. It's made of pieces: the open round, each round's plan,
// and each round's postmark.
import json
import ./desk { Draft }
import ./postmark { Postmark, award }
import ./progress { Progress }
import ./rounds { Round }
import ./save_format { read_attempt, read_draft }

pub data Pieces { open_round: Round?, drafts: List<(Round, Draft)>, postmarks: List<Postmark> }

// What a tab can find in storage.
pub type Stored = nothing | whole(Progress) | damaged(Pieces) | another_version

// Text is taken for another version's if it's JSON that isn't as this version would write it, or
// that has nothing to keep.
pub fn examine(stored: Text?) -> Stored {
  text = stored else return :nothing
  if save_format.read(text) is some(progress) {
    return if save_format.write(progress) == text { :whole(progress) } else { :another_version }
  }

  pieces = read_pieces(text)
  _ = json.parse(text) catch _ { return :damaged(pieces) }
  if pieces.has_nothing_to_keep() { :another_version } else { :damaged(pieces) }
}

// The page would open on the first round anyway.
fn Pieces.has_nothing_to_keep(self) -> Bool {
  @open_round is none | some(:front_counter) and @drafts.is_empty() and @postmarks.is_empty()
}

// Finds every piece that can be read.
pub fn read_pieces(text: Str) -> Pieces {
  // Text that was edited by hand may have spaces after its names.
  unspaced = text.split(':').map(part => part.trim()).join(":")
  drafts = pieces_in(list_named("drafts", "best", unspaced))
    .filter_map(((round, piece)) => (round, try read_draft(piece.text())))
  postmarks = pieces_in(list_named("best", "drafts", unspaced))
    .filter_map(((round, piece)) => award(round, try read_attempt(piece.text())))
  Pieces { open_round: open_round(unspaced), drafts, postmarks }
}

fn open_round(text: Str) -> Round? {
  document = json.parse(text) catch _ {
    rest = try text.cut_text(`"round":"`).1
    return Round.from_name(rest.cut('"').0)
  }

  Round.from_name(try document.at("round").as_text())
}

// The text of one list and none of the other, since a plan that's read as a postmark could earn it.
fn list_named(name: Str, other: Str, text: Str) -> Text {
  document = json.parse(text) catch _ { return torn_list(text, heading(name), heading(other)) }
  document.at(name).json()
}

fn heading(name: Str) -> Text { "\"{name}\":[" }

// Once the text isn't JSON, its brackets can't be trusted. So they end a list only if the other
// list has lost its heading.
fn torn_list(text: Str, own_heading: Str, other_heading: Str) -> Text {
  [_, .., rest] = text.split_text(own_heading).list() else return ""
  rest.cut_text(if text.contains(other_heading) { other_heading } else { "]]" }).0
}

// Each piece is in square brackets, and has none inside it. So it can be found without reading any
// of the others.
fn pieces_in(list: Str) -> List<(Round, json.RawJson)> {
  list.split('[').filter_map(part => json.try_decode<(Round, json.RawJson)>("[{part.cut(']').0}]"))
}
