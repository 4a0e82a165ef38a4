import json { Json }
import ./desk { Attempt }
import ./merging
import ./pins { Pins, no_pins }

fn solved(round: Round, is_assisted: Bool) -> (Round, Attempt) {
  (round, Attempt { plan: round.puzzle.known_loop, is_assisted })
}

fn drafted(round: Round, is_assisted: Bool, pins: Pins) -> (Round, Draft) {
  (round, Draft { plan: round.puzzle.known_loop, pins, is_assisted })
}

// Every plan closes its loop, so one that's mistaken for a postmark would earn it.
const drafts = [
  drafted(:pillar_box, true, no_pins),
  drafted(:front_counter, true, no_pins.toggled(:exit_tick)),
  drafted(:forwarding, false, no_pins.toggled(:aim).toggled(:exit_speed)),
]

const best = [
  solved(:front_counter, false), solved(:express_lane, true), solved(:dead_letters, false),
]

fn sample() -> Text {
  as_saved(
    json.fill(
      `{"round":"forwarding","drafts":?,"best":?}`,
      drafts.map(it => it),
      best.map(it => it),
    )
  )
}

fn as_saved(text: Str) -> Text { text.replace("\"pins\":{json.encode(no_pins)},", "") }

fn salvaged(text: Str) -> Progress { merging.after_damage(Progress(), read_pieces(text)) }

// Whether a piece of the sample lies wholly outside the bytes in `from..to`.
fn is_untouched(piece: Str, from: Int, to: Int) -> Bool {
  start = sample().cut_text(piece).0.size
  start + piece.size <= from or to <= start
}

// Replaces some of the sample. Every other piece has to be kept, and none may be made up.
fn check_damage(from: Int, to: Int, replacement: Str) {
  text = sample()
  kept = salvaged(text[..from] + replacement + text[to..])
  if is_untouched(`"round":"forwarding"`, from, to) { expect kept.round == :forwarding }
  expect kept.round is :forwarding | :front_counter

  kept_drafts = Round.all.filter_map(round => (round, try kept.kept_draft(round)))
  kept_best = Round.all.filter_map(round => (round, (try kept.postmark(round)).attempt))
  check_list(drafts, kept_drafts, from, to)
  check_list(best, kept_best, from, to)
}

fn check_list<T: Json + Equal>(saved: [T], found: [T], from: Int, to: Int) {
  expect found.all(piece => saved.has(piece))
  for piece in saved {
    expect found.has(piece) or not is_untouched(as_saved(json.encode(piece)), from, to)
  }
}

test "a save that's cut short keeps every piece before the cut" {
  for at in 0..=sample().size { check_damage(at, sample().size, "") }
}

test "a wrong character costs at most the piece that it's in" {
  set_time_limit(2m)
  wrong = each("?", "\"", "\\", "[", "]", "\{", "\}", ",", ":")
  for at in 0..sample().size {
    if [`"drafts":[`, `"best":[`].all(name => is_untouched(name, at, at + 1)) {
      check_damage(at, at + 1, wrong)
    }
  }
}

test "a list whose name is damaged is dropped, and isn't taken for the other" {
  damaged = each(`"list":`, `"list:`, "")
  (whole, no_drafts, no_best) =
    (sample(), sample().replace(`"drafts":`, damaged), sample().replace(`"best":`, damaged))
  expect save_format.read(no_drafts) is none and save_format.read(no_best) is none
  expect some(salvaged(no_drafts))
    == save_format.read(whole.replace(as_saved(json.encode(drafts)), "[]"))
  expect some(salvaged(no_best)) == save_format.read(whole.replace(json.encode(best), "[]"))
}

test "a postmark that's been given another round's name doesn't cost that round its own" {
  wrong = each(`"front_counter"`, `"dead_letters"`)
  text = sample().replace(`"express_lane"`, wrong)
  expect save_format.read(text) is none
  expect Round.all.filter(round => salvaged(text).postmark(round) is not none)
    == [:front_counter, :dead_letters]
}

test "whatever the page saves is read back, whole or piece by piece" (
  plans: List<(Round, Draft)>,
  mailed: List<(Round, Bool)>,
) {
  var progress = Progress()
  for (round, draft) in plans { progress.keep_draft(round, draft) }
  for (round, is_assisted) in mailed {
    progress.collect(award(round, solved(round, is_assisted).1) else panic("the loop isn't closed"))
  }

  text = save_format.write(progress)
  expect save_format.read(text) == some(progress)
  expect salvaged(text) == progress and salvaged(json.pretty(text) + "?") == progress
}

test "a plan that's damaged into the shape of the open round doesn't change that" {
  text =
    sample().replace(as_saved(json.encode(drafts[0])), `{"round":"express_lane"}`) + each("", "?")
  expect salvaged(text).round == :forwarding
}

test "pins that can't be read drop their plan, and are never taken for no pins" {
  pins = json.encode(drafts[1].1.pins)
  damaged = each(
    `"pins":null`,
    `"pins":{}`,
    `"pins":[]`,
    `"pins":["exit_tick"]`,
    `"pins":false`,
    "\"pans\":{pins}",
    "\"pins\":{pins.replace("true", "null")}",
    "\"pins\":{pins.replace("true", "tru")}",
    "\"pins\":{pins.replace("exit_tick", "exit_tock")}",
  )

  text = sample().replace("\"pins\":{pins}", damaged)
  expect save_format.read(text) is none
  expect some(salvaged(text))
    == save_format.read(sample().replace(json.encode(drafts[1]) + ",", ""))
}

test "another version's text is told from damage" {
  expect examine(none) == :nothing and examine(sample()) is :whole(_)
  for text in ["", "?", sample() + "?", `{"round":"forwarding"}`] {
    expect examine(text) is :damaged(_)
  }

  with_medals = sample().replace(`"best":`, `"medals":3,"best":`)
  for text in [`{"round":"attic"}`, `{"round":"front_counter"}`, "null", with_medals] {
    expect examine(text) == :another_version
  }
}
