// What the page does when some of what's saved can't be read.
import json
import random
import test_tabs { BrowserTab, css, open_blank_tab, open_tab, wait }
import ../rules/progress { Progress }
import ../rules/rounds { Round }
import ../steps {
  figures, loop_for, open_round, open_saved, pinned, read_dials, saved_attempt, saved_text,
  settings_of, stored_text, warns_of_damage, warns_of_failed_save,
}

with test_tabs

const title = css(".room h2")

const red = saved_attempt("front_counter", loop_for(1))
const blue = saved_attempt("express_lane", loop_for(2), is_assisted: true)
const too_fast = saved_attempt("return_to_sender", [21, 9999, 300, 33, -120, 411])
const one_bad_plan = saved_text("forwarding", [too_fast], [red, blue])

// The ink of each postmark in the album, in the order of the rounds.
fn inks(tab: BrowserTab) -> List<Text> {
  tab.click("Postmarks {tab.count(css(".done"))}/7")
  var found = List<Text>()
  for number in 1..=7 {
    space = "dialog li:nth-child({number})"
    if tab.count(css("{space} svg")) == 0 { continue }
    found.push(if tab.count(css("{space} .assisted")) == 1 { "blue" } else { "red" })
  }

  tab.press("escape")
  found
}

test "a plan that's out of range is dropped, and all else is kept" {
  tab = open_saved(one_bad_plan)
  expect tab.texts(title) == ["Forwarding"] and inks(tab) == ["red", "blue"]
  expect warns_of_damage(tab)
  open_round(tab, 3)
  expect figures(tab) == ["7.6°", "158 cm/s", "1.52 s", "44 cm", "10.0°", "300 cm/s"]

  tab.type("Exit time", "34")
  tab.reload()
  expect tab.value("Exit time") == "34" and inks(tab) == ["red", "blue"]
  expect not warns_of_damage(tab)
  expect tab.stored(:local, "progress.unread") == some(one_bad_plan)
}

test "a round that doesn't exist is dropped, both as a postmark and as the open round" {
  tab = open_saved(saved_text("attic", [], [red, red.replace("front_counter", "attic"), blue]))
  expect tab.texts(title) == ["Front Counter"] and inks(tab) == ["red", "blue"]
  expect warns_of_damage(tab)
}

test "a postmark whose mark of assistance is damaged is dropped, and doesn't turn red" {
  mark = each(`"is_assisted":"maybe"`, `"is_assisted":maybe`, `"is_assisted":null`, `"is_ass":true`)
  tab = open_saved(saved_text("forwarding", [], [red, blue.replace(`"is_assisted":true`, mark)]))
  expect tab.is_visible("Round 1 (postmarked)") and inks(tab) == ["red"]
  expect tab.texts(title) == ["Forwarding"] and warns_of_damage(tab)
}

test "of two plans for one round, the first is kept" {
  plans = [loop_for(1), loop_for(2)].map(dials => saved_attempt("express_lane", dials))
  text = saved_text("express_lane", plans, [red])
  tab = open_saved(text)
  expect tab.texts(title) == ["Express Lane"] and read_dials(tab) == loop_for(1)
  expect tab.is_visible("Postmarks 1/7") and warns_of_damage(tab)
  expect tab.stored(:local, "progress.unread") == some(text)
}

test "a postmark that's damaged into a plan that doesn't close is lost, with no warning" {
  tab = open_saved(saved_text("front_counter", [], [red.replace("404", "104"), blue]))
  expect tab.is_visible("Postmarks 1/7") and not warns_of_damage(tab)
}

test "an album from before pins opens as it was, and damaged pins cost only their own plan" {
  attempts = [
    saved_attempt("front_counter", loop_for(1)),
    saved_attempt("return_to_sender", loop_for(3)),
  ]

  tab = open_saved(saved_text("return_to_sender", attempts, attempts))
  expect tab.value("Exit angle") == "-166" and tab.is_visible("Postmarks 2/7")
  expect pinned(tab).is_empty() and not warns_of_damage(tab)
  expect tab.stored(:local, "progress") == some(saved_text("return_to_sender", attempts, attempts))

  for button in ["Pin Exit angle", "Round 1 (postmarked)", "Pin Exit time"] { tab.click(button) }
  text = stored_text(tab)
  tab.close()
  newer = open_saved(text.replace(`"exit_angle":true`, each(`"exit_angle":7`, `"exit_angle":t`)))
  expect warns_of_damage(newer) and newer.is_visible("Postmarks 2/7")
  expect newer.value("Exit time") == "-28" and pinned(newer) == ["Exit time"]
  newer.click("Round 3 (postmarked)")
  expect newer.value("Exit angle") == "100" and pinned(newer).is_empty()
}

test "the page starts afresh if what's saved can't be read" {
  tab = open_blank_tab()
  tab.store(:local, "progress", `{"round": "attic"}`)
  tab.visit("/")
  expect tab.value("Exit time") == "50"
}

test "if none of it can be read, the page starts afresh and says so" {
  text = each(`{{{`, "", "null")
  tab = open_saved(text)
  expect tab.value("Exit time") == "50" and tab.is_visible("Postmarks 0/7")
  expect warns_of_damage(tab) and tab.stored(:local, "progress.unread") == some(text)
}

test "there's no warning if nothing is saved, or if all of it can be read" {
  expect not warns_of_damage(open_tab("/"))
  tab = open_saved(saved_text("forwarding", [], [red, blue]))
  expect tab.texts(title) == ["Forwarding"] and inks(tab) == ["red", "blue"]
  expect not warns_of_damage(tab) and tab.stored(:local, "progress.unread") is none
}

test "the warning stays until it's dismissed, and doesn't come back" {
  tab = open_saved(one_bad_plan)
  tab.type("Exit time", "12")
  wait(10m)
  expect warns_of_damage(tab)
  tab.click("Dismiss")
  tab.type("Exit time", "34")
  wait(1s)
  expect not warns_of_damage(tab)
}

test "damaged text isn't saved over while there's no room to keep a copy of it" {
  set_time_limit(2m)
  damaged = "?".repeat(3000)
  tab = open_blank_tab()
  tab.store(:local, "progress", damaged)
  tab.store(:local, "filler", "x".repeat(5 * 1024 * 1024 - 4500))
  tab.visit("/")
  tab.type("Exit time", "12")
  expect tab.stored(:local, "progress") == some(damaged)
  expect warns_of_failed_save(tab)
}

test "damage that's done while the page is open costs no other piece, and gets one warning" {
  tab = open_saved(saved_text("forwarding", [], [red, blue]))
  tab.type("Exit time", "12")
  tab.store(:local, "progress", "?")
  tab.store(:local, "progress", one_bad_plan)
  expect tab.value("Exit time") == "12" and inks(tab) == ["red", "blue"]
  expect tab.count(css("[data-kind=warning]")) == 1
  tab.click("Dismiss")
  tab.type("Exit time", "34")
  wait(1s)
  expect not warns_of_damage(tab)
  tab.reload()
  expect tab.value("Exit time") == "34" and inks(tab) == ["red", "blue"]
  expect tab.stored(:local, "progress.unread") == some(one_bad_plan)
}

test "a tab that's open puts back the pieces that it had already read" {
  tab = open_saved(saved_text("forwarding", [too_fast.replace("9999", "112")], [red, blue]))
  damaged = each("?", saved_text("forwarding", [too_fast], [red]))
  tab.store(:local, "progress", damaged)
  open_round(tab, 3)
  tab.reload()
  expect tab.value("Throw speed") == "112" and inks(tab) == ["red", "blue"]
  expect tab.stored(:local, "progress.unread") == some(damaged)
}

test "what could be read is saved once there's room, whether it was damaged before or after" {
  is_damaged_first = each(true, false)
  tab = open_blank_tab()
  tab.store(
    :local,
    "progress",
    if is_damaged_first { one_bad_plan } else { saved_text("forwarding", [], []) },
  )
  tab.set_storage_full(true)
  tab.visit("/")
  tab.type("Exit time", "12")
  open_round(tab, 4)
  tab.set_storage_full(false)
  if not is_damaged_first { tab.store(:local, "progress", one_bad_plan) }
  tab.type("Exit time", "34")
  expect warns_of_damage(tab) and not warns_of_failed_save(tab)

  tab.reload()
  expect tab.value("Exit time") == "34" and inks(tab) == ["red", "blue"]
  open_round(tab, 5)
  expect tab.value("Exit time") == "12"
  expect tab.stored(:local, "progress.unread") == some(one_bad_plan)
}

test "two tabs that both meet the damage keep each other's work" {
  first = open_saved(saved_text("forwarding", [], [red, blue]))
  second = open_tab("/")
  open_round(second, 4)
  first.store(:local, "progress", one_bad_plan)
  first.type("Exit time", "12")
  second.type("Exit time", "34")
  first.reload()
  expect first.value("Exit time") == "34" and inks(first) == ["red", "blue"]
  open_round(first, 5)
  expect first.value("Exit time") == "12"
  expect first.stored(:local, "progress.unread") == some(one_bad_plan)
}

// Each replaces some text in a plan or a postmark. The second half leave no JSON to parse.
const injuries: List<(Text, Text)> = [
  (`"speed":`, `"speed":9`),
  (`"speed":`, `"speed":-`),
  (`,"exit_tick"`, `.5,"exit_tick"`),
  (`"aim"`, `"arm"`),
  (`["`, `["old_`),
  (`"is_assisted"`, `"is_insisted"`),
  (`"is_assisted":`, `"is_assisted":null,"best":`),
  (`"speed":`, `"speed":x`),
  (`"aim"`, `"aim`),
  (`"plan":{`, `"plan":[`),
  (`"aim":`, `]]`),
  (`}]`, ""),
  (`["`, `"`),
  (`e}]`, `}]`),
]

// Damages about a third of the pieces, and returns those that it left alone.
fn injure(edit pieces: List<Text>, edit rng: random.Rng) -> List<Text> {
  var unhurt = List<Text>()
  for edit piece in pieces {
    (from, to) = injuries[rng.below(injuries.size)]
    if rng.below(3) == 0 { piece = piece.replace(from, to) } else { unhurt.push(piece) }
  }

  unhurt
}

test "whichever pieces are damaged, the page goes on as if just those had never been saved" {
  set_time_limit(3m)
  var rng = random.new(each(1..=20))

  // Every plan closes its loop, so one that's mistaken for a postmark would earn it.
  var drafts = List<Text>(), best = List<Text>()
  for round in Round.all {
    dials = settings_of(round.puzzle.known_loop)
    if rng.below(4) > 0 {
      drafts.push(saved_attempt(round.name, dials, rng.below(2) == 0))
    }

    if rng.below(4) > 0 {
      best.push(saved_attempt(round.name, dials, rng.below(2) == 0))
    }
  }

  whole = saved_text("forwarding", drafts, best)
  (open, opens) = if rng.below(3) == 0 {
    ("attic", "front_counter")
  } else {
    ("forwarding", "forwarding")
  }

  expected = json.decode<Progress>(
    saved_text(opens, injure(edit drafts, edit rng), injure(edit best, edit rng))
  )
  damaged = saved_text(open, drafts, best)

  tab = open_saved(damaged)
  kept = json.decode<Progress>(stored_text(tab))
  expect kept.round == expected.round
  for round in Round.all {
    expect kept.draft(round) == expected.draft(round)
    expect kept.postmark(round) == expected.postmark(round)
  }

  expect warns_of_damage(tab) == (damaged != whole)
  expect tab.stored(:local, "progress.unread")
    == if damaged == whole { none } else { some(damaged) }
}
