import test_tabs { BrowserTab, css, open_blank_tab, open_tab, role }
import ./steps {
  failed_save_warning, loop_for, mail_with_exit_at, open_round, open_saved, saved_attempt,
  saved_text, stored_text,
}

with test_tabs

const done = css(".done")

test "each round keeps its own plan, through a switch and a reload" {
  tab = open_tab("/")
  tab.type("Exit time", "12")
  open_round(tab, 3)
  tab.type("Exit time", "34")
  tab.reload()
  expect tab.texts(css(".room h2")) == ["Return to Sender"] and tab.value("Exit time") == "34"
  open_round(tab, 1)
  expect tab.value("Exit time") == "12"
}

test "a round is done only once a closed loop has been mailed, and then it stays done" {
  tab = open_tab("/")
  mail_with_exit_at(tab, 40)
  tab.type("Exit time", "-28")
  expect tab.count(done) == 0
  mail_with_exit_at(tab, -28)
  tab.reload()
  mail_with_exit_at(tab, 40)
  expect tab.count(done) == 1 and tab.is_visible("Round 1 (postmarked)")
}

test "playing in a second tab doesn't lose the first one's postmark" {
  (first, second) = (open_tab("/"), open_tab("/"))
  open_round(second, 2)
  mail_with_exit_at(first, -28)
  second.type("Exit time", "34")
  first.reload()
  expect first.count(done) == 1 and second.count(done) == 1
}

// A tab saves at every move of a drag, and nothing stops two tabs from saving at the same moment.
test "a postmark outlasts a save from a tab that hadn't heard of it yet" {
  tab = open_tab("/")

  // The other tab knows of no postmark, or of a worse one.
  mail_with_exit_at(tab, each(40, -8))
  tab.press("escape")
  stale = stored_text(tab)
  mail_with_exit_at(tab, -28)
  tab.store(:local, "progress", stale)
  tab.reload()
  tab.click("Postmarks 1/7")
  expect tab.texts(css(".grade")) == ["★ First class ★"]
}

test "a postmark that couldn't be saved outlasts another tab's save, and the player is warned" {
  (first, second) = (open_tab("/"), open_tab("/"))
  first.set_storage_full(true)
  mail_with_exit_at(first, -28)
  first.set_storage_full(false)
  second.type("Exit time", "34")
  expect first.count(done) == 1
  expect first.has_text(role(:alert), failed_save_warning)
}

test "the page starts afresh if what's saved can't be read" {
  tab = open_blank_tab()
  tab.store(:local, "progress", `{"round": "attic"}`)
  tab.visit("/")
  expect tab.value("Exit time") == "50"
}

test "a postmark is kept for this visit even if it can't be saved" {
  tab = open_tab("/")
  tab.set_storage_full(true)
  mail_with_exit_at(tab, -28)
  tab.click("Next round")
  tab.type("Exit time", "34")
  expect tab.is_visible("Postmarks 1/7")
}

fn open_album(best: [Text]) -> BrowserTab { open_saved(saved_text("forwarding", [], best)) }

// A postmark is earned afresh from its saved plan, so a change to a room or to the physics could
// take it away. Each of these plans is at the very edge of its tolerance.
test "an album that's already been saved still has all its postmarks" {
  tab = open_album([
    saved_attempt("front_counter", [120, 402, -30, -27, 77, 377]),
    saved_attempt("express_lane", [34, 193, 26, -24, -186, 432], is_assisted: true),
    saved_attempt("return_to_sender", [101, 161, 171, 46, -229, 433]),
    saved_attempt("early_delivery", [7, 278, -58, -1, -5, 495]),
    saved_attempt("forwarding", [218, 281, 119, -90, 275, 416]),
    saved_attempt("pillar_box", [-300, 150, 44, 7, -7, 474]),
    saved_attempt("dead_letters", [282, 454, 28, 36, 117, 386]),
  ])

  tab.click("Postmarks 7/7")
  expect tab.attribute(css("svg.assisted"), "aria-label") == some("Postmark for Express Lane")
}

test "a loop that's copied to another round in storage is no postmark there" {
  dials = loop_for(1)
  tab = open_album([saved_attempt("front_counter", dials), saved_attempt("express_lane", dials)])
  expect tab.count(done) == 1 and tab.is_visible("Round 1 (postmarked)")
}
