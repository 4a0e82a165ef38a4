// What's kept from one visit to the next when nothing goes wrong. The rest is tested in saving/.
import test_tabs { BrowserTab, css, open_tab }
import ./steps { loop_for, mail_with_exit_at, open_round, open_saved, saved_attempt, saved_text }

with test_tabs

const done = css(".done")

test "each round keeps its own plan, through a switch and a reload" {
  tab = open_tab("/")
  tab.type("Exit time", "12")
  open_round(tab, 3)
  tab.type("Exit time", "34")
  tab.reload()
  expect tab.texts(css(".room h2")) == ["Return to Sender"] and tab.value("Exit time") == "34"
  open_round(tab, 1)
  expect tab.value("Exit time") == "12"
}

test "a round is done only once a closed loop has been mailed, and then it stays done" {
  tab = open_tab("/")
  mail_with_exit_at(tab, 40)
  tab.type("Exit time", "-28")
  expect tab.count(done) == 0
  mail_with_exit_at(tab, -28)
  tab.reload()
  mail_with_exit_at(tab, 40)
  expect tab.count(done) == 1 and tab.is_visible("Round 1 (postmarked)")
}

fn open_album(best: [Text]) -> BrowserTab { open_saved(saved_text("forwarding", [], best)) }

// A postmark is earned afresh from its saved plan, so a change to a room or to the physics could
// take it away. Each of these plans is at the very edge of its tolerance.
test "an album that's already been saved still has all its postmarks" {
  tab = open_album([
    saved_attempt("front_counter", [120, 402, -30, -27, 77, 377]),
    saved_attempt("express_lane", [34, 193, 26, -24, -186, 432], is_assisted: true),
    saved_attempt("return_to_sender", [101, 161, 171, 46, -229, 433]),
    saved_attempt("early_delivery", [7, 278, -58, -1, -5, 495]),
    saved_attempt("forwarding", [218, 281, 119, -90, 275, 416]),
    saved_attempt("pillar_box", [-300, 150, 44, 7, -7, 474]),
    saved_attempt("dead_letters", [282, 454, 28, 36, 117, 386]),
  ])

  tab.click("Postmarks 7/7")
  expect tab.attribute(css("svg.assisted"), "aria-label") == some("Postmark for Express Lane")
}

test "a loop that's copied to another round in storage is no postmark there" {
  dials = loop_for(1)
  tab = open_album([saved_attempt("front_counter", dials), saved_attempt("express_lane", dials)])
  expect tab.count(done) == 1 and tab.is_visible("Round 1 (postmarked)")
}
