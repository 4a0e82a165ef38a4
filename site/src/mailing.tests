import test_tabs { becomes_true, css, open_tab, wait }
import ./steps { mail, mail_with_exit_at, open_plan, plan_square_hit, visit_round }

with test_tabs

const stamp = css(".rubber-stamp strong")

// The timeline runs from -2 s to 6 s, so 0 s is 25% of the way across.
test "the timeline jumps back two seconds from the entry" {
  tab = plan_square_hit()
  expect tab.attribute(css(".span.younger line"), "x1") == some("25%")
  expect tab.attribute(css(".span.younger line"), "x2") == some("50.61%")
  expect tab.attribute(css(".knock"), "x1") == some("37.5%")
  expect tab.attribute(css(".jump .back"), "x1") == some("50.61%")
  expect tab.attribute(css(".jump .back"), "x2") == some("25.62%")
  tab.type("Exit time", "150")
  expect tab.attribute(css(".span.older line"), "x1") == some("43.75%")
  expect tab.count(css(".jump")) == 0
}

test "mailing plays the slide, then the trip through the tube, and then gives the verdict" {
  tab = plan_square_hit()
  tab.set_frame_rate(10)
  tab.click("Mail it")
  expect tab.attribute(css(".parcel.younger"), "transform") == some("translate(470 470) scale(1)")
  expect tab.count(css(".parcel.older")) == 0
  expect becomes_true(2s, () => tab.texts(css(".clock")) == ["1.50 s"])
  expect tab.attribute(css(".parcel.younger"), "transform") == some("translate(675 245) scale(1)")
  expect tab.attribute(css(".parcel.older"), "transform") == some("translate(410 320) scale(1)")
  expect tab.count(css(".capsule")) == 0
  wait(1s)
  expect tab.count(css(".capsule")) == 1 and tab.count(stamp) == 0
  wait(1.5s)
  expect tab.texts(stamp) == ["Paradox"]
}

test "a change calls the parcel back, and it can then be mailed from the start" {
  tab = plan_square_hit()
  tab.click("Mail it")
  wait(3s)
  tab.type("Exit time", "150")
  wait(5s)
  expect tab.count(stamp) == 0
  tab.click("Mail it")
  wait(2s)
  tab.click("Skip")
  expect tab.texts(stamp) == ["Undelivered"]
  tab.click("Undo")
  expect tab.count(stamp) == 0
}

test "an older self that's on the counter at the throw jams it" {
  tab = open_tab("/")
  tab.type("Exit time", "-200")
  tab.type("Exit position", "-30")
  tab.click("Mail it")
  wait(3s)
  expect tab.texts(stamp) == ["Jammed"] and tab.texts(css(".mismatch")) == ["jammed"]
}

test "a double click mails the parcel, and doesn't skip its journey" {
  tab = open_tab("/")
  tab.double_click("Mail it")
  expect tab.is_visible("Skip")
}

test "the latest exit on the dial is allowed to be late, like any other" {
  tab = visit_round(3)
  tab.type("Throw angle", "21")
  tab.type("Throw speed", "112")
  tab.type("Exit position", "33")
  tab.type("Exit angle", "-120")
  tab.type("Exit speed", "411")
  mail_with_exit_at(tab, 300)
  expect tab.texts(css(".summary")) == ["Entry and exit agree. Mail it!"]
  expect tab.has_text(css(".receipt"), "It went in at 5.")
}

test "a parcel that's heading into the mouth at closing time is short, and too late" {
  tab = open_plan(2, [80, 120, 60, 10, -270, 300])
  expect tab.texts(css(".summary")) == ["It's still sliding at closing time."]
  expect tab.texts(css(".mismatch")) == ["5 cm short"]
  mail(tab)
  expect tab.texts(css(".rubber-stamp *")) == ["Too late", "The office closed before it got there."]
  expect tab.is_visible("Postmarks 0/7")
}

test "a parcel that's heading away is late too, unless it drops off in time" {
  tab = open_plan(1, [120, 60, -200, 21, 11, 382])
  expect tab.texts(css(".summary")) == ["It's still sliding at closing time."]
  expect tab.texts(css(".mismatch")) == ["349 cm short"]
  mail_with_exit_at(tab, 300)
  expect tab.texts(css(".summary")) == ["They collide, but it misses the chute."]
  expect tab.texts(css(".mismatch")) == ["172 cm wide"] and tab.texts(stamp) == ["Undelivered"]
}
