import test_tabs { css, open_tab }

with test_tabs

test "the first round shows both parcels, and where each is heading" {
  tab = open_tab("/")
  expect tab.texts(css(".room h2")) == ["Front Counter"]
  expect tab.attribute(css(".parcel.younger"), "transform") == some("translate(790 330) scale(1)")
  expect tab.attribute(css(".parcel.older"), "transform") == some("translate(0 381) scale(1)")
}

test "a tab opens its round" {
  tab = open_tab("/")
  tab.click("Round 2")
  expect tab.texts(css(".room h2")) == ["Express Lane"]

  // The throw is 30 degrees left of straight up, and the older self climbs at 13.7 degrees.
  expect tab.attribute(css(".course.younger"), "d") == some("M470 470 L198.6 0")
  expect tab.attribute(css(".course.older"), "d") == some("M0 330 L900 110.7")
  expect tab.attribute(css(".lane"), "d") == some("M900 130 L64.4 333.6")
  expect tab.attribute(css(".casing"), "d") == some("M950 170 L950 590 L-50 590 L-50 370")
  expect tab.count(css(".near-miss")) == 1 and tab.count(css(".bump")) == 0
}
