// Rule 1 is about the tolerance that's displayed, so these try each round's gauges at their edges.
import test_tabs { BrowserTab, css }
import ./rules/plan { Plan }
import ./steps { mail, open_plan, settings_of }

with test_tabs

type RoundNumber = Int where 1 <= it <= 7
type Gauge = time | position | velocity

// What each gauge allows, and then the smallest gap that it doesn't.
table limits(round: RoundNumber, gauge: Gauge) -> (Str, Str) {
  1..=3 | :time     => ("0.20 s", "0.21 s")
  1..=3 | :position => ("35.0 cm", "35.1 cm")
  1..=3 | :velocity => ("80.0 cm/s", "80.1 cm/s")
  4..=6 | :time     => ("0.15 s", "0.16 s")
  4..=6 | :position => ("25.0 cm", "25.1 cm")
  4..=6 | :velocity => ("60.0 cm/s", "60.1 cm/s")
  7     | :time     => ("0.10 s", "0.11 s")
  7     | :position => ("20.0 cm", "20.1 cm")
  7     | :velocity => ("40.0 cm/s", "40.1 cm/s")
}

// Plans that have those two gaps, with room to spare on the other gauges. They were found by trying
// random plans near each round's known loop, so a room that's rearranged needs new ones.
table edge_plans(round: RoundNumber, gauge: Gauge) -> (Plan, Plan) {
  1 | :time     => (Plan(113, 416, -12, 21, 17, 438), Plan(121, 425, -25, 30, 0, 450))
  1 | :position => (Plan(120, 405, -15, 18, 13, 390), Plan(114, 428, -26, 22, 11, 385))
  1 | :velocity => (Plan(120, 402, -30, -27, 77, 377), Plan(119, 406, -35, -3, 47, 364))
  2 | :time     => (Plan(-4, 183, 24, -40, -145, 394), Plan(41, 185, 20, -48, -137, 390))
  2 | :position => (Plan(41, 190, 26, -41, -141, 428), Plan(38, 182, 32, -41, -144, 424))
  2 | :velocity => (Plan(34, 193, 26, -24, -186, 432), Plan(30, 195, 28, -32, -188, 426))
  3 | :time     => (Plan(72, 166, 176, 31, -168, 491), Plan(60, 182, 151, 37, -168, 490))
  3 | :position => (Plan(93, 157, 154, 35, -176, 433), Plan(101, 163, 146, 22, -162, 442))
  3 | :velocity => (Plan(101, 161, 171, 46, -229, 433), Plan(75, 161, 123, 19, -102, 441))
  4 | :time     => (Plan(39, 345, -82, -14, -3, 463), Plan(44, 289, -65, -8, -11, 471))
  4 | :position => (Plan(52, 300, -63, -12, -1, 494), Plan(68, 300, -61, -2, -1, 503))
  4 | :velocity => (Plan(7, 278, -58, -1, -5, 495), Plan(55, 296, -61, -5, 9, 503))
  5 | :time     => (Plan(205, 261, 93, -48, 293, 476), Plan(208, 297, 89, -55, 245, 432))
  5 | :position => (Plan(208, 262, 93, -48, 272, 419), Plan(229, 262, 101, -69, 266, 421))
  5 | :velocity => (Plan(218, 281, 119, -90, 275, 416), Plan(180, 260, 99, -47, 339, 421))
  6 | :time     => (Plan(-299, 163, 17, 9, -12, 443), Plan(-293, 152, 45, 7, -12, 449))
  6 | :position => (Plan(-271, 149, 37, 8, -11, 463), Plan(-334, 173, 11, 8, -9, 470))
  6 | :velocity => (Plan(-300, 150, 44, 7, -7, 474), Plan(-259, 128, 43, 9, -3, 497))
  7 | :time     => (Plan(303, 437, 59, 13, 122, 430), Plan(304, 505, 68, 13, 125, 393))
  7 | :position => (Plan(301, 438, 73, 11, 139, 366), Plan(313, 438, 68, 6, 116, 417))
  7 | :velocity => (Plan(282, 454, 28, 36, 117, 386), Plan(312, 429, 58, -3, 136, 396))
}

fn gap_and_allowance(tab: BrowserTab, gauge: Gauge) -> List<Text> {
  tab.texts(css(".{gauge.name} .gap, .{gauge.name} .allowed"))
}

test "a gap that shows as just what's allowed earns a postmark" {
  set_time_limit(2m)
  (round, gauge) = (each(1..=7), each(Gauge.all))
  (allowed, _) = limits(round, gauge)
  tab = open_plan(round, settings_of(edge_plans(round, gauge).0))
  expect gap_and_allowance(tab, gauge) == ["{allowed} off", "{allowed} allowed"]
  expect tab.count(css(".within")) == 3
  expect tab.texts(css(".summary, .mismatch")) == ["Entry and exit agree. Mail it!", "100%"]

  mail(tab)
  expect tab.has_text(css(".receipt"), "a mismatch of 100%")
  expect tab.is_visible("Round {round} (postmarked)") and tab.count(css(".rubber-stamp")) == 0
}

test "a gap that shows as one unit more is a paradox" {
  set_time_limit(2m)
  (round, gauge) = (each(1..=7), each(Gauge.all))
  (allowed, too_much) = limits(round, gauge)
  tab = open_plan(round, settings_of(edge_plans(round, gauge).1))
  expect gap_and_allowance(tab, gauge) == ["{too_much} off", "{allowed} allowed"]
  expect tab.count(css(".within")) == 2 and tab.count(css(".within.{gauge.name}")) == 0
  expect tab.texts(css(".summary")) == ["It goes in, but comes out differently."]

  mail(tab)
  expect tab.texts(css(".rubber-stamp strong")) == ["Paradox"] and tab.is_visible("Postmarks 0/7")
}
