// Steps that several of the page's tests take. Rounds are counted from 1, as they are on the page.
import test_tabs { BrowserTab, TabStorageArea, css, open_blank_tab, open_tab }
import ./rules/plan { Dial, Plan }

// This goes by the round's place, since its name changes once it has a postmark.
pub fn open_round(tab: BrowserTab, round: Int) { tab.click(css("[role=tab]:nth-of-type({round})")) }

// Opens the page in a new tab, and goes to a round.
pub fn visit_round(round: Int) -> BrowserTab {
  tab = open_tab("/")
  open_round(tab, round)
  tab
}

// In Express Lane, this throws straight up from (470, 470) at 150 cm/s, and lets the older self out
// straight across from (0, 320). At 410 cm/s it hits squarely, a second after the throw. The parcel
// leaves at (410, -150), which is 437 cm/s at -20.1 degrees, and takes 1.05 s over the last 430 cm.
// By then it has climbed 157.3 cm, and is 7.3 above the middle of the mouth.
pub fn plan_square_hit() -> BrowserTab { open_plan(2, [50, 150, 0, -50, 0, 410]) }

// The settings are in the order of the sliders, and in their own units.
pub fn set_dials(tab: BrowserTab, settings: [Int]) {
  names = ["Throw angle", "Throw speed", "Exit time", "Exit position", "Exit angle", "Exit speed"]
  for i, name in names { tab.type(name, "{settings[i]}") }
}

// The figures beside the sliders.
pub fn figures(tab: BrowserTab) -> List<Text> {
  Dial.all.map(dial => tab.value(css(".{dial.name} .setting")))
}

pub fn enter(tab: BrowserTab, dial_name: Str, text: Str) {
  tab.type("{dial_name} setting", text)
  tab.press("enter")
}

pub fn open_plan(round: Int, settings: [Int]) -> BrowserTab {
  tab = visit_round(round)
  set_dials(tab, settings)
  tab
}

// The first round's loop closes with an exit at about tick -28.
pub fn mail_with_exit_at(tab: BrowserTab, tick: Int) {
  tab.type("Exit time", "{tick}")
  tab.click("Mail it")
  tab.click("Skip")
}

// Settings that close a round's loop.
pub table loop_for(round: Int) -> List<Int> {
  1    => [120, 404, -28, 21, 11, 382]
  2    => [33, 184, 27, -40, -137, 430]
  3    => [76, 158, 152, 44, -166, 441]
  else => panic("only the first three rounds' loops are written out")
}

pub fn settings_of(plan: Plan) -> List<Int> { Dial.all.map(dial => plan.get(dial)) }

pub fn read_dials(tab: BrowserTab) -> List<Int> {
  Dial.all.map(dial => tab.value(css("#dial-{dial.name}")).to_int() else panic("not a number"))
}

pub fn mail(tab: BrowserTab) {
  for button in ["Mail it", "Skip", "Keep tuning"] { tab.click(button) }
}

pub fn win_round(tab: BrowserTab, round: Int) {
  open_round(tab, round)
  set_dials(tab, loop_for(round))
  mail(tab)
}

pub fn clear_site_data(tab: BrowserTab, is_heard: Bool = true) {
  for area in [TabStorageArea.unsent, :local] {
    for key in tab.stored_keys(area) { tab.store(area, key, none, is_heard: is_heard) }
  }
}

// A plan or a postmark, as the page saves it.
pub fn saved_attempt(round: Str, dials: [Int], is_assisted: Bool = false) -> Text {
  names = ["aim", "speed", "exit_tick", "exit_place", "exit_angle", "exit_speed"]
  plan = List.filled_by(6, i => "\"{names[i]}\":{dials[i]}").join(",")
  "[\"{round}\",\{\"plan\":\{{plan}\},\"is_assisted\":{is_assisted}\}]"
}

pub fn saved_text(round: Str, drafts: [Text], best: [Text]) -> Text {
  "\{\"round\":\"{round}\",\"drafts\":[{drafts.join(",")}],\"best\":[{best.join(",")}]\}"
}

pub fn open_saved(text: Str) -> BrowserTab {
  tab = open_blank_tab()
  tab.store(:local, "progress", text)
  tab.visit("/")
  tab
}
