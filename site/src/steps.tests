// Steps that several of the page's tests take.
import test_tabs { BrowserTab, TabStorageArea, css, open_blank_tab, open_tab }
import ./rules/plan { Dial }

// In Express Lane, this throws straight up from (470, 470) at 150 cm/s, and lets the older self out
// straight across from (0, 320). At 410 cm/s it hits squarely, a second after the throw. The parcel
// leaves at (410, -150), which is 437 cm/s at -20.1 degrees, and takes 1.05 s over the last 430 cm.
// By then it has climbed 157.3 cm, and is 7.3 above the middle of the mouth.
pub fn plan_square_hit() -> BrowserTab {
  tab = open_tab("/")
  tab.click("Round 2")
  tab.type("Throw angle", "50")
  tab.type("Throw speed", "150")
  tab.type("Exit time", "0")
  tab.type("Exit position", "-50")
  tab.type("Exit angle", "0")
  tab.type("Exit speed", "410")
  tab
}

// The settings are in the order of the sliders, and in their own units.
pub fn set_dials(tab: BrowserTab, settings: [Int]) {
  names = ["Throw angle", "Throw speed", "Exit time", "Exit position", "Exit angle", "Exit speed"]
  for i, name in names { tab.type(name, "{settings[i]}") }
}

// The figures beside the sliders.
pub fn figures(tab: BrowserTab) -> List<Text> {
  Dial.all.map(dial => tab.value(css(".{dial.name} .setting")))
}

pub fn enter(tab: BrowserTab, dial_name: Str, text: Str) {
  tab.type("{dial_name} setting", text)
  tab.press("enter")
}

pub fn open_plan(round: Int, settings: [Int]) -> BrowserTab {
  tab = open_tab("/")
  tab.click("Round {round}")
  set_dials(tab, settings)
  tab
}

// The first round's loop closes with an exit at about tick -28.
pub fn mail_with_exit_at(tab: BrowserTab, tick: Int) {
  tab.type("Exit time", "{tick}")
  tab.click("Mail it")
  tab.click("Skip")
}

// These close rounds 1 to 3.
pub const loops: List<List<Int>> = [
  [120, 404, -28, 21, 11, 382],
  [33, 184, 27, -40, -137, 430],
  [76, 158, 152, 44, -166, 441],
]

// Rounds are counted from 0 here. A round's name changes once it has a postmark.
pub fn open_round(tab: BrowserTab, index: Int) {
  tab.click(css("[role=tab]:nth-of-type({index + 1})"))
}

pub fn read_dials(tab: BrowserTab) -> List<Int> {
  Dial.all.map(dial => tab.value(css("#dial-{dial.name}")).to_int() else panic("not a number"))
}

pub fn mail(tab: BrowserTab) {
  for button in ["Mail it", "Skip", "Keep tuning"] { tab.click(button) }
}

pub fn win_round(tab: BrowserTab, index: Int) {
  open_round(tab, index)
  set_dials(tab, loops[index])
  mail(tab)
}

pub fn clear_site_data(tab: BrowserTab, is_heard: Bool = true) {
  for area in [TabStorageArea.unsent, :local] {
    for key in tab.stored_keys(area) { tab.store(area, key, none, is_heard: is_heard) }
  }
}

// A plan or a postmark, as the page saves it.
pub fn saved_attempt(round: Str, dials: [Int], is_assisted: Bool = false) -> Text {
  names = ["aim", "speed", "exit_tick", "exit_place", "exit_angle", "exit_speed"]
  plan = List.filled_by(6, i => "\"{names[i]}\":{dials[i]}").join(",")
  "[\"{round}\",\{\"plan\":\{{plan}\},\"is_assisted\":{is_assisted}\}]"
}

pub fn saved_text(round: Str, drafts: [Text], best: [Text]) -> Text {
  "\{\"round\":\"{round}\",\"drafts\":[{drafts.join(",")}],\"best\":[{best.join(",")}]\}"
}

pub fn open_saved(text: Str) -> BrowserTab {
  tab = open_blank_tab()
  tab.store(:local, "progress", text)
  tab.visit("/")
  tab
}
