// The steps and questions that the page's tests share. Rounds are counted from 1, as they are on
// the page, and a plan's settings are in the order of the sliders, and in each dial's own steps.
import test_tabs { BrowserTab, TabStorageArea, css, open_blank_tab, open_tab }
import ./rules/plan { Dial, Plan }

pub const note = css(".note")
pub const stage = css(".stage")

// Settings that close a round's loop.
pub table loop_for(round: Int) -> List<Int> {
  1    => [120, 404, -28, 21, 11, 382]
  2    => [33, 184, 27, -40, -137, 430]
  3    => [76, 158, 152, 44, -166, 441]
  else => panic("only the first three rounds' loops are written out")
}

pub fn settings_of(plan: Plan) -> List<Int> { Dial.all.map(dial => plan.get(dial)) }

// Each of the next four opens the page in a new tab.
pub fn visit_round(round: Int) -> BrowserTab {
  tab = open_tab("/")
  open_round(tab, round)
  tab
}

pub fn open_plan(round: Int, settings: [Int]) -> BrowserTab {
  tab = visit_round(round)
  set_dials(tab, settings)
  tab
}

// In Express Lane, this throws straight up from (470, 470) at 150 cm/s, and lets the older self out
// straight across from (0, 320). At 410 cm/s it hits squarely, a second after the throw. The parcel
// leaves at (410, -150), which is 437 cm/s at -20.1 degrees, and takes 1.05 s over the last 430 cm.
// By then it has climbed 157.3 cm, and is 7.3 above the middle of the mouth.
pub fn plan_square_hit() -> BrowserTab { open_plan(2, [50, 150, 0, -50, 0, 410]) }

pub fn open_saved(text: Str) -> BrowserTab {
  tab = open_blank_tab()
  tab.store(:local, "progress", text)
  tab.visit("/")
  tab
}

// This goes by the round's place, since its name changes once it has a postmark.
pub fn open_round(tab: BrowserTab, round: Int) { tab.click(css("[role=tab]:nth-of-type({round})")) }

pub fn set_dials(tab: BrowserTab, settings: [Int]) {
  names = ["Throw angle", "Throw speed", "Exit time", "Exit position", "Exit angle", "Exit speed"]
  for i, name in names { tab.type(name, "{settings[i]}") }
}

// Types over a dial's figure.
pub fn enter(tab: BrowserTab, dial_name: Str, text: Str) {
  tab.type("{dial_name} setting", text)
  tab.press("enter")
}

// Clicks wherever the pointer is, without moving it.
pub fn click_in_place(tab: BrowserTab) {
  tab.pointer_down()
  tab.pointer_up()
}

// Goes straight to the verdict. If that's a postmark, its dialog is left open.
pub fn mail(tab: BrowserTab) {
  tab.click("Mail it")
  tab.click("Skip")
}

// The first round's loop closes with an exit at about tick -28.
pub fn mail_with_exit_at(tab: BrowserTab, tick: Int) {
  tab.type("Exit time", "{tick}")
  mail(tab)
}

// Mails a loop that's already closed, and puts away its postmark's dialog.
pub fn earn_postmark(tab: BrowserTab) {
  mail(tab)
  tab.click("Keep tuning")
}

pub fn win_round(tab: BrowserTab, round: Int) {
  open_round(tab, round)
  set_dials(tab, loop_for(round))
  earn_postmark(tab)
}

pub fn read_dials(tab: BrowserTab) -> List<Int> {
  Dial.all.map(dial => tab.value(css("#dial-{dial.name}")).to_int() else panic("not a number"))
}

// The figures beside the sliders.
pub fn figures(tab: BrowserTab) -> List<Text> {
  Dial.all.map(dial => tab.value(css(".{dial.name} .setting")))
}

// The names of the dials that are pinned.
pub fn pinned(tab: BrowserTab) -> List<Text> { tab.texts(css(".pin[aria-pressed=true] + label")) }

// It's none unless the parcel goes in.
pub fn mismatch_percent(tab: BrowserTab) -> Int? {
  tab.texts(css(".mismatch"))[0].replace("%", "").to_int()
}

pub const failed_save_warning = "Your changes couldn't be saved on this device."

pub fn warns_of_failed_save(tab: BrowserTab) -> Bool {
  tab.has_text(css("body"), failed_save_warning)
}

pub fn warns_of_damage(tab: BrowserTab) -> Bool {
  tab.is_visible("Some of your saved progress couldn't be read.")
}

pub fn stored_text(tab: BrowserTab) -> Text {
  tab.stored(:local, "progress") else panic("nothing was saved")
}

pub fn clear_site_data(tab: BrowserTab, is_heard: Bool = true) {
  for area in [TabStorageArea.unsent, :local] {
    for key in tab.stored_keys(area) { tab.store(area, key, none, is_heard: is_heard) }
  }
}

// A plan or a postmark, as the page saves it.
pub fn saved_attempt(round: Str, dials: [Int], is_assisted: Bool = false) -> Text {
  names = ["aim", "speed", "exit_tick", "exit_place", "exit_angle", "exit_speed"]
  plan = List.filled_by(6, i => "\"{names[i]}\":{dials[i]}").join(",")
  "[\"{round}\",\{\"plan\":\{{plan}\},\"is_assisted\":{is_assisted}\}]"
}

pub fn saved_text(round: Str, drafts: [Text], best: [Text]) -> Text {
  "\{\"round\":\"{round}\",\"drafts\":[{drafts.join(",")}],\"best\":[{best.join(",")}]\}"
}
