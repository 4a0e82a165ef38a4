// What the page has after its browser was killed. test/killed.mjs kills a real one.
import random
import test_tabs { BrowserTab, TabStorageArea, css, open_blank_tab, open_tab, wait }
import ./steps { open_round, read_dials, win_round }

with test_tabs

data Stored { area: TabStorageArea, key: Text, text: Text? }

fn all_stored(tab: BrowserTab) -> List<Stored> {
  [TabStorageArea.local, :unsent].flat_map(area => {
    tab.stored_keys(area).map(key => Stored { area, key, text: tab.stored(area, key) })
  })
}

// A kill takes every area back to what had reached the disk. Stet puts back `:unsent` alone, a
// moment after the page opens.
fn kill_and_reopen(tab: BrowserTab, on_disk: [Stored]) -> BrowserTab {
  wait(5s)
  newest = all_stored(tab)
  tab.close()
  wait(1s)

  reopened = open_blank_tab()
  for it in newest { reopened.store(it.area, it.key, none) }
  for it in on_disk { reopened.store(it.area, it.key, it.text) }
  reopened.visit("/")
  wait(100ms)
  for it in newest.filter(stored => stored.area == :unsent) {
    reopened.store(it.area, it.key, it.text)
  }

  reopened
}

// The open round, the album, and the first three rounds' settings and pins.
fn all_shown(tab: BrowserTab) -> (List<Text>, List<Text>, List<(List<Int>, Int)>) {
  (title, album) = (tab.texts(css(".room h2")), tab.texts(css("[role=tab]")))
  var plans = List<(List<Int>, Int)>()
  for round in 0..3 {
    open_round(tab, round)
    plans.push((read_dials(tab), tab.count(css(".pin[aria-pressed=true]"))))
  }

  (title, album, plans)
}

fn play_a_step(tab: BrowserTab, edit rng: random.Rng) {
  round = rng.below(3)
  open_round(tab, round)
  match rng.below(4) {
    0 => tab.click("Throw speed up")
    1 => tab.click("Pin Exit speed")
    2 => tab.click("Start over")
    else => {
      tab.click("Start over")
      win_round(tab, round)
    }
  }
}

test "wherever the disk had got to, the page comes back as one that was closed properly does" {
  set_time_limit(3m)
  (seed, steps_on_disk) = each((1, -1), (2, 0), (3, 2), (4, 3), (5, 5))
  (killed, closed) = (open_tab("/"), open_tab("/", browser: "another"))
  var killed_rng = random.new(seed), closed_rng = random.new(seed)
  var on_disk = List<Stored>()
  for step in 0..6 {
    if step == steps_on_disk { on_disk = all_stored(killed) }
    wait(1s)
    play_a_step(killed, edit killed_rng)
    play_a_step(closed, edit closed_rng)
  }

  closed.reload()
  expect all_shown(kill_and_reopen(killed, on_disk)) == all_shown(closed)
}
