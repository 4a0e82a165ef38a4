import ./postmark { award }

// Players' browsers hold text like this, so it must go on being written and read just as it is.
const sample = `{"round":"front_counter","drafts":[`
  + `["express_lane",{"plan":{"aim":33,"speed":184,"exit_tick":27,"exit_place":-40,`
  + `"exit_angle":-137,"exit_speed":430},"pins":{"aim":false,"speed":true,"exit_tick":false,`
  + `"exit_place":false,"exit_angle":false,"exit_speed":false},"is_assisted":true}],`
  + `["front_counter",{"plan":{"aim":120,"speed":404,"exit_tick":50,"exit_place":21,`
  + `"exit_angle":11,"exit_speed":382},"is_assisted":false}]],"best":[`
  + `["front_counter",{"plan":{"aim":120,"speed":404,"exit_tick":-28,"exit_place":21,`
  + `"exit_angle":11,"exit_speed":382},"is_assisted":true}]]}`

test "the saved text has pins only where a dial is pinned, and reads back" {
  pinned = Draft {
    plan: Plan(33, 184, 27, -40, -137, 430),
    pins: no_pins.toggled(:speed),
    is_assisted: true,
  }

  unpinned = Draft { plan: Plan(120, 404, 50, 21, 11, 382) }
  mailed = Attempt { plan: Plan(120, 404, -28, 21, 11, 382), is_assisted: true }
  var progress = Progress()
  progress.keep_draft(:express_lane, pinned)
  progress.keep_draft(:front_counter, unpinned)
  progress.collect(award(:front_counter, mailed) else panic("the loop isn't closed"))

  expect write(progress) == sample
  expect read(sample) == some(progress)
}

test "an unknown field is skipped in a plan that has pins, and refused in one that hasn't" {
  expect read(sample.replace(`"pins":`, `"medals":3,"pins":`))
    == some(read(sample) else panic("unread"))
  expect read(sample.replace(`"is_assisted":false`, `"medals":3,"is_assisted":false`)) is none
}
