// The dials that the player has pinned, which nothing may move.
import json { Json }
import ./plan { Dial, Plan }

pub data Pins {
  aim: Bool,
  speed: Bool,
  exit_tick: Bool,
  exit_place: Bool,
  exit_angle: Bool,
  exit_speed: Bool,
}

pub Pins is Json

pub const no_pins = Pins {
  aim: false,
  speed: false,
  exit_tick: false,
  exit_place: false,
  exit_angle: false,
  exit_speed: false,
}

pub fn Pins.has(self, dial: Dial) -> Bool {
  match dial {
    :aim => @aim
    :speed => @speed
    :exit_tick => @exit_tick
    :exit_place => @exit_place
    :exit_angle => @exit_angle
    :exit_speed => @exit_speed
  }
}

pub fn Pins.toggled(self, dial: Dial) -> Pins {
  claim every other: Dial { (result.has(other) != @has(other)) == (other == dial) }

  match dial {
    :aim => Pins { ..self, aim: not @aim }
    :speed => Pins { ..self, speed: not @speed }
    :exit_tick => Pins { ..self, exit_tick: not @exit_tick }
    :exit_place => Pins { ..self, exit_place: not @exit_place }
    :exit_angle => Pins { ..self, exit_angle: not @exit_angle }
    :exit_speed => Pins { ..self, exit_speed: not @exit_speed }
  }
}

pub fn Pins.has_all_but(self, dial: Dial) -> Bool {
  Dial.all.all(other => @has(other) == (other != dial))
}

// Whether a change of plan leaves every pinned dial where it was.
pub fn Pins.allow(self, from: Plan, to: Plan) -> Bool {
  claim result == every dial: Dial {
    if @has(dial) { to.get(dial) == from.get(dial) }
  }

  @limit(from, to) == to
}

// As much of a change of plan as these pins allow.
pub fn Pins.limit(self, from: Plan, to: Plan) -> Plan {
  claim every dial: Dial {
    result.get(dial) == if @has(dial) { from.get(dial) } else { to.get(dial) }
  }

  Plan {
    aim: if @aim { from.aim } else { to.aim },
    speed: if @speed { from.speed } else { to.speed },
    exit_tick: if @exit_tick { from.exit_tick } else { to.exit_tick },
    exit_place: if @exit_place { from.exit_place } else { to.exit_place },
    exit_angle: if @exit_angle { from.exit_angle } else { to.exit_angle },
    exit_speed: if @exit_speed { from.exit_speed } else { to.exit_speed },
  }
}
