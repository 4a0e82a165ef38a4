// The six numbers that the player chooses.
import json { Json }
import ./chute { Crossing }
import ./rounding
import ./vector { Vector }

// A setting is a whole number of its dial's steps, whose size is given by `Unit`. Angles go
// clockwise.
pub type Aim = Int where -400 <= it <= 400
pub type Speed = Int where 60 <= it <= 600
pub type ExitTick = Int where -200 <= it <= 300
pub type ExitPlace = Int where -90 <= it <= 90
pub type ExitAngle = Int where -700 <= it <= 700

pub data Plan {
  aim: Aim,
  speed: Speed,
  exit_tick: ExitTick,
  exit_place: ExitPlace,
  exit_angle: ExitAngle,
  exit_speed: Speed,
}

pub Plan is Json

pub fn Plan.new(
  aim: Aim,
  speed: Speed,
  exit_tick: ExitTick,
  exit_place: ExitPlace,
  exit_angle: ExitAngle,
  exit_speed: Speed,
) -> Plan {
  Plan { aim, speed, exit_tick, exit_place, exit_angle, exit_speed }
}

// What a dial measures. `symbol` is as it follows a figure, and one step of the dial changes the
// last of the figure's decimal `places`.
pub table Unit         | symbol: Str | places: u8 {
  degrees              | "°"         | 1
  centimeters_a_second | " cm/s"     | 0
  seconds              | " s"        | 2
  centimeters          | " cm"       | 0
}

const steps_per_unit = Unit.all.map(unit => F64(10.pow(Int(unit.places))))

pub fn Unit.from_steps(self, steps: Int) -> F64 { F64(steps) / steps_per_unit[Int(self)] }

pub fn Unit.nearest_steps(self, amount: F64) -> Int {
  rounding.nearest(amount * steps_per_unit[Int(self)])
}

pub table Dial | low: Int | high: Int | unit: Unit {
  aim          | -400     | 400       | :degrees
  speed        | 60       | 600       | :centimeters_a_second
  exit_tick    | -200     | 300       | :seconds
  exit_place   | -90      | 90        | :centimeters
  exit_angle   | -700     | 700       | :degrees
  exit_speed   | 60       | 600       | :centimeters_a_second
}

pub fn Plan.get(self, dial: Dial) -> Int {
  match dial {
    :aim => @aim
    :speed => @speed
    :exit_tick => @exit_tick
    :exit_place => @exit_place
    :exit_angle => @exit_angle
    :exit_speed => @exit_speed
  }
}

// This plan with one dial turned to `value`, or as near to it as the dial goes.
pub fn Plan.turned(self, dial: Dial, value: Int) -> Plan {
  claim result.get(dial) == value.clamp(dial.low, dial.high)
  claim every other: Dial { other == dial or result.get(other) == @get(other) }

  setting = value.clamp(dial.low, dial.high)
  match dial {
    :aim => Plan { ..self, aim: setting }
    :speed => Plan { ..self, speed: setting }
    :exit_tick => Plan { ..self, exit_tick: setting }
    :exit_place => Plan { ..self, exit_place: setting }
    :exit_angle => Plan { ..self, exit_angle: setting }
    :exit_speed => Plan { ..self, exit_speed: setting }
  }
}

pub fn Plan.nudged(self, dial: Dial, steps: Int) -> Plan { @turned(dial, @get(dial) + steps) }

pub fn Plan.proposed_exit(self) -> Crossing {
  claim result.tick == @exit_tick and result.place == 10 * @exit_place

  velocity = Vector(F64(@exit_speed), 0.0).turned(Unit.degrees.from_steps(@exit_angle))
  Crossing {
    tick: @exit_tick,
    place: @exit_place * 10,
    forward: chute.millimeters(velocity.x),
    sideways: chute.millimeters(velocity.y),
  }
}
