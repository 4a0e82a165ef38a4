// The seven puzzles. The early ones begin with most of their dials already right.
import json { Json }
import ./chute { inlet, outlet }
import ./comparison { Tolerance }
import ./floor { Bumper }
import ./plan { Plan }
import ./room { Room }
import ./vector { Vector }

pub data Puzzle { hint: Text, room: Room, first_plan: Plan, known_loop: Plan }

pub table Round    | title: Str         | puzzle: Puzzle {
  front_counter    | "Front Counter"    | front_counter
  express_lane     | "Express Lane"     | express_lane
  return_to_sender | "Return to Sender" | return_to_sender
  early_delivery   | "Early Delivery"   | early_delivery
  forwarding       | "Forwarding"       | forwarding
  pillar_box       | "Pillar Box"       | pillar_box
  dead_letters     | "Dead Letters"     | dead_letters
}

pub Round is Json

pub fn Round.number(self) -> Int { Int(self) + 1 }
pub fn Round.next(self) -> Round? { Round.all.get(Int(self) + 1) }

const lenient = Tolerance { position: 350, velocity: 800, time: 20 }
const standard = Tolerance { position: 250, velocity: 600, time: 15 }
const strict = Tolerance { position: 200, velocity: 400, time: 10 }

const front_counter = Puzzle {
  hint: "The red parcel needs a knock from its older, blue self, who is running late. "
    + "Change the exit time until the loop closes.",
  room: Room {
    counter: Vector(790.0, 330.0),
    facing: heading(165.0),
    outlet: outlet(:left, 360.0),
    inlet: inlet(:top, 450.0),
    tolerance: lenient,
  },
  first_plan: Plan(120, 404, 50, 21, 11, 382),
  known_loop: Plan(120, 404, -28, 21, 11, 382),
}

const express_lane = Puzzle {
  hint: "The older self is right on schedule. Drag the red arrow, so that your throw "
    + "gets in its way.",
  room: Room {
    counter: Vector(470.0, 470.0),
    facing: heading(-95.0),
    outlet: outlet(:left, 370.0),
    inlet: inlet(:right, 170.0),
    tolerance: lenient,
  },
  first_plan: Plan(-250, 330, 27, -40, -137, 430),
  known_loop: Plan(33, 184, 27, -40, -137, 430),
}

const return_to_sender = Puzzle {
  hint: "This throw is fine. Drag the blue arrow, so that the older self knocks it back "
    + "along the pale lane.",
  room: Room {
    counter: Vector(110.0, 110.0),
    facing: heading(10.0),
    outlet: outlet(:right, 150.0),
    inlet: inlet(:left, 410.0),
    bumpers: [rail(0.0, 250.0, 220.0, 250.0)],
    tolerance: lenient,
  },
  first_plan: Plan(76, 158, 152, 44, 100, 300),
  known_loop: Plan(76, 158, 152, 44, -166, 441),
}

const early_delivery = Puzzle {
  hint: "It’s ten meters from mouth to mouth, and there are two seconds to cover them. "
    + "The older self may have to set off before you throw.",
  room: Room {
    counter: Vector(600.0, 70.0),
    facing: heading(88.0),
    outlet: outlet(:top, 170.0),
    inlet: inlet(:right, 310.0),
    bumpers: [rail(50.0, 255.0, 240.0, 445.0)],
    tolerance: standard,
  },
  first_plan: Plan(38, 302, 60, -10, -3, 320),
  known_loop: Plan(38, 302, -61, -10, -3, 501),
}

const forwarding = Puzzle {
  hint: "Turn the older self until the pale lane bounces off the long rail and runs "
    + "back beside it. Then throw to meet it there.",
  room: Room {
    counter: Vector(80.0, 340.0),
    facing: heading(-62.0),
    outlet: outlet(:top, 300.0),
    inlet: inlet(:top, 700.0),
    bumpers: [rail(250.0, 450.0, 650.0, 450.0), rail(480.0, 0.0, 480.0, 160.0)],
    tolerance: standard,
  },
  first_plan: Plan(100, 220, 94, -49, 100, 400),
  known_loop: Plan(208, 262, 94, -49, 269, 423),
}

const pillar_box = Puzzle {
  hint: "Glance the older self off the pillar and into the pale lane. A centimeter goes "
    + "a long way on a curve.",
  room: Room {
    counter: Vector(380.0, 470.0),
    facing: heading(-99.0),
    outlet: outlet(:bottom, 680.0),
    inlet: inlet(:left, 240.0),
    bumpers: [pillar(760.0, 140.0, 80.0), rail(540.0, 360.0, 540.0, 540.0)],
    tolerance: standard,
  },
  first_plan: Plan(0, 250, 0, 45, 0, 400),
  known_loop: Plan(-298, 150, 45, 8, -10, 476),
}

const dead_letters = Puzzle {
  hint: "Two rails, one narrow gap and the strictest inspector in the building. There’s "
    + "more than one way round.",
  room: Room {
    counter: Vector(800.0, 370.0),
    facing: heading(164.0),
    outlet: outlet(:left, 130.0),
    inlet: inlet(:left, 410.0),
    bumpers: [rail(300.0, 0.0, 480.0, 180.0), rail(480.0, 360.0, 300.0, 540.0)],
    tolerance: strict,
  },
  first_plan: Plan(0, 300, 0, 0, 0, 300),
  known_loop: Plan(305, 437, 66, 13, 119, 394),
}

// The direction that's this many degrees clockwise from the right.
fn heading(degrees: F64) -> Vector { Vector(1.0, 0.0).turned(degrees) }

fn rail(x1: F64, y1: F64, x2: F64, y2: F64) -> Bumper {
  Bumper { from: Vector(x1, y1), to: Vector(x2, y2) }
}

fn pillar(x: F64, y: F64, radius: F64) -> Bumper {
  Bumper { from: Vector(x, y), to: Vector(x, y), radius }
}
