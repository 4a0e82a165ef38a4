// Compares the proposed exit with the one that the chute delivers.
import icons { Icon }
import ../game
import ../rules/chute { Crossing }
import ../rules/comparison { Gap, Gaps, Tolerance }
import ../rules/vector { Vector }
import ./shapes
import ./units
import ./wording

table Aspect | title: Str {
  time       | "Time"
  position   | "Position"
  velocity   | "Velocity"
}

// A gap that's just as large as its tolerance is drawn this far from the middle of its gauge.
const target_radius = 13.0

pub view Gauges() {
  live outcome = game.trial.outcome

  <section class.closed={@outcome.is_closed()} aria-label="Comparison">
    <p class="summary" role="status">{wording.summary(game.trial)}</p>
    <div class="gauges">
      for aspect in Aspect.all { <Gauge aspect={aspect}/> }
    </div>
    <p class="total">
      <span class="older">"Proposed exit"</span>
      <span class="younger">"Actual entry − 2 s"</span>
      <span
        class="end"
        tabindex="0"
        data-tip="The worst gap, as a share of what’s allowed. The loop closes at 100% or less."
      >
        "Mismatch " <strong class="mismatch">{wording.mismatch(@outcome)}</strong>
      </span>
    </p>
  </section>
}

view Gauge(aspect: Aspect) {
  live proposed = game.plan.proposed_exit()
  live is_within = game.trial.outcome is :delivered(_, gaps) and gap_in(aspect, gaps).is_within()

  <div class="gauge {aspect.name}" class.within={@is_within} role="group" aria-label={aspect.title}>
    <h3>
      {aspect.title} if @is_within { <Icon name={icons.check}/> }
    </h3>
    <svg viewBox="-56 -24 112 48" aria-hidden="true">
      <Target aspect={aspect}/>
      if game.trial.outcome is :delivered(exit, gaps) {
        spot = marker_spot(difference(aspect, exit, @proposed), gap_in(aspect, gaps))
        <circle class="marker" r="4" transform={shapes.moved_to(spot)}/>
      }
    </svg>
    <p class="older">{reading(aspect, @proposed)}</p>
    if game.trial.outcome is :delivered(exit, gaps) {
      <p class="younger">{reading(aspect, exit)}</p>
      <p class="gap">"{amount(aspect, gap_in(aspect, gaps).size)} off"</p>
    } else {
      <p class="younger">"no entry"</p>
      <p class="gap">"—"</p>
    }
    <p class="allowed">"{amount(aspect, allowance(aspect, game.room.tolerance))} allowed"</p>
  </div>
}

view Target(aspect: Aspect) {
  if aspect == :velocity {
    <circle class="target" r={target_radius}/>
    <path class="axis" d="M0 -22V22"/>
  } else {
    <rect class="target" x={-target_radius} y="-11" width={2.0 * target_radius} height="22" rx="3"/>
  }
  <path class="axis" d="M-52 0H52"/>
  <circle class="center" r="2.5"/>
}

// Outside the target the scale is squeezed, so that a large gap still fits and still moves.
fn marker_spot(direction: Vector, gap: Gap) -> Vector {
  share = F64(gap.size) / F64(gap.allowed)
  spot = direction.unit() * target_radius * (if share <= 1.0 { share } else { 1.0 + share.ln() })
  Vector(spot.x.clamp(-50.0, 50.0), spot.y.clamp(-19.0, 19.0))
}

table difference(aspect: Aspect, exit: Crossing, proposed: Crossing) -> Vector {
  :time     | _ | _ => Vector(F64(exit.tick - proposed.tick), 0.0)
  :position | _ | _ => Vector(F64(exit.place - proposed.place), 0.0)
  :velocity | _ | _ => Vector(F64(exit.forward - proposed.forward), F64(exit.sideways - proposed.sideways))
}

table gap_in(aspect: Aspect, gaps: Gaps) -> Gap {
  :time     | _ => gaps.time
  :position | _ => gaps.position
  :velocity | _ => gaps.velocity
}

table allowance(aspect: Aspect, tolerance: Tolerance) -> Int {
  :time     | _ => tolerance.time
  :position | _ => tolerance.position
  :velocity | _ => tolerance.velocity
}

table reading(aspect: Aspect, crossing: Crossing) -> Text {
  :time     | _ => units.seconds(crossing.tick)
  :position | _ => units.centimeters(crossing.place)
  :velocity | _ => units.velocity(crossing)
}

table amount(aspect: Aspect, size: Int) -> Text {
  :time     | _ => units.seconds(size)
  :position | _ => units.centimeters(size)
  :velocity | _ => units.speed(size)
}
