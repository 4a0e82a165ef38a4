// Text for the attributes of SVG shapes.
import ../rules/vector { Vector }

pub fn point(at: Vector) -> Text { "{at.x.round_to(1) + 0.0} {at.y.round_to(1) + 0.0}" }

pub fn line_through(points: [Vector]) -> Text { "M" + points.map(point).join(" L") }

pub fn moved_to(at: Vector) -> Text { "translate({point(at)})" }

// Places a drawing that was made at the origin, facing right.
pub fn placed(at: Vector, facing: Vector) -> Text {
  "{moved_to(at)} rotate({facing.degrees_from(Vector(1.0, 0.0)).round_to(1)})"
}
