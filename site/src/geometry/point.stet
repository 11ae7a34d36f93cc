// A place in the picture, with y pointing down.
pub data Point { x: F64 = 0.0, y: F64 = 0.0 }
pub Point is vector

pub fn Point.toward(self, other: Point, share: F64) -> Point { self + (other - self) * share }
pub fn Point.distance_to(self, other: Point) -> F64 { (@x - other.x).hypot(@y - other.y) }
pub fn Point.pair(self) -> Text { "{@x.to_fixed(1)} {@y.to_fixed(1)}" }

// The step of length 1 in a direction, which is in radians.
pub fn unit(heading: F64) -> Point { Point { x: heading.cos(), y: heading.sin() } }

// A place, and the way that something there is facing.
pub data Pose { at: Point, heading: F64 }

// The SVG transform for a thing that's drawn at the origin, facing right.
pub fn Pose.transform(self) -> Text {
  "translate({@at.pair()}) rotate({@heading.to_degrees().to_fixed(1)})"
}

pub fn path_through(points: [Point]) -> Text { "M" + points.map(it => it.pair()).join("L") }

// Goes from 0 to 1 as `share` does, but starts and stops gently.
pub fn ease(share: F64) -> F64 {
  part = share.clamp(0.0, 1.0)
  part * part * (3.0 - 2.0 * part)
}
