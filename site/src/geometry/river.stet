// The river's shape. It isn't a map: the gates are evenly spaced along an invented meander.
import math { pi }
import ./point { Point, Pose, unit }

// The picture is wide on most screens. On a phone it's tall, and the river runs down it.
pub table Frame | width: F64 | height: F64 | bends: F64 {
  wide          | 1200.0     | 640.0       | 5.0
  tall          | 600.0      | 840.0       | 3.0
}

// The part of the picture that's seen when zoomed in on a place. It never goes past an edge.
pub fn Frame.view_box(self, focus: Point, zoom: F64) -> Text {
  size = Point { x: @width / zoom, y: @height / zoom }
  corner = Point {
    x: (focus.x - size.x / 2.0).clamp(0.0, @width - size.x),
    y: (focus.y - size.y / 2.0).clamp(0.0, @height - size.y),
  }

  "{corner.pair()} {size.pair()}"
}

// The middle of the river is a line of points. There are this many above the start and again below
// the finish, and between those every gate falls exactly on one.
pub const pool_steps = 26

pub fn steps_per_leg(legs: Size) -> Int { 300.ceil_div(legs) }

pub data River { points: List<Point>, legs: Size, width: F64 }

// The room that's left between the outside of a bend and the edge of the picture.
const margin = 108.0

pub fn River.meandering(frame: Frame, legs: Size) -> River {
  curve = wander(frame.bends, legs * steps_per_leg(legs) + 2 * pool_steps)
  points = match frame {
    :wide => fitted(curve, frame.width, frame.height)
    :tall => fitted(curve, frame.height, frame.width).map(it => Point { x: it.y, y: it.x })
  }

  River { points, legs, width: 108.0 }
}

// A real river's heading swings like a sine wave. The second wave keeps the bends from matching.
fn wander(bends: F64, steps: Int) -> List<Point> {
  var at = Point {}, points = List<Point>()
  for step in 0..=steps {
    points.push(at)
    phase = pi * bends * F64(step) / F64(steps)
    at += unit(1.6 * phase.sin() + 0.14 * (phase * 1.7 + 2.0).sin())
  }

  points
}

// Stretches a curve to run off both ends of the picture, and to fill its breadth.
fn fitted(curve: [Point], length: F64, breadth: F64) -> List<Point> {
  heights = curve.map(it => it.y)
  (top, bottom) = (heights.min() else 0.0, heights.max() else 0.0)
  end = curve[curve.size - 1].x
  curve.map(it => Point {
    x: it.x / end * (length + 10.0) - 20.0,
    y: margin + (it.y - top) / (bottom - top) * (breadth - 2.0 * margin),
  })
}

// How far along the line of points it is to a place on the course. `progress` counts legs, so
// 0 is the start and 1 is the first gate.
pub fn River.step_at(self, progress: F64) -> F64 {
  F64(pool_steps) + progress * F64(steps_per_leg(@legs))
}

// Faces downstream. `across` is in river widths from the middle, so the banks are at ±0.5.
pub fn River.pose(self, step: F64, across: F64 = 0.0) -> Pose {
  flow = @middle(step + 0.5) - @middle(step - 0.5)
  heading = flow.y.atan2(flow.x)
  Pose { at: @middle(step) + unit(heading + pi / 2.0) * (across * @width), heading }
}

// Gate 0 is the start, and the finish comes after the last gate.
pub fn River.at_gate(self, gate: Int, across: F64 = 0.0) -> Pose {
  @pose(@step_at(F64(gate)), across: across)
}

// A place beside a gate, on whichever bank is further from the picture's edge.
pub fn River.beside(self, gate: Int, across: F64) -> Point {
  center = @points[0].toward(@points[@points.size - 1], 0.5)
  (left, right) = (@at_gate(gate, across: -across).at, @at_gate(gate, across: across).at)
  if left.distance_to(center) < right.distance_to(center) { left } else { right }
}

fn River.middle(self, step: F64) -> Point {
  before = step.floor().to_int_clamped(0, @points.size - 2)
  @points[before].toward(@points[before + 1], step - F64(before))
}

// A line down the river from one step to another, at a fixed distance from its middle.
pub fn River.line(self, from: F64, to: F64, across: F64 = 0.0) -> List<Point> {
  steps = (to - from).ceil().to_int_clamped(1, @points.size)
  List.filled_by(steps + 1, i => @pose(from + (to - from) * F64(i) / F64(steps), across: across).at)
}

// The shape that's partway to another. The river of a different course has nothing to bend from.
pub fn River.toward(self, other: River, share: F64) -> River {
  if @legs != other.legs { return other }
  River {
    points: List.filled_by(@points.size, i => @points[i].toward(other.points[i], share)),
    legs: @legs,
    width: @width + (other.width - @width) * share,
  }
}
