// The chart that the river bends into. It flows from left to right, and rises with the first boat's
// lead over the second.
import ../rules/duel { Stretch }
import ../rules/hundredths { second }
import ./point { Point, ease }
import ./river { Frame, River, pool_steps, steps_per_leg }

// The scale runs from the lead `low` to the lead `high`, with a line at every `tick`.
pub data Chart {
  frame: Frame,
  legs: Size,
  stretches: List<Stretch>,
  low: Int,
  high: Int,
  tick: Int,
}

pub const left = 96.0
pub const top = 84.0

pub fn Chart.new(frame: Frame, legs: Size, take stretches: List<Stretch>) -> Chart {
  leads = stretches.map(stretch => stretch.lead.time)
  (least, most) = (min(leads.min() else 0, -1), max(leads.max() else 0, 1))
  tick = tick_for(most - least)
  Chart {
    frame,
    legs,
    stretches,
    tick,
    low: least.floor_div(tick) * tick,
    high: most.ceil_div(tick) * tick,
  }
}

// The smallest round time, from a tenth of a second up, that covers a range in seven steps.
fn tick_for(range: Int) -> Int {
  var power = 10
  loop {
    for tick in [power, 2 * power, 5 * power] {
      if 7 * tick >= range { return tick }
    }

    power *= 10
  }
}

pub fn Chart.bottom(self) -> F64 { @frame.height - 250.0 }
pub fn Chart.leg_width(self) -> F64 { (@frame.width - left - 64.0) / F64(@legs) }
pub fn Chart.x(self, gate: Int) -> F64 { left + F64(gate) * @leg_width() }

pub fn Chart.y(self, lead: Int) -> F64 {
  top + (@bottom() - top) * F64(@high - lead) / F64(@high - @low)
}

pub fn Chart.ticks(self) -> List<Int> {
  List.filled_by((@high - @low) / @tick + 1, i => @low + i * @tick)
}

// The river passes through the lead at each gate, and runs level after the last one that's known.
pub fn Chart.river(self) -> River {
  steps = steps_per_leg(@legs)
  var points: List<Point> = [Point { x: -30.0, y: @y(0) }]
  flow(edit points, @x(0), @y(0), pool_steps)
  for stretch in @stretches {
    flow(edit points, @x(stretch.to), @y(stretch.lead.time), (stretch.to - stretch.from) * steps)
  }

  level = points[points.size - 1].y
  flow(edit points, @x(@legs), level, (@legs - @last_gate_with_lead()) * steps)
  flow(edit points, @frame.width + 10.0, level, pool_steps)
  River { points, legs: @legs, width: (@leg_width() * 0.5).clamp(20.0, 36.0) }
}

// The last gate where both boats have a time, which may be short of the last that is timed.
pub fn Chart.last_gate_with_lead(self) -> Size { @stretches.last()?.to else 0 }

// A touch or two and a slow line cost no more than this, so a bar of this size is never cut short.
const ordinary_gain = 6 * second

// The gain that has a bar of the full height. Any larger one would be over ten times as tall as
// another, and is cut short.
pub fn Chart.full_bar(self) -> Int {
  sizes = @stretches.map(stretch => stretch.gained.time.abs()).filter(size => size > 0).sorted()
  smallest = sizes.first() else return 1
  whole = sizes.count(size => size <= max(ordinary_gain, 10 * smallest))

  // A bar that's cut still stands above all the whole ones.
  min((sizes[whole - 1] * 5).ceil_div(4), sizes[sizes.size - 1])
}

// The position of the stretch that ends nearest to `x`.
pub fn Chart.stretch_near(self, x: F64) -> Int? {
  @stretches.find_min_by(stretch => (@x(stretch.to) - x).abs())
}

// Adds an S-bend, which never overshoots and so never shows a lead that nobody had.
fn flow(edit points: List<Point>, x: F64, y: F64, steps: Int) {
  from = points[points.size - 1]
  for step in 1..=steps {
    share = F64(step) / F64(steps)
    points.push(Point { x: from.x + (x - from.x) * share, y: from.y + (y - from.y) * ease(share) })
  }
}
