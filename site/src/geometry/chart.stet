// The chart that the river bends into. It flows from left to right, and rises with the first boat's
// lead over the second. Under it are the gates' numbers, and then a bar for each gain or loss.
import ../rules/duel { Stretch }
import ../rules/figure { Figure }
import ../rules/hundredths { second }
import ../rules/run { Section }
import ./point { Point, ease }
import ./river { Frame, River, pool_steps, steps_per_leg }

// The scale runs from the lead `low` to the lead `high`, with a line at every `tick`.
pub data Chart {
  frame: Frame,
  legs: Size,
  stretches: List<Stretch>,
  low: Int,
  high: Int,
  tick: Int,
}

// The room between the scale and each edge of the picture.
const left_margin = 96.0
const right_margin = 64.0
const top_margin = 84.0
const bottom_margin = 250.0

// How far the labels are from the picture's sides, and the top ones from its top.
pub const label_inset = 16.0
pub const heading_y = 24.0

// The grid goes this far above and below the scale.
const grid_above = 36.0
const grid_below = 62.0

// How far each kind of label is from the line or the buoy that it belongs to.
const legend_gap = 18.0
const tick_gap = 10.0
const axis_gap = 16.0
const lead_gap = 33.0

pub fn Chart.new(frame: Frame, legs: Size, take stretches: List<Stretch>) -> Chart {
  leads = stretches.map(stretch => stretch.lead.time)
  (least, most) = (min(leads.min() else 0, -1), max(leads.max() else 0, 1))
  tick = tick_for(most - least)
  Chart {
    frame,
    legs,
    stretches,
    tick,
    low: least.floor_div(tick) * tick,
    high: most.ceil_div(tick) * tick,
  }
}

// The smallest round time, from a tenth of a second up, that covers a range in seven steps.
fn tick_for(range: Int) -> Int {
  var power = 10
  loop {
    for tick in [power, 2 * power, 5 * power] {
      if 7 * tick >= range { return tick }
    }

    power *= 10
  }
}

fn Chart.bottom(self) -> F64 { @frame.height - bottom_margin }
fn Chart.leg_width(self) -> F64 { (@frame.width - left_margin - right_margin) / F64(@legs) }
pub fn Chart.x(self, gate: Int) -> F64 { left_margin + F64(gate) * @leg_width() }

pub fn Chart.y(self, lead: Int) -> F64 {
  top_margin + (@bottom() - top_margin) * F64(@high - lead) / F64(@high - @low)
}

pub const grid_top = top_margin - grid_above

pub fn Chart.grid_bottom(self) -> F64 { @bottom() + grid_below }
pub fn Chart.lower_legend_y(self) -> F64 { @grid_bottom() - legend_gap }
pub fn Chart.axis_y(self) -> F64 { @grid_bottom() + axis_gap }
pub fn Chart.tick_label_y(self, lead: Int) -> F64 { @y(lead) - tick_gap }

// A lead is written on the side of its buoy that's away from the level line.
pub fn lead_offset(lead: Figure) -> F64 {
  if lead.time < 0 { lead_gap } else { -lead_gap }
}

pub fn Chart.ticks(self) -> List<Int> {
  List.filled_by((@high - @low) / @tick + 1, i => @low + i * @tick)
}

// The river passes through the lead at each gate, and runs level after the last one that's known.
pub fn Chart.river(self) -> River {
  steps = steps_per_leg(@legs)
  var points: List<Point> = [Point { x: -30.0, y: @y(0) }]
  flow(edit points, @x(0), @y(0), pool_steps)
  for stretch in @stretches {
    flow(edit points, @x(stretch.to), @y(stretch.lead.time), (stretch.to - stretch.from) * steps)
  }

  level = points[points.size - 1].y
  flow(edit points, @x(@legs), level, (@legs - @last_gate_with_lead()) * steps)
  flow(edit points, @frame.width + 10.0, level, pool_steps)
  River { points, legs: @legs, width: (@leg_width() * 0.5).clamp(20.0, 36.0) }
}

// The last gate where both boats have a time, which may be short of the last that is timed.
pub fn Chart.last_gate_with_lead(self) -> Size { @stretches.last()?.to else 0 }

// How wide a leg has to be for each of the axis's labels.
const room_for_words = 45.0
const room_for_every_number = 24.0
const room_beside_finish = 18.0

pub fn Chart.axis_label(self, gate: Int) -> Text {
  room = @leg_width()
  if gate == 0 {
    return if room > room_for_words { "Start" } else { "S" }
  }

  if gate == @legs {
    return if room > room_for_words { "Finish" } else { "F" }
  }

  // The last gate's number would touch the finish's letter.
  if room < room_beside_finish and gate == @legs - 1 { return "" }
  if room > room_for_every_number or gate % 2 == 0 { "{gate}" } else { "" }
}

const character_width = 8.5
const room_for_ordinary_figure = 50.0
const gap_between_figures = 3.0

fn width_of(figure: Figure) -> F64 { character_width * F64(figure.signed().char_count()) }

// A figure with "≈" may need more room than an ordinary one.
pub fn Chart.has_room_for_figures(self, sections: [Section]) -> Bool {
  estimates = @stretches.flat_map(it => [it.lead, it.gained]).filter(it => it.is_estimate)
  sections.all(section => {
    room = @leg_width() * F64(section.to - section.from)
    room > room_for_ordinary_figure
      and estimates.all(figure => room > width_of(figure) + gap_between_figures)
  })
}

// The bars stand on a line this far up from the picture's edge. Everything about them is measured
// down from that line.
const bar_line_height = 66.0
pub const caption_y = -72.0
pub const cut_note_y = -36.0
pub const line_spacing = 18.0

pub fn Chart.bar_line_y(self) -> F64 { @frame.height - bar_line_height }

// A touch or two and a slow line cost no more than this, so a bar of this size is never cut short.
const ordinary_gain = 6 * second

// The gain that has a bar of the full height. Any larger one would be over ten times as tall as
// another, and is cut short.
fn Chart.full_bar(self) -> Int {
  sizes = @stretches.map(stretch => stretch.gained.time.abs()).filter(size => size > 0).sorted()
  smallest = sizes.first() else return 1
  whole = sizes.count(size => size <= max(ordinary_gain, 10 * smallest))

  // A bar that's cut still stands above all the whole ones.
  min((sizes[whole - 1] * 5).ceil_div(4), sizes[sizes.size - 1])
}

// `cut` is the path of a slash across a bar that's cut short. `placement` is its figure's
// transform, and `squeezed_to` is the length of a figure that would otherwise be too long.
pub data Bar {
  key gate: Size,
  gained: Figure,
  corner: Point,
  width: F64,
  height: F64,
  cut: Text?,
  placement: Text,
  squeezed_to: F64?,
}

const full_bar_height = 38.0
const bar_inset = 3.0
const gain_gap = 13.0

// A figure that stands on end has this much room between the line and the caption or the edge.
const room_on_end = 60.0

pub fn Chart.bars(self, has_room_for_figures: Bool) -> List<Bar> {
  full = @full_bar()
  @stretches.map(stretch => @bar(stretch, full, has_room_for_figures))
}

fn Chart.bar(self, stretch: Stretch, full: Int, has_room: Bool) -> Bar {
  gained = stretch.gained
  (left, span) = (@x(stretch.from), @x(stretch.to) - @x(stretch.from))
  height = full_bar_height * F64(min(gained.time.abs(), full)) / F64(full)
  way = if gained.time < 0 { 1.0 } else { -1.0 }

  // A figure that's wider than its bar stands on end, on the empty side of the line.
  middle = left + span / 2.0
  placement = if has_room {
    "translate({middle} {way * (height + gain_gap)})"
  } else {
    "translate({middle} {-way * room_on_end / 2.0}) rotate(-90)"
  }

  Bar {
    gate: stretch.to,
    gained,
    corner: Point { x: left + bar_inset, y: min(way * height, 0.0) },
    width: span - 2.0 * bar_inset,
    height,
    cut: if gained.time.abs() > full { some(slash(left, span, way * height)) } else { none },
    placement,
    squeezed_to: if not has_room and width_of(gained) > room_on_end { room_on_end } else { none },
  }
}

// The slash crosses a bar at this share of its height, and sticks out a little at each side.
const slash_share = 0.65
const slash_inset = 2.0
const slash_rise = 8.0

fn slash(left: F64, span: F64, tip: F64) -> Text {
  start = Point { x: left + slash_inset, y: tip * slash_share + slash_rise / 2.0 }
  "M{start.x} {start.y}l{span - 2.0 * slash_inset} {-slash_rise}"
}

// The position of the stretch that ends nearest to `x`.
pub fn Chart.stretch_near(self, x: F64) -> Int? {
  @stretches.find_min_by(stretch => (@x(stretch.to) - x).abs())
}

// Adds an S-bend, which never overshoots and so never shows a lead that nobody had.
fn flow(edit points: List<Point>, x: F64, y: F64, steps: Int) {
  from = points[points.size - 1]
  for step in 1..=steps {
    share = F64(step) / F64(steps)
    points.push(Point { x: from.x + (x - from.x) * share, y: from.y + (y - from.y) * ease(share) })
  }
}
