// What's drawn round the river once it has bent into a chart.
import ../geometry/chart { Chart, top }
import ../geometry/point { path_through }
import ../geometry/river { River }
import ../rules/duel { Stretch }
import ../rules/figure { Figure }
import ../rules/fleet { Boat }
import ../rules/hundredths { show_short, show_signed }
import ../rules/roster { match_key }
import ../state/selection { HeadToHead }
import ./about { About, signed, spoken }
import ./paint { paint_of }
import ./words { mark_name }

// The color of whichever boat a difference favors.
fn favored(pair: HeadToHead, difference: Int) -> HtmlName {
  if difference == 0 { return "level" }
  paint_of(if difference > 0 { pair.first.crew } else { pair.second.crew })
}

// Two runs by one paddler are told apart by their boats' numbers.
fn name_in(pair: HeadToHead, boat: Boat) -> Text {
  is_one_name = match_key(pair.first.name) == match_key(pair.second.name)
  match boat.crew {
    :paddler(number) if is_one_name => "{boat.name} (boat {number})"
    else => boat.name
  }
}

// This goes under the water.
pub view Grid(chart: Chart, pair: HeadToHead) {
  live level = chart.y(0)
  live floor = chart.bottom() + 62.0

  <g class="grid">
    <g class={paint_of(pair.first.crew)}>
      <rect class="side" width={chart.frame.width} height={@level}/>
      <text class="legend" x="16" y="24">"↑ {name_in(pair, pair.first)} ahead"</text>
    </g>
    <g class={paint_of(pair.second.crew)}>
      <rect class="side" y={@level} width={chart.frame.width} height={@floor - @level}/>
      <text class="legend" x="16" y={@floor - 18.0}>"↓ {name_in(pair, pair.second)} ahead"</text>
    </g>
    for lead in chart.ticks() {
      <path class="rule" class.zero={lead == 0} d="M0 {chart.y(lead)}H{chart.frame.width}"/>
      if lead != 0 {
        <text class="tick" x="16" y={chart.y(lead) - 10.0}>"{show_short(lead.abs())} s"</text>
      }
    }
    for gate in 0..=chart.legs {
      <path class="rule" d="M{chart.x(gate)} {top - 36.0}V{@floor}"/>
      <text class="gate-number" x={chart.x(gate)} y={@floor + 16.0}>{axis_label(chart, gate)}</text>
    }
  </g>
}

fn axis_label(chart: Chart, gate: Int) -> Text {
  room = chart.leg_width()
  if gate == 0 {
    return if room > 45.0 { "Start" } else { "S" }
  }

  if gate == chart.legs {
    return if room > 45.0 { "Finish" } else { "F" }
  }

  // The last gate's number would touch the finish's letter.
  if room < 18.0 and gate == chart.legs - 1 { return "" }
  if room > 24.0 or gate % 2 == 0 { "{gate}" } else { "" }
}

fn width_of(figure: Figure) -> F64 { 8.5 * F64(signed(figure).char_count()) }

// An ordinary figure fits in 50, and one with "≈" may need more.
fn has_room_for_figures(chart: Chart, pair: HeadToHead) -> Bool {
  estimates = chart.stretches.flat_map(it => [it.lead, it.gained]).filter(it => it.is_estimate)
  pair.sections.all(section => {
    room = chart.leg_width() * F64(section.to - section.from)
    room > 50.0 and estimates.all(figure => room > width_of(figure) + 3.0)
  })
}

// This goes over the water: the exact line, and the lead at each gate where both boats have a time.
// If there isn't room for every figure, only the stretch that's being read has one.
pub view Leads(chart: Chart, pair: HeadToHead, river: River, reading: Int?) {
  has_room = has_room_for_figures(chart, pair)

  <g class="leads">
    if chart.last_gate_with_lead() < chart.legs
        or chart.stretches.any(it => it.gained.is_estimate) {
      <text class="note" x={chart.frame.width - 16.0} y="24">
        "Dotted where a split is missing"
      </text>
    }
    for stretch in chart.stretches {
      <Trace
        river={river}
        from={stretch.from}
        to={stretch.to}
        is_guess={stretch.gained.is_estimate}
      />
    }
    if chart.last_gate_with_lead() < chart.legs {
      <Trace river={river} from={chart.last_gate_with_lead()} to={chart.legs} is_guess={true}/>
    }
    for i, stretch in chart.stretches {
      <g
        class="buoy {favored(pair, stretch.lead.time)}"
        transform="translate({river.at_gate(stretch.to).at.pair()})"
      >
        <circle r={if not has_room and i == reading { 10 } else { 5 }}/>
        if has_room or i == reading {
          <Difference
            figure={stretch.lead}
            class="lead"
            y={if stretch.lead.time < 0 { 33 } else { -33 }}
          />
        }
      </g>
    }
  </g>
}

// A slider that steps through the leads, for a chart that has no room to give them all.
pub view LeadReader(chart: Chart, pair: HeadToHead, reading: Int?, on.point: F64) {
  if not has_room_for_figures(chart, pair) and reading is some(at) {
    stretch = chart.stretches[at]
    place = "Lead of {name_in(pair, pair.first)} at {mark_name(stretch.to - 1, chart.legs - 1)}"
    <div class="reader">
      <input
        type="range"
        aria-label="Read the lead at a gate"
        aria-valuetext="{place}: {spoken(stretch.lead)} seconds"
        min="0"
        max={chart.stretches.size - 1}
        value={at}
        on.input={on.point(chart.x(chart.stretches[value].to))}
      />
      <p class={favored(pair, stretch.lead.time)}>
        "{place}: " <strong><About figure={stretch.lead}/>{show_signed(stretch.lead.time)}</strong>
      </p>
    </div>
  }
}

view Trace(river: River, from: Int, to: Int, is_guess: Bool) {
  live points = river.line(river.step_at(F64(from)), river.step_at(F64(to)))

  <path class="trace" class.guess={is_guess} d={path_through(@points)}/>
}

// A bar for the time that the first boat gained or lost in each stretch.
pub view Gains(chart: Chart, pair: HeadToHead) {
  live full = chart.full_bar()
  live has_room = has_room_for_figures(chart, pair)

  <g class="gains" transform="translate(0 {chart.frame.height - 66.0})">
    <text class="caption" x="16" y="-72">
      "Seconds gained and lost by {name_in(pair, pair.first)}"
    </text>
    if chart.stretches.any(it => it.gained.time.abs() > @full) {
      <text class="cut-note" y="-36">
        for line in ["Broken ", "bars are ", "cut short"] { <tspan x="16" dy="18">{line}</tspan> }
      </text>
    }
    <path class="rule zero" d="M{chart.x(0)} 0H{chart.x(chart.legs)}"/>
    for stretch in chart.stretches {
      <g class="bar {favored(pair, stretch.gained.time)}">
        <Bar
          chart={chart}
          stretch={stretch}
          height={38.0 * F64(min(stretch.gained.time.abs(), @full)) / F64(@full)}
          is_cut={stretch.gained.time.abs() > @full}
          has_room={@has_room}
        />
      </g>
    }
  </g>
}

view Bar(chart: Chart, stretch: Stretch, height: F64, is_cut: Bool, has_room: Bool) {
  live width = chart.x(stretch.to) - chart.x(stretch.from)
  live middle = chart.x(stretch.from) + @width / 2.0
  live way = if stretch.gained.time < 0 { 1.0 } else { -1.0 }

  // A figure that's wider than its bar stands on end, on the empty side of the line.
  live placement = if has_room {
    "translate({@middle} {@way * (height + 13.0)})"
  } else {
    "translate({@middle} {@way * -30.0}) rotate(-90)"
  }

  // There it has 60 between the line and the caption or the picture's edge.
  live squeezed = if not has_room and width_of(stretch.gained) > 60.0 { some(60) } else { none }

  <rect
    x={chart.x(stretch.from) + 3.0}
    y={min(@way * height, 0.0)}
    width={@width - 6.0}
    height={height}
    rx="2"
  />
  if is_cut {
    <path
      class="cut"
      d="M{chart.x(stretch.from) + 2.0} {@way * height * 0.65 + 4.0}l{@width - 4.0} -8"
    />
  }
  <Difference
    figure={stretch.gained}
    class="gain"
    transform={@placement}
    textLength={@squeezed}
    lengthAdjust="spacingAndGlyphs"
  />
}

// A screen reader is given an estimate's words in place of its "≈".
view Difference(figure: Figure, ...text) {
  <text
    role={if figure.is_estimate { some("img") } else { none }}
    aria-label={if figure.is_estimate { some(spoken(figure)) } else { none }}
    ...
  >
    <tspan aria-hidden={figure.is_estimate}>{signed(figure)}</tspan>
  </text>
}
