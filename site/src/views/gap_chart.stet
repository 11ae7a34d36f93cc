// What's drawn round the river once it has bent into a chart.
import ../geometry/chart {
  Chart, caption_y, cut_note_y, grid_top, heading_y, label_inset, lead_offset, line_spacing,
}
import ../geometry/point { path_through }
import ../geometry/river { Frame, River }
import ../rules/figure { Figure }
import ../rules/fleet { Boat }
import ../rules/hundredths { show_short, show_signed }
import ../rules/roster { match_key }
import ../state/selection { HeadToHead }
import ./about { About, spoken }
import ./paint { paint_of }
import ./words { mark_name }

// Two boats and their chart. `has_room` says whether every lead and gain can be written in full.
pub data Plot { chart: Chart, pair: HeadToHead, has_room: Bool }

pub fn Plot.new(frame: Frame, legs: Size, take pair: HeadToHead) -> Plot {
  chart = Chart(frame, legs, pair.stretches)
  Plot { has_room: chart.has_room_for_figures(pair.sections), chart, pair }
}

// The color of whichever boat a difference favors.
fn favored(pair: HeadToHead, difference: Int) -> HtmlName {
  if difference == 0 { return "level" }
  paint_of(if difference > 0 { pair.first.crew } else { pair.second.crew })
}

// Two runs by one paddler are told apart by their boats' numbers.
fn name_in(pair: HeadToHead, boat: Boat) -> Text {
  is_one_name = match_key(pair.first.name) == match_key(pair.second.name)
  match boat.crew {
    :paddler(number) if is_one_name => "{boat.name} (boat {number})"
    else => boat.name
  }
}

// This goes under the water.
pub view Grid(plot: Plot) {
  Plot { chart, pair, .. } = plot
  (level, floor) = (chart.y(0), chart.grid_bottom())

  <g class="grid">
    <g class={paint_of(pair.first.crew)}>
      <rect class="side" width={chart.frame.width} height={level}/>
      <text class="legend" x={label_inset} y={heading_y}>
        "↑ {name_in(pair, pair.first)} ahead"
      </text>
    </g>
    <g class={paint_of(pair.second.crew)}>
      <rect class="side" y={level} width={chart.frame.width} height={floor - level}/>
      <text class="legend" x={label_inset} y={chart.lower_legend_y()}>
        "↓ {name_in(pair, pair.second)} ahead"
      </text>
    </g>
    for lead in chart.ticks() {
      <path class="rule" class.zero={lead == 0} d="M0 {chart.y(lead)}H{chart.frame.width}"/>
      if lead != 0 {
        <text class="tick" x={label_inset} y={chart.tick_label_y(lead)}>
          "{show_short(lead.abs())} s"
        </text>
      }
    }
    for gate in 0..=chart.legs {
      <path class="rule" d="M{chart.x(gate)} {grid_top}V{floor}"/>
      <text class="gate-number" x={chart.x(gate)} y={chart.axis_y()}>{chart.axis_label(gate)}</text>
    }
  </g>
}

// This goes over the water: the exact line, and the lead at each gate where both boats have a time.
// If there isn't room for every figure, only the stretch that's being read has one.
pub view Leads(plot: Plot, river: River, reading: Int?) {
  Plot { chart, pair, has_room } = plot

  <g class="leads">
    if chart.last_gate_with_lead() < chart.legs
        or chart.stretches.any(it => it.gained.is_estimate) {
      <text class="note" x={chart.frame.width - label_inset} y={heading_y}>
        "Dotted where a split is missing"
      </text>
    }
    for stretch in chart.stretches {
      <Trace
        river={river}
        from={stretch.from}
        to={stretch.to}
        is_guess={stretch.gained.is_estimate}
      />
    }
    if chart.last_gate_with_lead() < chart.legs {
      <Trace river={river} from={chart.last_gate_with_lead()} to={chart.legs} is_guess={true}/>
    }
    for i, stretch in chart.stretches {
      <g
        class="buoy {favored(pair, stretch.lead.time)}"
        transform="translate({river.at_gate(stretch.to).at.pair()})"
      >
        <circle r={if not has_room and i == reading { 10 } else { 5 }}/>
        if has_room or i == reading {
          <Difference figure={stretch.lead} class="lead" y={lead_offset(stretch.lead)}/>
        }
      </g>
    }
  </g>
}

// A slider that steps through the leads, for a chart that has no room to give them all.
pub view LeadReader(plot: Plot, reading: Int?, on.point: F64) {
  Plot { chart, pair, has_room } = plot

  if not has_room and reading is some(at) {
    stretch = chart.stretches[at]
    place = "Lead of {name_in(pair, pair.first)} at {mark_name(stretch.to - 1, chart.legs - 1)}"
    <div class="reader">
      <input
        type="range"
        aria-label="Read the lead at a gate"
        aria-valuetext="{place}: {spoken(stretch.lead)} seconds"
        min="0"
        max={chart.stretches.size - 1}
        value={at}
        on.input={on.point(chart.x(chart.stretches[value].to))}
      />
      <p class={favored(pair, stretch.lead.time)}>
        "{place}: " <strong><About figure={stretch.lead}/>{show_signed(stretch.lead.time)}</strong>
      </p>
    </div>
  }
}

view Trace(river: River, from: Int, to: Int, is_guess: Bool) {
  live points = river.line(river.step_at(F64(from)), river.step_at(F64(to)))

  <path class="trace" class.guess={is_guess} d={path_through(@points)}/>
}

// A bar for the time that the first boat gained or lost in each stretch.
pub view Gains(plot: Plot) {
  Plot { chart, pair, has_room } = plot
  bars = chart.bars(has_room)

  <g class="gains" transform="translate(0 {chart.bar_line_y()})">
    <text class="caption" x={label_inset} y={caption_y}>
      "Seconds gained and lost by {name_in(pair, pair.first)}"
    </text>
    if bars.any(bar => bar.cut is not none) {
      <text class="cut-note" y={cut_note_y}>
        for line in ["Broken ", "bars are ", "cut short"] {
          <tspan x={label_inset} dy={line_spacing}>{line}</tspan>
        }
      </text>
    }
    <path class="rule zero" d="M{chart.x(0)} 0H{chart.x(chart.legs)}"/>
    for bar in bars {
      <g class="bar {favored(pair, bar.gained.time)}">
        <rect x={bar.corner.x} y={bar.corner.y} width={bar.width} height={bar.height} rx="2"/>
        if bar.cut is some(slash) { <path class="cut" d={slash}/> }
        <Difference
          figure={bar.gained}
          class="gain"
          transform={bar.placement}
          textLength={bar.squeezed_to}
          lengthAdjust="spacingAndGlyphs"
        />
      </g>
    }
  </g>
}

// A screen reader is given an estimate's words in place of its "≈".
view Difference(figure: Figure, ...text) {
  <text
    role={if figure.is_estimate { some("img") } else { none }}
    aria-label={if figure.is_estimate { some(spoken(figure)) } else { none }}
    ...
  >
    <tspan aria-hidden={figure.is_estimate}>{figure.signed()}</tspan>
  </text>
}
