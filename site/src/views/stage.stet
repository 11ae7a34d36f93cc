// The big picture, which is the river or the chart that it bends into.
import ../geometry/motion
import ../geometry/river { Frame, River }
import ../state/animation
import ../state/camera
import ../state/playback
import ../state/selection
import ../state/shown
import ../state/water
import ./boats { Boats, Thread }
import ./gap_chart { Gains, Grid, LeadReader, Leads, Plot }
import ./landscape { Course, Rocks, Water, Woods }

fn fitting_frame() -> Frame {
  if Window.size().0 < 640 { :tall } else { :wide }
}

var frame = fitting_frame()

live legs = shown.race.legs()
live meander = River.meandering(@frame, @legs)
live plot = selection.head_to_head.map(pair => Plot(@frame, @legs, pair))

// The river as it's drawn now, which is on its way to the shape that's wanted.
live wanted = @plot?.chart.river() else @meander
var drawn = @meander

// How far across the chart the coach last pointed. Until then, it's the last lead that's read.
var pointed: F64? = none
live reading = @plot?.chart.stretch_near(@pointed else @frame.width)

fn point_at(event: PointerEvent) {
  if @plot is not none { @pointed = event.x * @frame.width / event.width }
}

task read_last_lead_first {
  restart on @plot?.chart

  @pointed = none
}

task follow_window {
  loop {
    await Window.wait_for(["resize"])
    @frame = fitting_frame()
  }
}

task bend {
  restart on @wanted

  from = @drawn
  if from != @wanted {
    await animation.play(1100.0, share => @drawn = from.toward(@wanted, share))
  }

  @drawn = @wanted
}

pub view Stage() {
  <svg
    class="stage"
    class.flowing={playback.is_playing}
    class.charted={@plot is not none}
    viewBox={@frame.view_box(@drawn.pose(@drawn.step_at(camera.progress)).at, camera.zoom)}
    on.pointerdown={point_at(event)}
    on.pointermove={point_at(event)}
    role="img"
    aria-label={
      if @plot is none {
        "The river"
      } else {
        "The river, bent into a chart of time gained and lost"
      }
    }
  >
    <g class="land"><Woods frame={@frame} river={@meander}/></g>
    if @plot is some(plot) {
      <Grid plot={plot}/>
      <Gains plot={plot}/>
    }
    <Water river={@drawn}/>
    <g class="land">
      <Rocks river={@meander}/><Course river={@meander} untimed={shown.race.untimed}/>
    </g>
    if @plot is some(plot) {
      <Leads plot={plot} river={@drawn} reading={@reading}/>
      <Boats boats={selection.picked} lanes={[-0.3, 0.3]} river={@drawn}/>
    } else if water.boats.first() is some(ghost) {
      <Thread ghost={ghost} river={@drawn}/>
      <Boats boats={water.boats} lanes={motion.lanes(water.boats.size)} river={@drawn}/>
    }
  </svg>
  if @plot is some(plot) {
    <LeadReader plot={plot} reading={@reading} on.point={@pointed = value}/>
  }
}
