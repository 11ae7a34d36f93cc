// The big picture.
import ../geometry/river { Frame, River }
import ../state/club
import ./boats { Boats, Thread }
import ./landscape { Course, Rocks, Water, Woods }

fn fitting_frame() -> Frame {
  if Window.size().0 < 640 { :tall } else { :wide }
}

pub view Stage() {
  var frame = fitting_frame()
  live sections = club.race.sections()
  live meander = River.meandering(@frame, @sections)

  task follow_window {
    loop {
      await Window.wait_for(["resize"])
      @frame = fitting_frame()
    }
  }

  <svg class="stage" viewBox="0 0 {@frame.width} {@frame.height}" role="img" aria-label="The river">
    <Woods frame={@frame} river={@meander}/>
    <Water river={@meander}/>
    <Rocks river={@meander}/>
    <Course river={@meander}/>
    if club.boats.first() is some(ghost) { <Thread ghost={ghost} river={@meander}/> }
    <Boats boats={club.boats} river={@meander}/>
  </svg>
}
