// The close-up, which follows the boat that's picked, or else whichever paddler is leading.
import ./animation
import ./playback
import ./selection
import ./water

const close_up_zoom = 2.2

pub var is_close = false
pub var zoom = 1.0

// The chart is always seen whole.
live wanted_zoom = if @is_close and selection.head_to_head is none { close_up_zoom } else { 1.0 }

// How far down the course the camera is looking, in legs.
pub live progress = match selection.picked {
  [boat] => boat.progress(playback.clock)
  else => water.boats
      .map(boat => if boat.crew is :ghost { 0.0 } else { boat.progress(playback.clock) })
      .max()
    else 0.0
}

task glide {
  restart on @wanted_zoom

  from = @zoom
  if from != @wanted_zoom {
    await animation.play(500.0, share => @zoom = from + (@wanted_zoom - from) * share)
  }

  @zoom = @wanted_zoom
}

pub fn toggle() { @is_close = not @is_close }
