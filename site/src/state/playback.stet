// The replay's clock.
import ../rules/fleet
import ./shown
import ./water

pub const speeds = [1, 2, 4, 8]

pub var speed = 4
pub var is_playing = false

// This has the fractions of a hundredth that frames leave over. Everything else reads `clock`.
var elapsed = 0.0

pub live end = fleet.replay_end(water.boats)
pub live clock = @elapsed.to_int_clamped(0, @end)

task run_clock {
  run while @is_playing

  var last_frame = await Window.next_frame()
  while @clock < @end {
    now = await Window.next_frame()

    // A hidden tab gets no frames, and shouldn't come back to find the race over.
    @elapsed += min(now - last_frame, 250.0) / 10.0 * F64(@speed)
    last_frame = now
  }

  @is_playing = false
}

task rewind_for_other_boats {
  restart on shown.id, water.who, water.is_best_only

  rewind()
}

pub fn play_or_pause() {
  if @clock == @end { @elapsed = 0.0 }
  @is_playing = not @is_playing
}

pub fn seek(time: Int) { @elapsed = F64(time.clamp(0, @end)) }

pub fn rewind() {
  @is_playing = false
  @elapsed = 0.0
}

pub fn set_speed(chosen: Int) { @speed = chosen }
