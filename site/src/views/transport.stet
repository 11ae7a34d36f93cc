// The replay's controls.
import icons { Icon }
import ../rules/hundredths { show }
import ../state/camera
import ../state/playback
import ../state/selection

pub view Transport() {
  <div class="transport">
    <button class="primary" disabled={playback.end == 0} on.click={playback.play_or_pause()}>
      <Icon name={if playback.is_playing { icons.pause } else { icons.play }}/>
      if playback.is_playing {
        "Pause"
      } else if playback.clock == 0 {
        "Launch"
      } else if playback.clock == playback.end {
        "Race again"
      } else {
        "Resume"
      }
    </button>
    <button
      class="ghost icon"
      aria-label="Back to the start"
      data-tip="Back to the start"
      on.click={playback.rewind()}
    >
      <Icon name={icons.skip_back}/>
    </button>
    <span class="clock" role="timer">{show(playback.clock)}</span>
    <input
      type="range"
      aria-label="Race clock"
      aria-valuetext="{show(playback.clock)} seconds"
      min="0"
      max={playback.end}
      value={playback.clock}
      on.input={playback.seek(value)}
    />
    <div class="segmented" role="group" aria-label="Speed">
      for speed in playback.speeds {
        <button aria-pressed={speed == playback.speed} on.click={playback.set_speed(speed)}>
          "{speed}×"
        </button>
      }
    </div>
    <button
      class="ghost"
      aria-label="Close-up"
      aria-pressed={camera.is_close}
      disabled={selection.head_to_head is not none}
      on.click={camera.toggle()}
    >
      <Icon name={icons.zoom_in}/><span class="wide-only">"Close-up"</span>
    </button>
  </div>
}
