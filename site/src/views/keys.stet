// The keyboard's shortcuts, and the sheet that lists them.
import widgets/dialog
import widgets/shortcuts { Command }
import ../rules/hundredths { second }
import ../state/camera
import ../state/playback
import ../state/selection
import ./run_editor

type Action = play | nudge(Int) | close_up | back_to_river | add_run | help

live commands: List<Command<Action>> = [
  Command { id: :play, label: "Launch or pause", keys: "k" },
  Command { id: :nudge(-second), label: "Back a second", keys: "j" },
  Command { id: :nudge(second), label: "On a second", keys: "l" },
  Command { id: :nudge(-1), label: "Back a hundredth", keys: "," },
  Command { id: :nudge(1), label: "On a hundredth", keys: "." },
  Command { id: :close_up, label: "Close-up", keys: "c" },
  Command { id: :back_to_river, label: "Back to the river", keys: "escape" },
  Command { id: :add_run, label: "Add a run", keys: "n" },
  Command { id: :help, label: "Show these keys", keys: "?" },
]

var listener = shortcuts.Listener()
var shows_help = false

pub fn press(event: KeyEvent) {
  pressed = @listener.press(event, @commands) else return
  match pressed {
    :play => playback.play_or_pause()
    :nudge(time) => playback.seek(playback.clock + time)
    :close_up => camera.toggle()
    :back_to_river => selection.clear()
    :add_run => run_editor.add_run()
    :help => @shows_help = true
  }
}

pub view KeysHelp() {
  <button class="link" on.click={@shows_help = true}>"Keyboard shortcuts"</button>
  if @shows_help {
    <dialog.Dialog aria-labelledby="keys-title" on.close={@shows_help = false}>
      <h2 id="keys-title">"Keys"</h2>
      <shortcuts.Sheet commands={@commands}/>
      <footer><button on.click={@shows_help = false}>"Close"</button></footer>
    </dialog.Dialog>
  }
}
