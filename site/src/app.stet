import widgets/dialog
import widgets/toasts
import widgets/tooltips
import ./state/club
import ./views/caption { Caption }
import ./views/ghost_table { GhostSections }
import ./views/lineup { Lineup }
import ./views/results_table { Results }
import ./views/run_editor { RunEditor }
import ./views/stage { Stage }
import ./views/transport { Transport }

view Page() {
  <main class="dark">
    <h1>"Ghosts on the Slalom"</h1>
    if club.is_unreadable {
      <p class="alert warning">
        "The races saved in this browser couldn't be read, so this is the sample."
      </p>
    }
    <div class="arena">
      <section class="panel" aria-label="Replay">
        <Caption/>
        <Stage/>
        <Transport/>
      </section>
      <Lineup/>
    </div>
    <Results/>
    if not club.race.runs.is_empty() { <GhostSections/> }
    <RunEditor/>
    <dialog.ConfirmDialog/>
    <toasts.ToastList/>
    <tooltips.Tooltips/>
  </main>
}
