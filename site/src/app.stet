import widgets/tooltips
import ./state/club
import ./views/caption { Caption }
import ./views/ghost_table { GhostSections }
import ./views/lineup { Lineup }
import ./views/results_table { Results }
import ./views/stage { Stage }
import ./views/transport { Transport }

view Page() {
  <main class="dark">
    <h1>"Ghosts on the Slalom"</h1>
    <div class="arena">
      <section class="panel" aria-label="Replay">
        <Caption/>
        <Stage/>
        <Transport/>
      </section>
      <Lineup/>
    </div>
    <Results/>
    if not club.race.runs.is_empty() { <GhostSections/> }
    <tooltips.Tooltips/>
  </main>
}
