import widgets/tooltips
import ./views/caption { Caption }
import ./views/lineup { Lineup }
import ./views/stage { Stage }
import ./views/transport { Transport }

view Page() {
  <main class="dark">
    <h1>"Ghosts on the Slalom"</h1>
    <div class="arena">
      <section class="panel" aria-label="Replay">
        <Caption/>
        <Stage/>
        <Transport/>
      </section>
      <Lineup/>
    </div>
    <tooltips.Tooltips/>
  </main>
}
