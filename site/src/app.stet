import widgets/tooltips
import ./views/stage { Stage }
import ./views/transport { Transport }

view Page() {
  <main class="dark">
    <h1>"Ghosts on the Slalom"</h1>
    <section class="panel" aria-label="Replay">
      <Stage/>
      <Transport/>
    </section>
    <tooltips.Tooltips/>
  </main>
}
