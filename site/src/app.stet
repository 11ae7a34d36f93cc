import ./views/stage { Stage }

view Page() {
  <main class="dark">
    <h1>"Ghosts on the Slalom"</h1>
    <Stage/>
  </main>
}
