import unicode
import widgets/dialog
import widgets/toasts
import widgets/tooltips
import ./rules/logbook { Logbook }
import ./rules/merge
import ./rules/race { Race }
import ./rules/roster
import ./state/club
import ./state/half_typed
import ./state/selection
import ./state/shown
import ./state/unread
import ./state/vault
import ./views/caption { Caption }
import ./views/chooser { Chooser }
import ./views/ghost_table { GhostSections }
import ./views/keys { KeysHelp }
import ./views/lineup { Lineup }
import ./views/masthead { Masthead }
import ./views/race_editor { RaceEditor }
import ./views/results_table { Results }
import ./views/run_editor { RunEditor }
import ./views/stage { Stage }
import ./views/standings_table { Standings }
import ./views/transport { Transport }
import ./views/unread_warning { UnreadWarning }
import ./views/unstored_warning { UnstoredWarning }

// Deleting a race can't be undone, so nothing on the page does it without asking. A merge only
// carries over a deletion that was made here.
claim before club.remove_race(_) { dialog.confirm returned true }
claim never uses Logbook.remove except [club.remove_race, merge.merge]

// Nor can dismissing the text that couldn't be read.
claim before unread.dismiss(_) { dialog.confirm returned true }
claim never uses Logbook.dismiss except [unread.dismiss, merge.merge]

// Every other save is one that keeps both.
claim never uses vault.save except [club.update, club.remove_race, unread.dismiss]

claim never uses Storage.set except [
  vault.save,
  unread.keep_spare,
  unread.dismiss,
  half_typed.keep,
  shown.stay,
]

// A run is deleted without asking, so that's only done where Undo is offered.
claim never uses Race.remove except [results_table.delete_run]

// Names are matched in one way, wherever that's done.
claim never uses unicode.name_key except [roster.match_key]

live compared = selection.head_to_head.map(pair => (pair.first.crew, pair.second.crew))

// On a phone the list of boats is below the river, which would otherwise bend out of sight.
task reveal_chart {
  restart on @compared

  if @compared is not none { Window.scroll_into_view("replay") }
}

view Page() {
  <main class="dark" on.keydown={keys.press(event)}>
    <Masthead/>
    if vault.has_unstored_changes { <UnstoredWarning/> }
    if not unread.texts.is_empty() { <UnreadWarning/> }
    <div class="arena">
      <section id="replay" class="panel" aria-label="Replay">
        <Caption/>
        if not shown.race.runs.is_empty() { <Chooser/> }
        <div class="picture">
          <Stage/>
          if shown.race.runs.is_empty() { <Invitation/> }
        </div>
        <Transport/>
      </section>
      <Lineup/>
    </div>
    <Standings/>
    <Results/>
    if not shown.race.runs.is_empty() { <GhostSections/> }
    <footer class="row muted">
      <span>"Your races are kept in this browser only."</span>
      <KeysHelp/>
    </footer>
    <RaceEditor/>
    <RunEditor/>
    <dialog.ConfirmDialog/>
    <toasts.ToastList/>
    <tooltips.Tooltips/>
  </main>
}

view Invitation() {
  <div class="panel invitation">
    <p>"The gates are hung, and the river is empty."</p>
    <button class="primary" on.click={run_editor.add_run()}>"Add the first run"</button>
  </div>
}
