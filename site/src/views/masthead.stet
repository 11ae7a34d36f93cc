// The page's title, and the controls for whole races.
import icons { Icon }
import uploads
import widgets/dialog
import widgets/menus { Menu, MenuItem, RadioItem }
import ../state/club
import ../state/race_ids { RaceId }
import ../state/sharing
import ../state/shown
import ./race_editor
import ./run_editor

pub view Masthead() {
  <header>
    <hgroup>
      <h1>"Ghosts on the Slalom"</h1>
      <p>"They paddled alone against the clock. Now watch them race."</p>
    </hgroup>
    <div class="row">
      <button on.click={run_editor.add_run()}>"Add a run"</button>
      <Menu>
        view label() { "This race" <Icon name={icons.chevron_down}/> }
        <MenuItem on.click={race_editor.edit_race()}>"Title and gates…"</MenuItem>
        <MenuItem on.click={sharing.copy_link()}>"Copy a link"</MenuItem>
        <MenuItem on.click={sharing.download()}>"Download as CSV"</MenuItem>
        <hr/>
        <MenuItem on.click={delete_race(shown.id, shown.race.title)}>"Delete…"</MenuItem>
      </Menu>
      <Menu>
        view label() { "Races" <Icon name={icons.chevron_down}/> }
        for listing in club.races {
          <RadioItem checked={listing.id == shown.id} on.click={club.open(listing.id)}>
            {listing.race.title}
          </RadioItem>
        }
        <hr/>
        <MenuItem on.click={race_editor.new_race()}>"New race…"</MenuItem>
      </Menu>
      <uploads.FileButton
        accept=".csv,text/csv"
        on.files={for file in value { sharing.open_file(file) }}
      >
        "Open CSV"
      </uploads.FileButton>
    </div>
  </header>
}

action delete_race(id: RaceId, title: Text) {
  skip if running

  detail = "All of its runs go with it, and this can't be undone."
  if await dialog.confirm(
    "Delete “{title}”?",
    detail: detail,
    accept: "Delete",
    is_destructive: true,
  ) {
    club.remove_race(id)
  }
}
