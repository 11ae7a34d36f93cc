// The warning that something saved couldn't be read, and the way to get its text.
import browser
import widgets/dialog
import ../rules/logbook { Entry }
import ../rules/salvage
import ../state/unread
import ../state/vault

pub view UnreadWarning() {
  live partly_read = unread.texts.flat_map(text => salvage.partly_read(text))

  <div class="alert warning unread" role="alert">
    <p>
      "Something saved in this browser couldn't be read. Any races that could are under Races."
      for name in Set.of(@partly_read.map(it => name_of(it))).keys() {
        <strong>" {name} was read only in part, so its times and places may be wrong."</strong>
      }
    </p>
    <button class="small" on.click={download()}>"Download the text"</button>
    <button class="small" on.click={dismiss(unread.texts)}>"Dismiss…"</button>
  </div>
}

// The race may have another title by now. Its id may be damaged too, so its runs have to agree.
fn name_of(was: Entry) -> Text {
  if vault.book.find(was.id) is some(now)
      and now.title != was.race.title
      and now.runs.any(run => was.race.runs.has(run)) {
    return "“{was.race.title}” (now “{now.title}”)"
  }

  "“{was.race.title}”"
}

fn download() {
  Files.download(File([unread.texts.join("\n\n")], "Unread races.txt"))
}

action dismiss(texts: List<Text>) {
  skip if running

  if await dialog.confirm(
    "Dismiss the warning, and delete its text?",
    detail: "Download the text first if you may want it, since this can't be undone.",
    accept: "Delete",
    is_destructive: true,
  ) {
    unread.dismiss(texts)
  }
}
