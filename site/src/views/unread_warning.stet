// The warning that something saved couldn't be read, and the way to get its text.
import browser
import widgets/dialog
import ../state/vault

pub view UnreadWarning() {
  <div class="alert warning unread" role="alert">
    <p>"Something saved in this browser couldn't be read. Any races that could are under Races."</p>
    <button class="small" on.click={download()}>"Download the text"</button>
    <button class="small" on.click={dismiss(vault.unread)}>"Dismiss…"</button>
  </div>
}

fn download() {
  Files.download(File([vault.unread.join("\n\n")], "Unread races.txt"))
}

action dismiss(texts: List<Text>) {
  skip if running

  if await dialog.confirm(
    "Dismiss the warning, and delete its text?",
    detail: "Download the text first if you may want it, since this can't be undone.",
    accept: "Delete",
    is_destructive: true,
  ) {
    vault.dismiss_unread(texts)
  }
}
