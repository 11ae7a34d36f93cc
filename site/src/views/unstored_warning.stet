// The warning that this tab has changes that the browser hasn't stored. It can't be dismissed.
import ../state/club

pub view UnstoredWarning() {
  <div class="alert danger unstored" role="alert">
    <p>
      <strong>"Your changes couldn't be saved on this device. "</strong>
      "They aren't stored, and will be lost if this tab closes. The browser's storage is full or blocked. To keep a race, download it under This race. To make room, delete one that you don't need."
    </p>
    <button class="small" on.click={club.save_again()}>"Try again"</button>
  </div>
}
