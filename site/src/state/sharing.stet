// Races that come and go as files and links.
import browser
import router
import widgets/toasts
import ../rules/sheet
import ./club
import ./shown
import ./store
import ./water

// Excel needs the byte-order mark to read the accents in names.
pub fn download() {
  Files.download(File(["\u{feff}{sheet.to_csv(shown.race)}"], "{shown.race.title}.csv"))
}

pub action open_file(file: File) {
  queue if running

  name = Files.name(file)
  {
    text = await Files.read_text(file)
      else fail sheet.Unreadable { why: "Save it as CSV, in UTF-8." }
    club.add_race(sheet.from_csv(name.strip_suffix(".csv") else name, text))
  } catch e {
    toasts.show("{name} couldn't be opened. {e.why}", kind: :error, duration: 0s)
  }
}

// The race is in the fragment, which a browser doesn't send to the page's host.
pub action copy_link() {
  skip if running

  if await Clipboard.write("{window.location.href.cut('#').0}#race={sheet.to_link(shown.race)}") {
    toasts.show("Copied a link that holds this race as it is now.", kind: :success)
  } else {
    toasts.show("This browser wouldn't copy the link.", kind: :error)
  }
}

task follow_link {
  run while store.is_recovered
  restart on router.url

  fragment = router.fragment()
  link = fragment.strip_prefix("race=") else return
  if club.races.first_where(it => sheet.to_link(it.race) == link) is some(known) {
    club.open(known.id)

    // A link shows the whole race, even if that's the one that was open.
    water.race_all()
  } else if sheet.from_link(link) is some(race) {
    club.add_race(race)
  } else {
    toasts.show("That link is damaged, so its race couldn't be opened.", kind: :error, duration: 0s)
  }

  // Otherwise a reload would bring the link's race back after it had been changed or deleted.
  router.replace("#")
}
