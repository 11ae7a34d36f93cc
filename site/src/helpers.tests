// What the page tests share. The sample's boats are Tom 1, Inês 2, Maya 3, Kofi 4, Freya 5 and
// Jun 6.
import test_tabs { BrowserTab, TabStorageArea, css, open_blank_tab, open_tab, wait }
import ./geometry/point { Point }
import ./rules/fixtures { ana_and_ben, older_logbook }
import ./rules/race { Race }
import ./rules/sheet

pub const sample_title = "Sample: Thursday at the weir"

pub fn open_race(race: Race) -> BrowserTab { open_tab("/#race={sheet.to_link(race)}") }

// A first visit, which opens the sheet once under each title.
pub fn open_sheet(text: Str, titles: [Str] = ["Club night"]) -> BrowserTab {
  tab = open_tab("/")
  for title in titles { add_sheet(tab, title, text) }

  tab
}

// Each race has Ana and Ben, and both tabs show the last.
pub fn two_tabs_on(titles: [Str]) -> (BrowserTab, BrowserTab) {
  (open_sheet(ana_and_ben, titles: titles), open_tab("/"))
}

// An older page saved in :local.
pub fn open_saved(text: Str, area: TabStorageArea = :unsent) -> BrowserTab {
  tab = open_tab("/")
  tab.store(area, "logbook", text, is_heard: false)
  tab.reload()
  tab
}

pub fn open_older() -> BrowserTab {
  tab = open_blank_tab()
  tab.store(:local, "logbook", older_logbook)
  tab.visit("/")
  tab
}

// Only the :unsent area is sure to outlast a kill, so this is a browser that has nothing else.
pub fn after_kill(killed: BrowserTab) -> BrowserTab {
  tab = open_tab("/", browser: "restarted")
  for key in killed.stored_keys(:unsent) { tab.store(:unsent, key, killed.stored(:unsent, key)) }

  tab.reload()
  tab
}

pub fn add_sheet(tab: BrowserTab, title: Str, contents: [u8]) {
  tab.add_file("{title}.csv", "text/csv", contents)
  tab.type(css("input[type=file]"), "{title}.csv")
}

pub fn begin_run(tab: BrowserTab, name: Str, finish: Str) {
  tab.click("Add a run")
  tab.type("Paddler's name", name)
  tab.type("Time at the finish", finish)
}

pub fn add_run(tab: BrowserTab, name: Str, finish: Int) {
  begin_run(tab, name, "{finish}")
  tab.click("Save run")
}

// Opens each of the page's forms in turn, and gives one of its fields and the button that saves it.
pub fn open_each_form(tab: BrowserTab) -> (Str, Str) {
  (steps, field, save) = each(
    ("Add a run", "Paddler's name", "Save run"),
    ("Edit Tom, boat 1", "Penalty at gate 2", "Save run"),
    ("Races/New race…", "Title", "Save race"),
    ("This race/Title and gates…", "Gates", "Save race"),
  )
  for step in steps.split('/') { tab.click(step) }

  (field, save)
}

// The names in the results, from the winner down.
pub fn paddlers(tab: BrowserTab) -> Text {
  tab.texts(css(".results .paddler")).map(it => Text(it.cut(' ').1 else it)).join(" ")
}

pub fn warns_of_unstored(tab: BrowserTab) -> Bool { tab.screen().contains("couldn't be saved") }

pub fn dismiss_notices(tab: BrowserTab) {
  notice = css("[role=alert] button", text: "Dismiss")
  if tab.is_visible(notice) { tab.click(notice) }
}

pub fn copied_link(tab: BrowserTab) -> Text {
  tab.click("This race")
  tab.click("Copy a link")
  "/#{(tab.copied() else "").cut('#').1 else ""}"
}

// The race's sheet, without its byte-order mark and with plain line endings.
pub fn downloaded(tab: BrowserTab) -> Text {
  tab.click("This race")
  tab.click("Download as CSV")
  text = tab.downloads().last()?.text() else panic("nothing was downloaded")
  text.replace("\u{feff}", "").lines().join("\n")
}

pub fn download_unread(tab: BrowserTab) -> Text {
  tab.click("Download the text")
  tab.downloads().last()?.text() else panic("nothing was downloaded")
}

pub fn asks_before_reload(tab: BrowserTab) -> Bool {
  tab.reload()
  tab.browser_messages().has("Leave site?")
}

pub fn seek(tab: BrowserTab, clock: Int) { tab.type("Race clock", "{clock}") }

pub fn new_race(tab: BrowserTab, title: Str, gates: Int) {
  tab.click("Races")
  tab.click("New race…")
  tab.type("Title", title)
  tab.type("Gates", "{gates}")
  tab.click("Save race")
}

pub fn shown_title(tab: BrowserTab) -> Text { tab.texts(css(".strip h2")).join("") }

pub fn race_titles(tab: BrowserTab) -> List<Text> {
  tab.click("Races")
  titles = tab.texts(css("[role=menuitemradio]"))
  tab.press("escape")
  titles
}

pub fn choose_race(tab: BrowserTab, title: Str) {
  tab.click("Races")
  tab.click(css("[role=menuitemradio]", text: title))
}

pub fn delete_open_race(tab: BrowserTab, answer: Str = "Delete") {
  for step in ["This race", "Delete…", answer] { tab.click(step) }
}

pub fn open_race_form(tab: BrowserTab) {
  for step in ["This race", "Title and gates…"] { tab.click(step) }
}

pub fn retitle(tab: BrowserTab, title: Str) {
  open_race_form(tab)
  tab.type("Title", title)
  tab.click("Save race")
}

pub fn set_gates(tab: BrowserTab, gates: Int) {
  open_race_form(tab)
  tab.type("Gates", "{gates}")
  tab.click("Save race")
}

pub fn switch_timing(tab: BrowserTab, gate: Int) {
  open_race_form(tab)
  tab.click("Gate {gate} is timed")
  tab.click("Save race")
}

// Picks two boats, such as "Ana, boat 1", and waits for the river to bend.
pub fn chart(tab: BrowserTab, first: Str, second: Str) {
  tab.set_frame_rate(4)
  for boat in [first, second] { tab.click("Compare {boat}") }
  wait(2s)
}

pub fn figures(tab: BrowserTab, selector: Str) -> Text { tab.texts(css(selector)).join(" ") }

// Reads the place from a transform that begins "translate(X Y)".
pub fn place(tab: BrowserTab, selector: Str) -> Point {
  transform = tab.attribute(css(selector), "transform") else panic("it has no transform")
  point_at((transform.strip_prefix("translate(") else "").cut(')').0)
}

// The first and last points of a path that's written "MX YLX Y…".
pub fn ends(tab: BrowserTab, selector: Str) -> (Point, Point) {
  path = tab.attribute(css(selector), "d") else panic("it isn't a path")
  points = path.replace("M", "").split('L').list().map(it => point_at(it.trim()))
  (points[0], points[points.size - 1])
}

fn point_at(pair: Str) -> Point {
  (x, y) = pair.cut(' ')
  Point {
    x: x.to_float() else panic("x isn't a number"),
    y: y?.to_float() else panic("y isn't a number"),
  }
}

// The cells of one column of the table in a section of the page, counting from 1.
pub fn column(tab: BrowserTab, section: Str, number: Int) -> Text {
  tab.texts(css(".{section} tbody tr > :nth-child({number})")).join(", ")
}

// How far down the list beside the river a boat is, counting from 0.
pub fn rank(tab: BrowserTab, boat: Str) -> Text {
  style = tab.attribute(css(".entrant.paint-{boat}"), "style") else ""
  style.replace("--rank:", "").replace(";", "").trim()
}

// Each class's name, and then its rows.
pub fn standings(tab: BrowserTab) -> List<Text> { tab.texts(css(".standings :is(h3, tbody tr)")) }
