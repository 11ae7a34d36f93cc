// The brief's rules, from a sheet that's opened to the figures on the page. The answers are worked
// out here from what happened on the water, with none of the page's own rules.
import test_tabs { css, open_tab }
import ./helpers { column, rank, seek }

with test_tabs

// With so few times to choose from, ties are common.
type Delay = Int where 0 <= it <= 2
type Timing = caught | caught_with_touch | missed | missed_with_touch
data Section { delay: Delay, timing: Timing }

fn Section.took(self) -> Int { 1001 + 100 * @delay }
fn Section.is_timed(self) -> Bool { @timing is :caught | :caught_with_touch }

fn penalty(run: [Section], at: Int) -> Int {
  if at < 2 and run[at].timing is :caught_with_touch | :missed_with_touch { 200 } else { 0 }
}

fn cost(run: [Section], at: Int) -> Int { run[at].took() + penalty(run, at) }
fn seconds(time: Int) -> Text { "{time / 100}.{(time % 100).zero_pad(2)}" }

fn row(run: [Section]) -> Text {
  var cells: List<Text> = ["Ana"]
  for at, section in run {
    cells.push(if section.is_timed() { seconds(run[..at + 1].sum(it => it.took())) } else { "" })
    if at < 2 { cells.push(seconds(penalty(run, at))) }
  }

  cells.join(",") + "\n"
}

test "any race's results, ghost and final running order follow the brief" (
  field: [[Section; 3]; 4],
) {
  set_time_limit(5m)
  sheet = "Paddler,Gate 1,Penalty 1,Gate 2,Penalty 2,Finish\n" + field.map(run => row(run)).join("")
  tab = open_tab("/")
  tab.add_file("Any.csv", "text/csv", sheet.bytes)
  tab.type(css("input[type=file]"), "Any.csv")

  var finishers = List<(Int, Int)>()
  for i, run in field {
    if run[2].is_timed() {
      finishers.push((cost(run, 0) + cost(run, 1) + cost(run, 2), i + 1))
    }
  }

  listed = tab.texts(css(".results tbody .bib"))
  totals = tab.texts(css(".results tbody strong"))
  expect listed.sorted() == ["1", "2", "3", "4"]
  expect totals[finishers.size..].all(total => total == "–")
  for i, (total, boat) in finishers.sorted() {
    expect listed[i] == "{boat}" and totals[i] == seconds(total)
  }

  best = [0, 1, 2].map(at => {
    suppliers = field.filter(run => run[at].is_timed() and (at == 0 or run[at - 1].is_timed()))
    suppliers.map(run => cost(run, at)).min().map(seconds) else "–"
  })

  expect column(tab, "sections", 2) == best.join(", ")

  seek(tab, tab.attribute("Race clock", "max")?.to_int() else panic("the replay has no end"))
  ranks = ["0", "1", "2", "3", "4"].filter(it => it != rank(tab, "ghost"))
  expect listed.map(boat => rank(tab, boat)).join("") == ranks.join("")
}
