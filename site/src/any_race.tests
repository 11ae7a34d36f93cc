// The brief's rules, from a sheet that's opened to the figures on the page. The answers are worked
// out here from what happened on the water, with none of the page's own rules.
import test_tabs { css }
import ./helpers { column, open_sheet, rank, seek }

with test_tabs

// With so few times to choose from, ties are common.
type Delay = Int where 0 <= it <= 2
type Timing = caught | caught_with_touch | missed | missed_with_touch
data Leg { delay: Delay, timing: Timing }

fn Leg.took(self) -> Int { 1001 + 100 * @delay }
fn Leg.is_caught(self) -> Bool { @timing is :caught | :caught_with_touch }

fn penalty(run: [Leg], at: Int) -> Int {
  if at < 2 and run[at].timing is :caught_with_touch | :missed_with_touch { 200 } else { 0 }
}

fn cost(run: [Leg], at: Int) -> Int { run[at].took() + penalty(run, at) }
fn seconds(time: Int) -> Text { "{time / 100}.{(time % 100).zero_pad(2)}" }

fn row(run: [Leg], timed_marks: [Int]) -> Text {
  var cells: List<Text> = ["Ana"]
  for at, leg in run {
    if timed_marks.has(at) {
      cells.push(if leg.is_caught() { seconds(run[..at + 1].sum(it => it.took())) } else { "" })
    }

    if at < 2 { cells.push(seconds(penalty(run, at))) }
  }

  cells.join(",") + "\n"
}

test "any race's results, ghost and final running order follow the brief" (
  field: [[Leg; 3]; 4],
  is_untimed: [Bool; 2],
) {
  set_time_limit(5m)
  timed_marks = [0, 1, 2].filter(at => at == 2 or not is_untimed[at])
  var header = "Paddler,Gate 1,Penalty 1,Gate 2,Penalty 2,Finish\n"
  for at in 0..2 {
    if is_untimed[at] { header = header.replace("Gate {at + 1},", "") }
  }

  tab = open_sheet(header + field.map(run => row(run, timed_marks)).join(""))

  var finishers = List<(Int, Int)>()
  for i, run in field {
    if run[2].is_caught() {
      finishers.push((cost(run, 0) + cost(run, 1) + cost(run, 2), i + 1))
    }
  }

  listed = tab.texts(css(".results tbody .bib"))
  totals = tab.texts(css(".results tbody strong"))
  expect listed.sorted() == ["1", "2", "3", "4"]
  expect totals[finishers.size..].all(total => total == "–")
  for i, (total, boat) in finishers.sorted() {
    expect listed[i] == "{boat}" and totals[i] == seconds(total)
  }

  var best = List<Text>()
  for i, last in timed_marks {
    first = if i == 0 { 0 } else { timed_marks[i - 1] + 1 }
    legs = [0, 1, 2].filter(at => first <= at <= last)
    suppliers =
      field.filter(run => run[last].is_caught() and (i == 0 or run[first - 1].is_caught()))
    best.push(suppliers.map(run => legs.sum(at => cost(run, at))).min().map(seconds) else "–")
  }

  expect column(tab, "sections", 2) == best.join(", ")

  seek(tab, tab.attribute("Race clock", "max")?.to_int() else panic("the replay has no end"))
  ranks = ["0", "1", "2", "3", "4"].filter(it => it != rank(tab, "ghost"))
  expect listed.map(boat => rank(tab, boat)).join("") == ranks.join("")
}
