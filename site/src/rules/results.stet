// The finishing order.
import ./roster { name_key }
import ./run { Run }

// A run with no finish time has no place.
pub data Placing { run: Run, place: Int? }

pub fn placings(runs: [Run]) -> List<Placing> {
  claim never panics

  // Every run is listed exactly once, and nobody is listed below a run that they beat.
  claim is_permutation(result.map(it => it.run), runs)
  claim every below in 0..result.size {
    every above in 0..below { not beats(result[below].run, result[above].run) }
  }

  claim every placing in result { placing.place == place_of(placing.run, runs) }

  // That leaves ties, and runs with no finish time, to be put in order.
  claim every below in 0..result.size {
    every above in 0..below { not goes_above(result[below].run, result[above].run) }
  }

  in_order = runs.sorted_by(run => order_key(run))
  in_order.map(run => Placing { run, place: place_of(run, runs) })
}

fn order_key(run: Run) -> (Bool, Int, Int, Int) {
  (run.total() is none, run.total() else 0, -run.marks_reached(), run.boat)
}

// The run with the lowest total, or else the one that got furthest, and the first entered of
// equals.
pub fn best_of(runs: [Run]) -> Run {
  require runs.size >= 1
  claim runs.has(result) and every run in runs { not goes_above(run, result) }

  runs.min_by(run => order_key(run)) else panic("there's a run")
}

// Runs that tie share a place, and the places that they would have taken are skipped.
pub fn place_of(run: Run, runs: [Run]) -> Int? {
  claim (result is none) == (run.total() is none)
  claim if result is some(place) { place == 1 + runs.count(other => beats(other, run)) }

  total = try run.total()
  1 + runs.count(other => (other.total() else total) < total)
}

// Two boats that finished next to each other, and the time between them.
pub data Contest { ahead: Int, behind: Int, margin: Int, is_one_name: Bool = false }

// It's between different names, unless all the finishers have the same one.
pub fn closest_contest(runs: [Run]) -> Contest? {
  claim never panics
  claim (result is none) == (runs.count(run => run.total() is not none) < 2)
  claim if result is some(contest) { contest.margin >= 0 }

  // It's between two of the runs, and its margin is theirs.
  claim if result is some(contest) {
    any i, ahead in runs {
      any j, behind in runs {
        i != j
          and (ahead.boat, behind.boat) == (contest.ahead, contest.behind)
          and margin_over(ahead, behind) == contest.margin
          and have_one_name(ahead, behind) == contest.is_one_name
      }
    }
  }

  // No two runs make a better one, whether or not they're next to each other in the results.
  claim if result is some(contest) {
    every later in 0..runs.size {
      every earlier in 0..later {
        if name_key(runs[earlier]) returns _ and name_key(runs[later]) returns _ {
          are_no_better(runs[earlier], runs[later], contest)
        }
      }
    }
  }

  in_order = placings(runs).map(it => it.run)

  // If two runs finished, they head the results.
  proof finishers_come_first(runs, in_order)

  // If several are equally close, this is the one that's highest up the results.
  closest = try contests_in(in_order).min_by(contest => (contest.is_one_name, contest.margin))
  proof neighbors_are_closest(runs, in_order, closest)
  closest
}

// The contest between each finisher and the next.
fn contests_in(in_order: [Run]) -> List<Contest> {
  claim every i, contest in result {
    i + 1 < in_order.size
      and (in_order[i].boat, in_order[i + 1].boat) == (contest.ahead, contest.behind)
      and margin_over(in_order[i], in_order[i + 1]) == contest.margin
      and have_one_name(in_order[i], in_order[i + 1]) == contest.is_one_name
  }

  claim result.size + 1 >= in_order.size
    or margin_over(in_order[result.size], in_order[result.size + 1]) is none

  var contests = List<Contest>()
  for i in 1..in_order.size {
    (ahead, behind) = (in_order[i - 1], in_order[i])
    (some(quicker), some(slower)) = (ahead.total(), behind.total()) else break
    contests.push(Contest {
      ahead: ahead.boat,
      behind: behind.boat,
      margin: slower - quicker,
      is_one_name: name_key(ahead) == name_key(behind),
    })
  }

  contests
}

pub spec fn beats(run: Run, other: Run) -> Bool {
  match (run.total(), other.total()) {
    (some(total), some(other_total)) => total < other_total
    (some(_), none) => true
    (none, _) => false
  }
}

// If neither beat the other, the one that got further goes first, and then the first to be entered.
pub spec fn goes_above(run: Run, other: Run) -> Bool {
  if run.total() != other.total() { return beats(run, other) }
  if run.marks_reached() != other.marks_reached() {
    return run.marks_reached() > other.marks_reached()
  }

  run.boat < other.boat
}

spec fn margin_over(ahead: Run, behind: Run) -> Int? { try behind.total() - try ahead.total() }

spec fn have_one_name(one: Run, other: Run) -> Bool { name_key(one) == name_key(other) }

spec fn are_no_better(one: Run, other: Run, contest: Contest) -> Bool {
  margin = margin_over(one, other) else return true
  if contest.is_one_name {
    have_one_name(one, other) and margin.abs() >= contest.margin
  } else {
    have_one_name(one, other) or margin.abs() >= contest.margin
  }
}

spec fn is_ranked(runs: [Run]) -> Bool {
  every below in 0..runs.size {
    every above in 0..below { not beats(runs[below], runs[above]) }
  }
}

proof fn finishers_come_first(runs: [Run], in_order: [Run]) {
  require is_permutation(in_order, runs) and is_ranked(in_order)
  claim (runs.count(run => run.total() is not none) >= 2)
    == (in_order.size >= 2 and margin_over(in_order[0], in_order[1]) is not none)

  if in_order.size >= 2 and in_order[1].total() is none {
    prove every run in in_order[1..] { run.total() is none }
  }
}

proof fn neighbors_are_closest(runs: [Run], in_order: [Run], closest: Contest) {
  require is_permutation(in_order, runs) and is_ranked(in_order)
  require every i in 1..in_order.size { are_no_better(in_order[i - 1], in_order[i], closest) }
  claim every later in 0..runs.size {
    every earlier in 0..later { are_no_better(runs[earlier], runs[later], closest) }
  }

  prove every below in 0..in_order.size {
    every above in 0..below { are_no_better(in_order[above], in_order[below], closest) }
  }
}
