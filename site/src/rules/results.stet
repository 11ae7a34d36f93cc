// The finishing order.
import ./run { Run }

// A run with no finish time has no place.
pub data Standing { run: Run, place: Int? }

pub fn standings(runs: [Run]) -> List<Standing> {
  // Every run is listed exactly once, and nobody is listed below a run that they beat.
  claim is_permutation(result.map(it => it.run), runs)
  claim every below in 0..result.size {
    every above in 0..below { not beats(result[below].run, result[above].run) }
  }

  claim every standing in result { standing.place == place_of(standing.run, runs) }

  in_order = runs.sorted_by(run => (run.total() is none, run.total() else 0))
  in_order.map(run => Standing { run, place: place_of(run, runs) })
}

// Runs that tie share a place, and the places that they would have taken are skipped.
pub fn place_of(run: Run, runs: [Run]) -> Int? {
  claim (result is none) == (run.total() is none)
  claim if result is some(place) { place == 1 + runs.count(other => beats(other, run)) }

  total = try run.total()
  1 + runs.count(other => (other.total() else total) < total)
}

// Two boats that finished next to each other, and the time between them.
pub data Contest { ahead: Int, behind: Int, margin: Int }

// If several are equally close, this is the one that's highest up the results.
pub fn closest_contest(runs: [Run]) -> Contest? {
  in_order = standings(runs).map(it => it.run)
  var contests = List<Contest>()
  for i in 1..in_order.size {
    (ahead, behind) = (in_order[i - 1], in_order[i])
    (some(quicker), some(slower)) = (ahead.total(), behind.total()) else break
    contests.push(Contest { ahead: ahead.boat, behind: behind.boat, margin: slower - quicker })
  }

  contests.min_by(contest => contest.margin)
}

spec fn beats(run: Run, other: Run) -> Bool {
  match (run.total(), other.total()) {
    (some(total), some(other_total)) => total < other_total
    (some(_), none) => true
    (none, _) => false
  }
}
