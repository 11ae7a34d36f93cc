// The replay: where a boat is at each hundredth of a second after they all launch together.
import ./ghost { Ghost }
import ./hundredths { Hundredths, hour, second }
import ./race { Race }
import ./run { Mark, Run, Section, is_in_order, max_gates }

// A boat paddles down a leg, and then spins in the eddy at its gate for as long as its penalty.
pub data Leg { paddling: Hundredths, eddy: Hundredths }

pub type Position = paddling(leg: Size, elapsed: Int) | in_eddy(leg: Size, elapsed: Int) | at_rest

pub spec fn time_taken(legs: [Leg]) -> Int { legs.sum(leg => Int(leg.paddling) + leg.eddy) }

pub fn duration(legs: [Leg]) -> Int {
  claim result == time_taken(legs)

  legs.sum(leg => Int(leg.paddling) + leg.eddy)
}

pub fn position_at(legs: [Leg], clock: Int) -> Position {
  require clock >= 0
  claim (result is :at_rest) == (clock >= time_taken(legs))

  // A boat is in a gate's eddy from when it gets there until its penalty is over, and only then.
  claim every number, leg in legs {
    since = clock - time_taken(legs[..number]) - leg.paddling
    (result is :in_eddy(at, _) and at == number) == (0 <= since < leg.eddy)
  }

  // It's paddling down a leg from when it leaves one gate until it gets to the next.
  claim every number, leg in legs {
    since = clock - time_taken(legs[..number])
    (result is :paddling(at, _) and at == number) == (0 <= since < leg.paddling)
  }

  // The time that it has spent there is what's left of the clock after all that came before.
  claim match result {
    :paddling(number, elapsed) => number < legs.size
      and 0 <= elapsed < legs[number].paddling
      and clock == time_taken(legs[..number]) + elapsed
    :in_eddy(number, elapsed) => number < legs.size
      and 0 <= elapsed < legs[number].eddy
      and clock == time_taken(legs[..number]) + legs[number].paddling + elapsed
    :at_rest => true
  }

  var elapsed = clock
  for number, leg in legs {
    if elapsed < leg.paddling { return :paddling(number, elapsed) }
    elapsed -= leg.paddling
    if elapsed < leg.eddy { return :in_eddy(number, elapsed) }
    elapsed -= leg.eddy
  }

  :at_rest
}

// A run with no finish time stops at its last split. `pace` is only used to place the boat at a
// gate with no split, and never changes a result.
pub fn legs_of(run: Run, pace: [Weight]) -> List<Leg> {
  require pace.size == run.marks.size
  claim never panics
  claim result.size == run.marks_reached()
  claim every number, leg in result { leg.eddy == run.marks[number].penalty }
  claim every number, mark in run.marks {
    if mark.split is some(split) {
      number < result.size and result[..number + 1].sum(leg => leg.paddling) == split
    }
  }

  claim if run.total() is some(total) { time_taken(result) == total }

  var legs = List<Leg>(), clock = 0
  for number, mark in run.marks {
    invariant legs.size == number and clock == legs.sum(leg => leg.paddling)

    // The guesses so far have left time to make every split that's still ahead.
    invariant clock >= 0 and is_in_time(run.marks[number..], clock)

    paddling = time_to_next(run.marks[number..], pace[number..], clock) else break
    legs.push(Leg { paddling, eddy: mark.penalty })
    clock += paddling
  }

  legs
}

// The time to the first of these marks. If its split is missing, that's its share of the time to
// the next one that has a split.
fn time_to_next(ahead: [Mark], pace: [Weight], clock: Int) -> Int? {
  require pace.size == ahead.size <= max_gates + 1
  proved require is_in_order(ahead) and clock >= 0 and is_in_time(ahead, clock)
  claim never panics

  // A guess never takes the boat backward, or makes it late for a split.
  claim if result is some(time) { 0 <= time < hour and is_in_time(ahead, clock + time) }

  timed = try ahead.find_where(mark => mark.split is not none)
  remaining = try ahead[timed].split - clock
  if timed == 0 { return remaining }
  remaining * pace[0] / pace[..timed + 1].sum(it => Int(it))
}

spec fn is_in_time(ahead: [Mark], clock: Int) -> Bool {
  every mark in ahead {
    if mark.split is some(split) { clock <= split }
  }
}

// How long a leg usually takes, next to the others.
pub type Weight = Hundredths where it > 0

// Slalom gates tend to be about this far apart.
const usual_leg = 6 * second

// The field's middle time for each section, without penalties, shared evenly among its legs.
pub fn pace_of(race: Race) -> List<Weight> {
  claim result.size == race.gates + 1

  sections = race.sections()
  var pace = List<Weight>()
  for i, section in sections {
    invariant pace.size == if i == 0 { 0 } else { sections[i - 1].to }

    pace.grow_by(section.to - section.from, usual_leg_in(section, race.runs))
  }

  pace
}

fn usual_leg_in(section: Section, runs: [Run]) -> Weight {
  require every run in runs { section.to <= run.marks.size }
  claim never panics

  times = runs.filter_map(run => run.paddling_in(section))
  if times.is_empty() { return usual_leg }
  times.sorted()[times.size / 2].ceil_div(section.to - section.from)
}

// The ghost goes down each section just as its supplier's boat does. It stops short of the first
// that nobody can supply.
pub fn ghost_legs(race: Race, pace: [Weight]) -> List<Leg> {
  require pace.size == race.gates + 1
  spec ideal = Ghost.of(race)
  claim result.size == (ideal.gap()?.from else pace.size)
  claim if ideal.total() is some(total) { time_taken(result) == total }

  // It spins at each gate for just its supplier's penalty there, and paddles for the rest of the
  // section's time.
  claim every i, section in ideal.sections {
    if section.to <= result.size { follows_supplier(result, ideal, i, race.runs) }
  }

  ghost = Ghost.of(race)
  var legs = List<Leg>()
  for i, section in ghost.sections {
    invariant legs.size == if i == 0 { 0 } else { ghost.sections[i - 1].to }
    invariant time_taken(legs) == ghost.stitches[..i].sum(it => it?.time else 0)
    invariant every earlier in 0..i { follows_supplier(legs, ghost, earlier, race.runs) }

    stitch = ghost.stitches[i] else break
    legs.extend(legs_through(section, race.runs[stitch.supplier], pace))
  }

  legs
}

fn legs_through(section: Section, run: Run, pace: [Weight]) -> List<Leg> {
  require section.to <= pace.size == run.marks.size and run.section_time(section) is not none
  claim never panics
  claim result.size == section.to - section.from and run.section_time(section) == time_taken(result)
  claim every number, leg in result { leg.eddy == run.marks[section.from + number].penalty }

  legs_of(run, pace)[section.from..section.to]
}

spec fn follows_supplier(legs: [Leg], ghost: Ghost, i: Int, runs: [Run]) -> Bool {
  section = ghost.sections[i]
  ghost.stitches[i] is some(stitch)
    and time_taken(legs[..section.to]) == ghost.stitches[..i + 1].sum(it => it?.time else 0)
    and every mark in section.from..section.to {
      legs[mark].eddy == runs[stitch.supplier].marks[mark].penalty
    }
}

// A coach who stops the replay at a gate's split, plus the penalties upstream, sees the boat get
// there at that very hundredth. It then spins there for exactly its penalty.
pub proof fn boats_keep_to_their_splits(run: Run, pace: [Weight], mark: Size, clock: Int) {
  require pace.size == run.marks.size and mark < run.marks.size and clock >= 0
  claim if run.marks[mark].split is some(split) and legs_of(run, pace) returns legs {
    due = split + run.marks[..mark].sum(it => Int(it.penalty))
    position = position_at(legs, clock)
    (marks_behind(legs, position) > mark) == (clock >= due)
      and (position is :in_eddy(at, _) and at == mark)
        == (due <= clock < due + run.marks[mark].penalty)
  }
}

pub spec fn marks_behind(legs: [Leg], position: Position) -> Int {
  match position {
    :paddling(number, _) => number
    :in_eddy(number, _) => number + 1
    :at_rest => legs.size
  }
}

// Someone who watches the replay never sees a boat get home while one that beat it is still racing.
pub proof fn boats_finish_in_order(winner: Run, loser: Run, pace: [Weight], clock: Int) {
  require pace.size == winner.marks.size == loser.marks.size and clock >= 0
  require winner.total() is some(quicker) and loser.total() is some(slower) and quicker <= slower
  claim if legs_of(winner, pace) returns ahead and legs_of(loser, pace) returns behind {
    if position_at(behind, clock) is :at_rest { position_at(ahead, clock) is :at_rest }
  }
}
