// The splits that the coach missed, as the replay guesses them. They're worked out afresh from the
// runs and never put into one, so nothing that's ranked or saved can see them.
import ./figure { Figure, Timeline }
import ./race { Race }
import ./run { Run, Section }
import ./voyage { Weight, duration, legs_of, pace_of, time_taken }

// The race only says which gates are timed.
pub fn timeline_of(run: Run, race: Race, pace: [Weight]) -> Timeline {
  require pace.size == run.marks.size
  claim never panics
  claim result.size == run.marks.size + 1 and result[0] == Figure { time: 0 }

  // A recorded split is kept as it is. A missing one is estimated just if its gate is timed and the
  // run has a later one.
  claim every at, mark in run.marks {
    match (mark.split, result[at + 1]) {
      (some(split), some(figure)) => not figure.is_estimate
        and figure.time == split + run.marks[..at + 1].sum(it => Int(it.penalty))
      (some(_), none) => false
      (none, some(figure)) =>
        figure.is_estimate and race.is_timed(at + 1) and at < run.marks_reached()
      (none, none) => not race.is_timed(at + 1) or at >= run.marks_reached()
    }
  }

  // Either way, it's just when the boat leaves that gate in the replay.
  claim every gate, found in result {
    if found is some(figure) {
      gate <= run.marks_reached() and figure.time == time_taken(legs_of(run, pace)[..gate])
    }
  }

  recorded = run.checkpoints()
  legs = legs_of(run, pace)
  List.filled_by(recorded.size, gate => match recorded[gate] {
    some(time) => some(Figure { time })
    none if race.is_timed(gate) and gate < legs.size =>
      some(Figure { time: duration(legs[..gate]), is_estimate: true })
    none => none
  })
}

// Each run's time for each section, with its penalties, at this race's usual pace.
pub fn section_times(race: Race) -> List<List<Figure?>> {
  claim result.size == race.runs.size
  claim every i, run in race.runs { result[i] == sections_of(run, race, pace_of(race)) }

  pace = pace_of(race)
  race.runs.map(run => sections_of(run, race, pace))
}

fn sections_of(run: Run, race: Race, pace: [Weight]) -> List<Figure?> {
  require pace.size == run.marks.size == race.gates + 1
  claim result.size == race.sections().size

  // A section has a time just if the run is known to have got through it. That's the recorded time
  // if there is one, and is marked if there isn't.
  claim every i, section in race.sections() {
    match result[i] {
      some(figure) => section.to <= run.marks_reached()
        and figure.is_estimate == (run.section_time(section) is none)
        and figure.time == (run.section_time(section) else figure.time)
      none => section.to > run.marks_reached()
    }
  }

  // The table agrees with the replay, and no guess takes back any of a section's penalties.
  claim every i, section in race.sections() {
    if result[i] is some(figure) {
      figure.time == time_taken(legs_of(run, pace)[section.from..section.to])
        and figure.time >= run.penalties_in(section)
    }
  }

  // No time goes astray in a guess.
  claim if run.total() is some(total) { result.sum(it => it?.time else 0) == total }

  timeline = timeline_of(run, race, pace)
  sections = race.sections()
  var times = List<Figure?>()
  for i, section in sections {
    invariant times.size == i
      and every earlier in 0..i { times[earlier] == time_in(sections[earlier], timeline) }

    // A finisher's sections so far add up to its time at the last one's end.
    invariant if run.total() is not none {
      timeline[if i == 0 { 0 } else { sections[i - 1].to }]?.time
        == times.sum(it => it?.time else 0)
    }

    times.push(time_in(section, timeline))
  }

  times
}

fn time_in(section: Section, timeline: [Figure?]) -> Figure? {
  (try timeline[section.to]).minus(try timeline[section.from])
}
