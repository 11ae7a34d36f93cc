// The splits that the coach missed, as the replay guesses them. They're worked out afresh from the
// runs and never put into one, so nothing that's ranked or saved can see them.
import ./figure { Figure, Timeline }
import ./race { Race }
import ./run { Run, Section }
import ./voyage { Weight, duration, legs_of, pace_of }

// The race only says which gates are timed.
pub fn timeline_of(run: Run, race: Race, pace: [Weight]) -> Timeline {
  require pace.size == run.marks.size

  recorded = run.checkpoints()
  legs = legs_of(run, pace)
  List.filled_by(recorded.size, gate => match recorded[gate] {
    some(time) => some(Figure { time })
    none if race.is_timed(gate) and gate < legs.size =>
      some(Figure { time: duration(legs[..gate]), is_estimate: true })
    none => none
  })
}

// Each run's time for each section, with its penalties, at this race's usual pace.
pub fn section_times(race: Race) -> List<List<Figure?>> {
  (sections, pace) = (race.sections(), pace_of(race))
  race.runs.map(run => {
    timeline = timeline_of(run, race, pace)
    sections.map(section => time_in(section, timeline))
  })
}

fn time_in(section: Section, timeline: [Figure?]) -> Figure? {
  (try timeline[section.to]).minus(try timeline[section.from])
}
