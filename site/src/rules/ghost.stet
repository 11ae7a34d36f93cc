// The ideal run, stitched together from everyone's best sections.
import ./hundredths { hour }
import ./race { Race, are_end_to_end }
import ./run { Checkpoints, Run, Section, max_gates }

// One of the ghost's sections. `supplier` is a position among the race's runs, and `time` includes
// that run's penalties. A split and each penalty are under an hour.
pub data Stitch { supplier: Size, time: Int } where 0 < time < (max_gates + 2) * hour

// There's a stitch for each section, which is none if no run was timed through it.
pub type Ghost { pub readonly sections: List<Section>, pub readonly stitches: List<Stitch?> }
  claim @stitches.size == @sections.size and 1 <= @sections.size <= max_gates + 1
  claim are_end_to_end(@sections, @sections[@sections.size - 1].to)

pub fn Ghost.of(race: Race) -> Ghost {
  claim result.sections == race.sections()
  claim every i, section in result.sections { result.stitches[i] == best_in(race.runs, section) }
  claim every i, section in result.sections {
    if result.stitches[i] is some(stitch) {
      stitch.supplier < race.runs.size
        and race.runs[stitch.supplier].section_time(section) == stitch.time
    }
  }

  sections = race.sections()
  Ghost { stitches: sections.map(section => best_in(race.runs, section)), sections }
}

pub fn best_in(runs: [Run], section: Section) -> Stitch? {
  require every run in runs { section.to <= run.marks.size }
  claim (result is none) == every run in runs { not has_both_splits(run, section) }
  claim if result is some(best) {
    best.supplier < runs.size
      and has_both_splits(runs[best.supplier], section)
      and best.time == with_penalties(runs[best.supplier], section)
      and every run in runs {
        if has_both_splits(run, section) { best.time <= with_penalties(run, section) }
      }
  }

  // If several runs are equally quick, the one that was entered first supplies the section.
  claim if result is some(best) {
    every earlier in runs[..best.supplier] {
      if has_both_splits(earlier, section) { best.time < with_penalties(earlier, section) }
    }
  }

  supplier = try runs.find_min_by(
    run => (run.section_time(section) is none, run.section_time(section) else 0)
  )
  Stitch { supplier, time: try runs[supplier].section_time(section) }
}

// A ghost that lacks a section has no total.
pub fn Ghost.total(self) -> Int? {
  claim (result is none) == any stitch in @stitches { stitch is none }
  claim if result is some(total) { total == @stitches.sum(stitch => stitch?.time else 0) }

  time_through(@stitches)
}

// The first section that nobody can supply, which the ghost stops before.
pub fn Ghost.gap(self) -> Section? {
  claim (result is none) == every stitch in @stitches { stitch is not none }
  claim every i, stitch in @stitches {
    if stitch is none and every earlier in @stitches[..i] { earlier is not none } {
      result == @sections[i]
    }
  }

  @sections[try @stitches.find_where(it => it is none)]
}

pub fn Ghost.stitch_over(self, leg: Size) -> Stitch? {
  @stitches[try @sections.find_where(section => leg < section.to)]
}

pub fn Ghost.checkpoints(self) -> Checkpoints {
  spec finish = @sections[@sections.size - 1].to
  claim result.size == finish + 1 and result[0] == 0 and result[finish] == @total()

  // Each adds up the sections so far, and there's none from the first missing section on.
  claim every i, section in @sections {
    if every stitch in @stitches[..i + 1] { stitch is not none } {
      result[section.to] == @stitches[..i + 1].sum(stitch => stitch?.time else 0)
    } else {
      result[section.to] is none
    }
  }

  // No time is guessed for an untimed gate.
  claim every gate in 1..result.size {
    result[gate] is none or any section in @sections { section.to == gate }
  }

  List.filled_by(@sections[@sections.size - 1].to + 1, gate => @time_leaving(gate))
}

fn Ghost.time_leaving(self, gate: Size) -> Int? {
  if gate == 0 { return 0 }
  last = try @sections.find_where(section => section.to == gate)
  time_through(@stitches[..last + 1])
}

fn time_through(stitches: [Stitch?]) -> Int? {
  require stitches.size <= max_gates + 1

  if stitches.any(stitch => stitch is none) { return none }
  stitches.sum(stitch => stitch?.time else 0)
}

spec fn has_both_splits(run: Run, section: Section) -> Bool {
  run.marks[section.to - 1].split is not none
    and (section.from == 0 or run.marks[section.from - 1].split is not none)
}

// The penalties are those after the section's first gate, up to and including its last.
spec fn with_penalties(run: Run, section: Section) -> Int {
  time_so_far(run, section.to) - time_so_far(run, section.from)
}

spec fn time_so_far(run: Run, gate: Int) -> Int {
  if gate == 0 { return 0 }
  (run.marks[gate - 1].split else 0) + run.marks[..gate].sum(it => Int(it.penalty))
}

// An ideal that a real paddler could beat would be no ideal. This needs a split at every timed
// gate, since a run may have been the quickest through sections that it can't supply.
pub proof fn no_fully_timed_run_beats_the_ghost(race: Race, run: Run) {
  require race.runs.has(run)
  require every at, mark in run.marks { mark.split is not none or race.untimed.has(at + 1) }
  claim Ghost.of(race).total() is some(ideal) and run.total() is some(total) and ideal <= total

  prove every section in race.sections() {
    section.to <= run.marks.size and has_both_splits(run, section)
  }

  stays_ahead(Ghost.of(race), run, race.sections().size)
}

proof fn stays_ahead(ghost: Ghost, run: Run, sections: Int) {
  require 1 <= sections <= ghost.sections.size
  require every i, section in ghost.sections {
    section.to <= run.marks.size
      and (ghost.stitches[i]?.time else 0) <= with_penalties(run, section)
  }

  claim ghost.stitches[..sections].sum(stitch => stitch?.time else 0)
    <= time_so_far(run, ghost.sections[sections - 1].to)

  if sections > 1 { stays_ahead(ghost, run, sections - 1) }
}
