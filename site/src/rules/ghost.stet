// The ideal run, stitched together from everyone's best sections.
import ./duel { Checkpoints }
import ./hundredths { hour }
import ./race { Race }
import ./run { Run, max_gates }

// One of the ghost's sections. `supplier` is a position among the race's runs, and `time` includes
// that run's penalty. A split and a penalty are each under an hour.
pub data Stitch { supplier: Size, time: Int } where 0 < time < 2 * hour

// There's an item for each section, which is none if no run was timed through it.
pub data Ghost { stitches: List<Stitch?> } where stitches.size <= max_gates + 1

pub fn Ghost.of(race: Race) -> Ghost {
  claim result.stitches.size == race.gates + 1
  claim every section, stitch in result.stitches { stitch == best_in(race.runs, section) }

  Ghost { stitches: List.filled_by(race.legs(), section => best_in(race.runs, section)) }
}

pub fn best_in(runs: [Run], section: Size) -> Stitch? {
  require every run in runs { section < run.marks.size }
  claim (result is none) == every run in runs { not has_both_splits(run, section) }
  claim if result is some(best) {
    best.supplier < runs.size
      and has_both_splits(runs[best.supplier], section)
      and best.time == with_penalty(runs[best.supplier], section)
      and every run in runs {
        if has_both_splits(run, section) { best.time <= with_penalty(run, section) }
      }
  }

  // If several runs are equally quick, the one that was entered first supplies the section.
  claim if result is some(best) {
    every earlier in runs[..best.supplier] {
      if has_both_splits(earlier, section) { best.time < with_penalty(earlier, section) }
    }
  }

  supplier = try runs.find_min_by(
    run => (run.section_time(section) is none, run.section_time(section) else 0)
  )
  Stitch { supplier, time: try runs[supplier].section_time(section) }
}

// A ghost that lacks a section has no total.
pub fn Ghost.total(self) -> Int? {
  claim (result is none) == any stitch in @stitches { stitch is none }
  claim if result is some(total) { total == @stitches.sum(stitch => stitch?.time else 0) }

  @time_leaving(@stitches.size)
}

pub fn Ghost.checkpoints(self) -> Checkpoints {
  claim result.size == @stitches.size + 1 and result[@stitches.size] == @total()

  // Each adds up the sections so far, and there's none from the first missing section on.
  claim every gate, checkpoint in result {
    if every stitch in @stitches[..gate] { stitch is not none } {
      checkpoint == @stitches[..gate].sum(stitch => stitch?.time else 0)
    } else {
      checkpoint is none
    }
  }

  List.filled_by(@stitches.size + 1, gate => @time_leaving(gate))
}

fn Ghost.time_leaving(self, gate: Size) -> Int? {
  if @stitches[..gate].any(stitch => stitch is none) { return none }
  @stitches[..gate].sum(stitch => stitch?.time else 0)
}

spec fn has_both_splits(run: Run, section: Int) -> Bool {
  run.marks[section].split is not none
    and (section == 0 or run.marks[section - 1].split is not none)
}

spec fn with_penalty(run: Run, section: Int) -> Int {
  split_before(run, section + 1) - split_before(run, section) + run.marks[section].penalty
}

spec fn split_before(run: Run, section: Int) -> Int {
  if section == 0 { 0 } else { run.marks[section - 1].split else 0 }
}

// An ideal that a real paddler could beat would be no ideal. This needs all of the run's splits,
// since a run may have been the quickest through sections that it can't supply.
pub proof fn no_fully_timed_run_beats_the_ghost(race: Race, run: Run) {
  require race.runs.has(run) and every mark in run.marks { mark.split is not none }
  claim Ghost.of(race).total() is some(ideal) and run.total() is some(total) and ideal <= total

  stays_ahead(Ghost.of(race), run, race.legs())
}

proof fn stays_ahead(ghost: Ghost, run: Run, sections: Int) {
  require 0 <= sections <= run.marks.size == ghost.stitches.size
  require every section, stitch in ghost.stitches {
    (stitch?.time else 0) <= with_penalty(run, section)
  }

  claim ghost.stitches[..sections].sum(stitch => stitch?.time else 0)
    <= split_before(run, sections) + run.marks[..sections].sum(it => Int(it.penalty))

  if sections > 0 { stays_ahead(ghost, run, sections - 1) }
}
