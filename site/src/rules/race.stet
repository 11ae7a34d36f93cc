// A course, and the runs that were timed down it.
import json { Json }
import ./run { Run, Section, max_gates }

pub type GateCount = Int where 1 <= it <= max_gates, "A course has from 1 to 30 gates."

pub type Race {
  pub readonly title: Text,
  pub readonly gates: GateCount,
  pub readonly runs: List<Run>,
  // A number is never given out twice, so a deleted run can always be put back.
  pub readonly next_boat: Int,
  // The numbers of the gates that take a penalty but no time.
  pub readonly untimed: Set<Int> = Set(),
}
  // Every run has a mark for each gate and the finish, and no two wear the same number.
  claim every run in @runs { run.marks.size == @gates + 1 and run.boat < @next_boat }
  // allow(slow-guard): A race has a club's worth of runs.
  claim every later in 0..@runs.size {
    every earlier in 0..later { @runs[earlier].boat < @runs[later].boat }
  }
  // The finish is always timed, and no run has a time at a gate that isn't.
  // allow(slow-guard): A course has at most 30 gates.
  claim every gate in @untimed {
    1 <= gate <= @gates and every run in @runs { not run.has_time_at(gate) }
  }
  claim every method { @next_boat >= old @next_boat }

pub Race is Json

pub fn Race.new(take title: Text, gates: GateCount) -> Race {
  Race { title, gates, runs: [], next_boat: 1 }
}

// A race with no runs yet, where `is_timed` is asked about each gate by its number.
pub fn Race.timed_where(take title: Text, gates: GateCount, is_timed: fn(Int) -> Bool) -> Race {
  untimed = gate_numbers(gates).filter(gate => not is_timed(gate))
  Race { ..Race(title, gates), untimed: Set.of(untimed) }
}

fn gate_numbers(gates: GateCount) -> List<Int> { List.filled_by(gates, mark => mark + 1) }

pub fn Race.legs(self) -> Size { @gates + 1 }

pub fn Race.has_classes(self) -> Bool { @runs.any(run => not run.class.is_empty()) }

// Gate 0 is the start, and the finish comes after the last gate.
pub fn Race.is_timed(self, gate: Int) -> Bool { not @untimed.has(gate) }

pub fn Race.sections(self) -> List<Section> {
  claim are_end_to_end(result, @gates + 1)
  claim every section in result {
    section.to <= @gates + 1
      and @is_timed(section.from)
      and @is_timed(section.to)
      and every gate in section.from + 1..section.to { not @is_timed(gate) }
  }

  var sections = List<Section>(), from: Size = 0
  for to in 1..=@legs() {
    if not @is_timed(to) { continue }
    sections.push(Section { from, to })
    from = to
  }

  sections
}

// They run from the start to `finish`, and each begins where the one before it ended.
pub spec fn are_end_to_end(sections: [Section], finish: Int) -> Bool {
  sections.size <= finish
    and (sections.last()?.to else 0) == finish
    and every i, section in sections {
      section.from == (if i == 0 { 0 } else { sections[i - 1].to })
        and every earlier in 0..i { sections[earlier].to <= section.from }
    }
}

pub fn Race.find(self, boat: Int) -> Run? {
  claim every run in @runs { (result == run) == (run.boat == boat) }
  claim if result is some(run) { @runs.has(run) }

  @runs.first_where(run => run.boat == boat)
}

// The same course with just some of its runs, which keep their numbers.
pub fn Race.only(self, is_kept: pure fn(Run) -> Bool) -> Race {
  claim result.runs == @runs.filter(run => is_kept(run))
  claim result.gates == @gates and identical(result.untimed, @untimed)

  Race { ..self, runs: @runs.filter(run => is_kept(run)) }
}

pub data WrongCourse {}
pub data GateUntimed { gate: Int }
pub data RunChanged { now: Run }

// Adds a run, or replaces the one that has its number. `replacing` is that run as the caller saw
// it.
pub fn Race.put(edit self, take run: Run, replacing: Run? = none) {
  // Nothing is overwritten unseen, however long ago the caller looked.
  claim every other in old @runs { other == replacing or @runs.has(other) }

  claim succeeds
    == (run.marks.size == @gates + 1
      and (every gate in @untimed { run.marks[gate - 1].split is none })
      and every other in old @runs { other.boat != run.boat or other == replacing })
  claim if succeeds { @runs.has(run) } else { identical(self, old self) }
  claim every other in old @runs { other.boat == run.boat or @runs.has(other) }
  claim every other in @runs { other == run or (old @runs).has(other) }
  claim @title == old @title and @gates == old @gates and @untimed == old @untimed

  if run.marks.size != @legs() { fail WrongCourse {} }
  for gate in 1..=@gates {
    if not @is_timed(gate) and run.has_time_at(gate) { fail GateUntimed { gate } }
  }

  if @find(run.boat) is some(now) and now != replacing { fail RunChanged { now } }
  @next_boat = max(@next_boat, run.boat + 1)
  match @runs.find_where(other => other.boat >= run.boat) {
    some(at) if @runs[at].boat == run.boat => @runs[at] = run
    some(at) => @runs.insert(at, run)
    none => @runs.push(run)
  }
}

// Puts in a run that was typed, or deleted, when the course may have had other gates.
pub fn Race.fit_in(edit self, run: Run, replacing: Run? = none) {
  claim if succeeds { @runs.has(run.with_gates(@gates)) } else { identical(self, old self) }
  claim every other in old @runs {
    @runs.has(other)
      or (replacing is some(was) and was.with_gates(@gates) returns fitted and other == fitted)
  }

  // If the run that was seen no longer fits the course, it can't be the one that's there now.
  seen = replacing?.with_gates(@gates) catch _ { none }
  @put(run.with_gates(@gates), replacing: seen)
}

pub fn Race.remove(edit self, boat: Int) -> Run? {
  claim result == (old self).find(boat)
  claim identical(self, Race { ..old self, runs: @runs })
  claim every run in old @runs { @runs.has(run) == (run.boat != boat) }
  claim every run in @runs { (old @runs).has(run) }

  @runs.remove(try @runs.find_where(run => run.boat == boat))
}

pub fn Race.set_title(edit self, take title: Text) { @title = title }

// Fails with GateInUse if that would lose a split or a penalty.
pub fn Race.set_course(edit self, take title: Text, gates: GateCount) {
  claim @runs.size == old @runs.size
  claim every i, run in old @runs { @runs[i].total() == run.total() }
  claim succeeds == every run in old @runs { run.with_gates(gates) succeeds }
  claim if fails {
    identical(self, old self)
  } else {
    @title == title
      and @gates == gates
      and every i, run in old @runs { @runs[i] == run.with_gates(gates) }
  }

  // A gate that's added is timed, and the rest stay as they were.
  claim if succeeds {
    every gate in 1..=gates {
      @is_timed(gate) == (gate > old @gates or old @is_timed(gate))
    }
  }

  @runs = @runs.map(run => run.with_gates(gates))
  @untimed.retain(gate => gate <= gates)
  @gates = gates
  @title = title
}

// The timed gates at which no run has a time.
pub fn Race.gates_without_times(self) -> List<Int> {
  claim every gate: Int {
    result.has(gate)
      == (1 <= gate <= @gates
        and not @untimed.has(gate)
        and every run in @runs { run.marks[gate - 1].split is none })
  }

  gate_numbers(@gates)
    .filter(gate => @is_timed(gate) and not @runs.any(run => run.has_time_at(gate)))
}

pub data GateHasTime { gate: Int, name: Text }

pub fn Race.set_timed(edit self, gate: Int, is_timed: Bool) {
  require 1 <= gate <= @gates

  // No split or penalty changes, and so no total or place does.
  claim identical(self, Race { ..old self, untimed: @untimed })

  claim fails == (not is_timed and any run in @runs { run.marks[gate - 1].split is not none })
  claim every other: Int {
    @is_timed(other) == if succeeds and other == gate { is_timed } else { old @is_timed(other) }
  }

  if is_timed {
    _ = @untimed.swap_remove(gate)
  } else if @runs.first_where(run => run.has_time_at(gate)) is some(run) {
    fail GateHasTime { gate, name: run.name }
  } else {
    @untimed.add(gate)
  }
}
