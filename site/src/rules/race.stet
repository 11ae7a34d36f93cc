// A course, and the runs that were timed down it.
import json { Json }
import ./run { Run, max_gates }

pub type GateCount = Int where 1 <= it <= max_gates, "A course has from 1 to 30 gates."

pub type Race {
  pub readonly title: Text,
  pub readonly gates: GateCount,
  pub readonly runs: List<Run>,
  // A number is never given out twice, so a deleted run can always be put back.
  pub readonly next_boat: Int,
}
  // Every run has a mark for each gate and the finish, and no two wear the same number.
  claim every run in @runs { run.marks.size == @gates + 1 and run.boat < @next_boat }
  // allow(slow-guard): A race has a club's worth of runs.
  claim every later in 0..@runs.size {
    every earlier in 0..later { @runs[earlier].boat < @runs[later].boat }
  }
  claim every method { @next_boat >= old @next_boat }

pub Race is Json

pub fn Race.new(take title: Text, gates: GateCount) -> Race {
  Race { title, gates, runs: [], next_boat: 1 }
}

pub fn Race.legs(self) -> Size { @gates + 1 }

pub fn Race.find(self, boat: Int) -> Run? {
  claim every run in @runs { (result == run) == (run.boat == boat) }
  claim if result is some(run) { @runs.has(run) }

  @runs.first_where(run => run.boat == boat)
}

pub data WrongCourse {}
pub data RunChanged { now: Run }

// Adds a run, or replaces the one that has its number. `replacing` is that run as the caller saw
// it.
pub fn Race.put(edit self, take run: Run, replacing: Run? = none) {
  // Nothing is overwritten unseen, however long ago the caller looked.
  claim every other in old @runs { other == replacing or @runs.has(other) }

  claim succeeds
    == (run.marks.size == @gates + 1
      and every other in old @runs { other.boat != run.boat or other == replacing })
  claim if succeeds { @runs.has(run) } else { identical(self, old self) }
  claim every other in old @runs { other.boat == run.boat or @runs.has(other) }
  claim every other in @runs { other == run or (old @runs).has(other) }
  claim @title == old @title and @gates == old @gates

  if run.marks.size != @legs() { fail WrongCourse {} }
  if @find(run.boat) is some(now) and now != replacing { fail RunChanged { now } }
  @next_boat = max(@next_boat, run.boat + 1)
  match @runs.find_where(other => other.boat >= run.boat) {
    some(at) if @runs[at].boat == run.boat => @runs[at] = run
    some(at) => @runs.insert(at, run)
    none => @runs.push(run)
  }
}

// Puts in a run that was typed, or deleted, when the course may have had other gates.
pub fn Race.fit_in(edit self, run: Run, replacing: Run? = none) {
  claim if succeeds { @runs.has(run.with_gates(@gates)) } else { identical(self, old self) }
  claim every other in old @runs {
    @runs.has(other)
      or (replacing is some(was) and was.with_gates(@gates) returns fitted and other == fitted)
  }

  // If the run that was seen no longer fits the course, it can't be the one that's there now.
  seen = replacing?.with_gates(@gates) catch _ { none }
  @put(run.with_gates(@gates), replacing: seen)
}

pub fn Race.remove(edit self, boat: Int) -> Run? {
  claim result == (old self).find(boat)
  claim identical(self, Race { ..old self, runs: @runs })
  claim every run in old @runs { @runs.has(run) == (run.boat != boat) }
  claim every run in @runs { (old @runs).has(run) }

  @runs.remove(try @runs.find_where(run => run.boat == boat))
}

// Fails with GateInUse if that would lose a split or a penalty.
pub fn Race.set_course(edit self, take title: Text, gates: GateCount) {
  claim @runs.size == old @runs.size
  claim every i, run in old @runs { @runs[i].total() == run.total() }
  claim succeeds == every run in old @runs { run.with_gates(gates) succeeds }
  claim if fails {
    identical(self, old self)
  } else {
    @title == title
      and @gates == gates
      and every i, run in old @runs { @runs[i] == run.with_gates(gates) }
  }

  @runs = @runs.map(run => run.with_gates(gates))
  @gates = gates
  @title = title
}
