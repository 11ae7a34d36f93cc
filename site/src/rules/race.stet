// A course, and the runs that were timed down it.
import ./run { Run }

// An international course has up to 25 gates. The river has room to draw a few more.
pub type GateCount = Int where 1 <= it <= 30, "A course has from 1 to 30 gates."

pub type Race {
  pub readonly title: Text,
  pub readonly gates: GateCount,
  pub readonly runs: List<Run>,
}
  // Every run has a mark for each gate and the finish, and no two wear the same number.
  claim every run in @runs { run.marks.size == @gates + 1 }
  claim every later in 0..@runs.size {
    every earlier in 0..later { @runs[earlier].boat != @runs[later].boat }
  }

pub fn Race.new(take title: Text, gates: GateCount) -> Race { Race { title, gates, runs: [] } }

pub fn Race.sections(self) -> Size { @gates + 1 }

pub fn Race.find(self, boat: Int) -> Run? { @runs.first_where(run => run.boat == boat) }

pub data WrongCourse {}

// Adds a run, or replaces the one that has its number.
pub fn Race.put(edit self, take run: Run) {
  claim succeeds == (run.marks.size == @gates + 1)
  claim if succeeds { @runs.has(run) } else { identical(self, old self) }
  claim every i, other in old @runs { other.boat == run.boat or @runs[i] == other }

  if run.marks.size != @sections() { fail WrongCourse {} }
  match @runs.find_where(other => other.boat == run.boat) {
    some(at) => @runs[at] = run
    none => @runs.push(run)
  }
}
