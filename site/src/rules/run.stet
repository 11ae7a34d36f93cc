// One paddler's timed run. A course has a mark at each gate and one at the finish, and leg n is the
// water that leads to mark n, so a gate's penalty belongs to the leg that ends there.
//
// Marks and legs count from 0. Gates have the numbers that they wear on the river, which count from
// 1, so mark n is at gate n + 1. Where the start needs a gate's number, it has 0.
import json { Json }
import ./hundredths { Hundredths, hour }

// An international course has up to 25 gates. The river has room to draw a few more.
pub const max_gates = 30

// `split` is the stopwatch's time since the start, without penalties, or none if it was missed.
pub data Mark { split: Hundredths? = none, penalty: Hundredths = 0 }
pub Mark is Json

// `boat` is the number that the run wears, which tells apart two runs by the same paddler.
pub type Run {
  pub readonly boat: Int,
  pub readonly name: Text,
  pub readonly marks: List<Mark>,
  // This is empty if the run has no class.
  pub readonly class: Text = "",
}
  claim @marks.size >= 1 and is_in_order(@marks)
  // The finish isn't a gate, so it can't have a penalty. A sheet has no column for one.
  claim @marks.size <= max_gates + 1 and @marks[@marks.size - 1].penalty == 0

// A run with no class is saved as it always was, so a tab that has an older page can still read it.
pub Run is Json { omits_defaults = true }

pub fn Run.new(boat: Int, take name: Text, take marks: List<Mark>, take class: Text = "") -> Run {
  require marks.size >= 1 and is_in_order(marks)
  require marks.size <= max_gates + 1 and marks[marks.size - 1].penalty == 0

  Run { boat, name, marks, class }
}

// Whether every split is after the start, and after all the splits upstream of it.
pub fn is_in_order(marks: [Mark]) -> Bool {
  every later in 0..marks.size {
    match marks[later].split {
      some(split) => split > 0
        and every earlier in 0..later { (marks[earlier].split else 0) < split }
      none => true
    }
  }
}

// The stopwatch's time at the finish, without penalties.
pub fn Run.time(self) -> Hundredths? { @marks[@marks.size - 1].split }

pub fn Run.has_time_at(self, gate: Int) -> Bool { @marks[gate - 1].split is not none }

// How far down the course the run is known to have got, which is as far as its last split.
pub fn Run.marks_reached(self) -> Size {
  claim result <= @marks.size and every mark in @marks[result..] { mark.split is none }
  claim result == 0 or @marks[result - 1].split is not none

  last = @marks.find_last_where(mark => mark.split is not none) else return 0
  last + 1
}

// The penalties of all the gates upstream of a mark.
fn Run.penalties_before(self, mark: Size) -> Int { @marks[..mark].sum(it => Int(it.penalty)) }

pub fn Run.penalties(self) -> Int { @penalties_before(@marks.size) }

// The time that the run is ranked by. A penalty counts even if its gate's split is missing.
pub fn Run.total(self) -> Int? {
  spec finish = @marks[@marks.size - 1].split
  claim never panics
  claim (result is none) == (finish is none)
  claim if finish is some(time) { result == time + @marks.sum(it => Int(it.penalty)) }

  try @time() + @penalties()
}

// The water from one timed gate to the next. Its legs, and its marks, are those in `from..to`.
pub data Section { from: Size, to: Size } where from < to <= max_gates + 1

pub fn Run.penalties_in(self, section: Section) -> Int {
  require section.to <= @marks.size
  claim never panics

  @marks[section.from..section.to].sum(it => Int(it.penalty))
}

// This needs the splits at both of the section's ends.
pub fn Run.paddling_in(self, section: Section) -> Int? {
  require section.to <= @marks.size
  claim if result is some(time) { 0 < time < hour }

  entered = if section.from == 0 { 0 } else { try @marks[section.from - 1].split }
  try @marks[section.to - 1].split - entered
}

pub fn Run.section_time(self, section: Section) -> Int? {
  try @paddling_in(section) + @penalties_in(section)
}

// A boat's time as it leaves the start, each gate and the finish, with the penalties so far. These
// all come from recorded splits.
pub type Checkpoints = List<Int?>

pub fn Run.checkpoints(self) -> Checkpoints {
  claim result.size == @marks.size + 1 and result[0] == 0 and result[@marks.size] == @total()

  // Each is its mark's split, plus the penalty there and all those upstream, timed or not.
  claim every at, mark in @marks {
    match mark.split {
      some(split) => result[at + 1] == split + @marks[..at + 1].sum(it => Int(it.penalty))
      none => result[at + 1] is none
    }
  }

  List.filled_by(@marks.size + 1, gate => @time_leaving(gate))
}

fn Run.time_leaving(self, gate: Size) -> Int? {
  if gate == 0 { 0 } else { try @marks[gate - 1].split + @penalties_before(gate) }
}

pub data GateInUse { gate: Int, name: Text }

// The same run with gates added or taken away just above the finish. Only blank ones can go.
pub fn Run.with_gates(self, gates: Size) -> Run {
  spec had = @marks.size - 1
  claim fails
    == any gate in gates..had { @marks[gate].split is not none or @marks[gate].penalty > 0 }
  claim if succeeds {
    result.boat == @boat and result.marks.size == gates + 1 and result.total() == @total()
  }

  claim if succeeds { result.class == @class }

  // Every split and penalty stays at its own gate, and a new gate has neither.
  claim if succeeds {
    result.name == @name and result.marks[gates] == @marks[had] and every gate in 0..gates {
      result.marks[gate] == if gate < had { @marks[gate] } else { Mark {} }
    }
  }

  finish = @marks.size - 1
  kept = min(gates, finish)
  if @marks[kept..finish].find_last_where(mark => mark != Mark {}) is some(used) {
    fail GateInUse { gate: kept + used + 1, name: @name }
  }

  marks = @marks[..kept].list() + List.filled(gates - kept, Mark {}) + [@marks[finish]]
  Run(@boat, @name, marks, class: @class)
}
