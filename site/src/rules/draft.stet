// A run as it's typed, which may not make sense yet. Reading one is the only way that a person's
// text becomes a Run.
import json { Json }
import unicode
import ./hundredths { Hundredths, show, show_short }
import ./run { Mark, Run }

// The split and the penalty that were typed for one gate, or for the finish.
pub data TypedMark { split: Text = "", penalty: Text = "" }
pub data Draft { name: Text, marks: List<TypedMark>, class: Text = "" }
pub TypedMark is Json
pub Draft is Json { marks as "entries" }

pub type Field = name | class | split(mark: Size) | penalty(mark: Size)
pub data Mistake { field: Field, advice: Text }

pub fn Draft.blank(legs: Size) -> Draft {
  Draft { name: "", marks: List.filled(legs, TypedMark {}) }
}

pub fn Draft.of(run: Run) -> Draft {
  claim result.name == run.name and result.class == run.class

  marks = run.marks.map(mark => TypedMark {
    split: mark.split.map(it => show(it)) else "",
    penalty: if mark.penalty == 0 { "" } else { show_short(mark.penalty) },
  })

  Draft { name: run.name, marks, class: run.class }
}

// Fails with the first Mistake.
pub fn Draft.to_run(self, boat: Int) -> Run {
  claim succeeds == (not @name.is_blank() and @read_marks() succeeds)
  claim if succeeds {
    result.boat == boat and result.name == @name.trim() and result.marks == @read_marks()
  }

  claim if succeeds { result.class == unicode.trim(@class) }

  if @name.is_blank() {
    fail Mistake { field: :name, advice: "Give the paddler's name." }
  }

  Run(boat, @name.trim(), @read_marks(), class: unicode.trim(@class))
}

pub fn Draft.read_marks(self) -> List<Mark> {
  claim if succeeds { result.size == @marks.size and run.is_in_order(result) }

  // Each mark has just what was typed beside it.
  claim if succeeds {
    every at, typed in @marks { as_typed(typed) == result[at] }
  }

  // A draft is only refused for a real mistake.
  claim succeeds == every at in 0..@marks.size { makes_sense(@marks, at) }

  var so_far = List<Mark>(), latest = 0
  for mark, typed in @marks {
    invariant run.is_in_order(so_far) and latest >= 0
    invariant every earlier in so_far { (earlier.split else 0) <= latest }
    invariant latest == 0 or any at in 0..mark { as_typed(@marks[at])?.split == latest }
    invariant so_far.size == mark and every at in 0..mark { as_typed(@marks[at]) == so_far[at] }
    invariant every at in 0..mark { makes_sense(@marks, at) }

    split = read_split(typed.split.trim(), mark, latest)
    penalty = read_penalty(typed.penalty.trim(), mark)
    if penalty > 0 and mark == @marks.size - 1 {
      fail Mistake { field: :penalty(mark), advice: "The finish can't have a penalty." }
    }

    so_far.push(Mark { split, penalty })
    latest = split else latest
  }

  so_far
}

// A blank is a missing split, or no penalty. Anything else has to be a time.
spec fn as_typed(typed: TypedMark) -> Mark? {
  (split, penalty) = (typed.split.trim(), typed.penalty.trim())
  Mark {
    split: if split.is_empty() { none } else { some(try hundredths.parse(split)) },
    penalty: if penalty.is_empty() {
      0
    } else {
      try hundredths.parse(penalty.strip_prefix("+") else penalty)
    },
  }
}

spec fn makes_sense(marks: [TypedMark], at: Int) -> Bool {
  mark = as_typed(marks[at]) else return false
  if mark.penalty > 0 and at == marks.size - 1 { return false }
  split = mark.split else return true
  split > 0 and every earlier in 0..at { (as_typed(marks[earlier])?.split else 0) < split }
}

fn read_split(text: Str, mark: Size, latest: Int) -> Hundredths? {
  if text.is_empty() { return none }
  field = Field.split(mark)
  split = hundredths.parse(text)
    else fail Mistake { field, advice: "Write a time such as 83.45 or 1:23.45, under an hour." }
  if split <= latest {
    fail Mistake {
      field,
      advice: "Times count from the start, so this must be after {show(latest)}.",
    }
  }

  split
}

fn read_penalty(text: Str, mark: Size) -> Hundredths {
  if text.is_empty() { return 0 }
  hundredths.parse(text.strip_prefix("+") else text) else fail Mistake {
    field: :penalty(mark),
    advice: "Write the penalty in seconds, such as 2 or 50.",
  }
}

// The cells of a column or a row that was copied from a spreadsheet. A blank one is a missing
// split. It's none for a block of cells, where there's no telling which gate each is for.
pub fn pasted_cells(text: Str) -> List<Text>? {
  if text.has('\t') and text.lines().size > 1 { return none }
  text.replace("\t", "\n").lines().map(cell => Text(cell.trim()))
}

// The marks that take a time, from this one down to the finish.
pub fn Draft.timed_from(self, mark: Size, untimed: Set<Int>) -> List<Size> {
  claim every at: Size {
    result.has(at) == (mark <= at < @marks.size and not untimed.has(at + 1))
  }

  claim every later in 0..result.size {
    every earlier in 0..later { result[earlier] < result[later] }
  }

  var marks = List<Size>()
  for at in mark..@marks.size {
    if not untimed.has(at + 1) { marks.push(at) }
  }

  marks
}

// Returns false, and changes nothing, if the times would run past the finish.
pub fn Draft.fill_from(edit self, mark: Size, splits: [Text], untimed: Set<Int>) -> Bool {
  spec boxes = old @timed_from(mark, untimed)
  claim result == (splits.size <= boxes.size)
  claim @name == old @name and @class == old @class and @marks.size == old @marks.size
  claim if result {
    every i, split in splits { @marks[boxes[i]].split == split }
  }

  claim every at, typed in old @marks {
    @marks[at].penalty == typed.penalty
      and (@marks[at].split == typed.split or (result and boxes[..splits.size].has(at)))
  }

  timed = @timed_from(mark, untimed)
  if splits.size > timed.size { return false }
  for i, split in splits { @marks[timed[i]].split = split }

  true
}

pub proof fn opening_a_run_changes_no_time(run: Run) {
  claim Draft.of(run).read_marks() == run.marks

  prove every at, mark in run.marks { as_typed(Draft.of(run).marks[at]) == mark } by {
    hundredths.a_time_reads_back(mark.split else 0)
    hundredths.a_time_reads_back(mark.penalty)
  }
}
