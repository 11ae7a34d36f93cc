// A run as it's typed, which may not make sense yet. Reading one is the only way that a person's
// text becomes a Run.
import json { Json }
import unicode
import ./hundredths { Hundredths, show, show_short }
import ./run { Mark, Run }

pub data Entry { split: Text = "", penalty: Text = "" }
pub data Draft { name: Text, entries: List<Entry>, class: Text = "" }
pub Entry is Json
pub Draft is Json

pub type Field = name | class | split(mark: Size) | penalty(mark: Size)
pub data Mistake { field: Field, advice: Text }

pub fn Draft.blank(legs: Size) -> Draft { Draft { name: "", entries: List.filled(legs, Entry {}) } }

pub fn Draft.of(run: Run) -> Draft {
  claim result.name == run.name and result.class == run.class

  entries = run.marks.map(mark => Entry {
    split: mark.split.map(it => show(it)) else "",
    penalty: if mark.penalty == 0 { "" } else { show_short(mark.penalty) },
  })

  Draft { name: run.name, entries, class: run.class }
}

// Fails with the first Mistake.
pub fn Draft.to_run(self, boat: Int) -> Run {
  claim succeeds == (not @name.is_blank() and @marks() succeeds)
  claim if succeeds {
    result.boat == boat and result.name == @name.trim() and result.marks == @marks()
  }

  claim if succeeds { result.class == unicode.trim(@class) }

  if @name.is_blank() {
    fail Mistake { field: :name, advice: "Give the paddler's name." }
  }

  Run(boat, @name.trim(), @marks(), class: unicode.trim(@class))
}

pub fn Draft.marks(self) -> List<Mark> {
  claim if succeeds { result.size == @entries.size and run.is_in_order(result) }

  // Each mark has just what was typed beside it.
  claim if succeeds {
    every at, entry in @entries { as_typed(entry) == result[at] }
  }

  // A draft is only refused for a real mistake.
  claim succeeds == every at in 0..@entries.size { makes_sense(@entries, at) }

  var marks = List<Mark>(), latest = 0
  for mark, entry in @entries {
    invariant run.is_in_order(marks) and latest >= 0
    invariant every earlier in marks { (earlier.split else 0) <= latest }
    invariant latest == 0 or any at in 0..mark { as_typed(@entries[at])?.split == latest }
    invariant marks.size == mark and every at in 0..mark { as_typed(@entries[at]) == marks[at] }
    invariant every at in 0..mark { makes_sense(@entries, at) }

    split = read_split(entry.split.trim(), mark, latest)
    penalty = read_penalty(entry.penalty.trim(), mark)
    if penalty > 0 and mark == @entries.size - 1 {
      fail Mistake { field: :penalty(mark), advice: "The finish can't have a penalty." }
    }

    marks.push(Mark { split, penalty })
    latest = split else latest
  }

  marks
}

// A blank is a missing split, or no penalty. Anything else has to be a time.
spec fn as_typed(entry: Entry) -> Mark? {
  (split, penalty) = (entry.split.trim(), entry.penalty.trim())
  Mark {
    split: if split.is_empty() { none } else { some(try hundredths.parse(split)) },
    penalty: if penalty.is_empty() {
      0
    } else {
      try hundredths.parse(penalty.strip_prefix("+") else penalty)
    },
  }
}

spec fn makes_sense(entries: [Entry], at: Int) -> Bool {
  mark = as_typed(entries[at]) else return false
  if mark.penalty > 0 and at == entries.size - 1 { return false }
  split = mark.split else return true
  split > 0 and every earlier in 0..at { (as_typed(entries[earlier])?.split else 0) < split }
}

fn read_split(text: Str, mark: Size, latest: Int) -> Hundredths? {
  if text.is_empty() { return none }
  field = Field.split(mark)
  split = hundredths.parse(text)
    else fail Mistake { field, advice: "Write a time such as 83.45 or 1:23.45, under an hour." }
  if split <= latest {
    fail Mistake {
      field,
      advice: "Times count from the start, so this must be after {show(latest)}.",
    }
  }

  split
}

fn read_penalty(text: Str, mark: Size) -> Hundredths {
  if text.is_empty() { return 0 }
  hundredths.parse(text.strip_prefix("+") else text) else fail Mistake {
    field: :penalty(mark),
    advice: "Write the penalty in seconds, such as 2 or 50.",
  }
}

// The cells of a column or a row that was copied from a spreadsheet. A blank one is a missing
// split. It's none for a block of cells, where there's no telling which gate each is for.
pub fn pasted_cells(text: Str) -> List<Text>? {
  if text.has('\t') and text.lines().size > 1 { return none }
  text.replace("\t", "\n").lines().map(cell => Text(cell.trim()))
}

// The marks that take a time, from this one down to the finish.
pub fn Draft.timed_from(self, mark: Size, untimed: Set<Int>) -> List<Size> {
  claim every at: Size {
    result.has(at) == (mark <= at < @entries.size and not untimed.has(at + 1))
  }

  claim every later in 0..result.size {
    every earlier in 0..later { result[earlier] < result[later] }
  }

  var marks = List<Size>()
  for at in mark..@entries.size {
    if not untimed.has(at + 1) { marks.push(at) }
  }

  marks
}

// Returns false, and changes nothing, if the times would run past the finish.
pub fn Draft.fill_from(edit self, mark: Size, splits: [Text], untimed: Set<Int>) -> Bool {
  spec boxes = old @timed_from(mark, untimed)
  claim result == (splits.size <= boxes.size)
  claim @name == old @name and @class == old @class and @entries.size == old @entries.size
  claim if result {
    every i, split in splits { @entries[boxes[i]].split == split }
  }

  claim every at, entry in old @entries {
    @entries[at].penalty == entry.penalty
      and (@entries[at].split == entry.split or (result and boxes[..splits.size].has(at)))
  }

  marks = @timed_from(mark, untimed)
  if splits.size > marks.size { return false }
  for i, split in splits { @entries[marks[i]].split = split }

  true
}

pub proof fn opening_a_run_changes_no_time(run: Run) {
  claim Draft.of(run).marks() == run.marks

  prove every at, mark in run.marks { as_typed(Draft.of(run).entries[at]) == mark } by {
    hundredths.a_time_reads_back(mark.split else 0)
    hundredths.a_time_reads_back(mark.penalty)
  }
}
