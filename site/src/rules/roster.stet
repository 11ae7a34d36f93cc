// Who the runs belong to. A paddler is a name within a class.
import unicode
import ./run { Run }

pub fn class_name(run: Run) -> Text {
  if run.class.is_empty() { "No class" } else { run.class }
}

// Names and classes match if their keys do. These ignore capitals, spaces at either end, which
// apostrophe was typed, and how many spaces are in a row.
pub fn match_key(text: Str) -> Text {
  straight = unicode.name_key(text).replace("‘", "'").replace("’", "'")
  straight.split(' ').list().filter(word => not word.is_empty()).join(" ")
}

pub fn name_key(run: Run) -> Text { match_key(run.name) }
pub fn class_key(run: Run) -> Text { match_key(class_name(run)) }

// The runs of one class, or of one name, in the order that they were entered.
pub data Group { key id: Text, runs: List<Run> } where runs.size >= 1

// A paddler or a class is spelled as it is in this run.
pub fn Group.first(self) -> read Run { @runs[0] }

pub fn by_class(runs: [Run]) -> List<Group> { grouped(runs, run => class_key(run)) }
pub fn by_name(runs: [Run]) -> List<Group> { grouped(runs, run => name_key(run)) }

pub fn paddlers(runs: [Run]) -> List<Group> {
  by_class(runs).flat_map(class => by_name(class.runs))
}

// The groups are in the order of their first runs.
fn grouped(runs: [Run], key_of: pure fn(Run) -> Text) -> List<Group> {
  // There's one group for each key, which has all of the runs with that key and no others.
  claim every run in runs {
    any group in result { group.id == key_of(run) }
  }

  claim every later in 0..result.size {
    every earlier in 0..later { result[earlier].id != result[later].id }
  }

  claim every group in result { group.runs == runs.filter(run => key_of(run) == group.id) }

  runs.group_by(run => key_of(run)).map((id, found) => Group { id, runs: found })
}
