// Who the coach has chosen to race, and which runs that puts on the water.
import ./race { Race }
import ./results { best_of }
import ./roster { by_class, by_name, class_key, class_name, name_key }
import ./run { Run }

// A class and a name are given by their keys.
pub type Who = everyone | class(Text) | paddler(class: Text, name: Text)

pub fn Who.includes(self, run: Run) -> Bool {
  match self {
    :everyone => true
    :class(class) => class_key(run) == class
    :paddler(class, name) => class_key(run) == class and name_key(run) == name
  }
}

pub fn runs_of(who: Who, race: Race) -> Race { race.only(run => who.includes(run)) }

pub fn best_runs(race: Race) -> Race {
  paddlers = by_class(race.runs).flat_map(class => by_name(class.runs))
  boats = paddlers.map(paddler => best_of(paddler.runs).boat)
  race.only(run => boats.has(run.boat))
}

// The ids go by boats, since two labels may be the same.
pub data Option { key id: Text, who: Who, label: Text }

pub const everyone = Option { id: "everyone", who: :everyone, label: "Everyone" }

pub fn options(race: Race) -> List<Option> {
  has_classes = race.has_classes()
  var found: List<Option> = [everyone]
  for class in by_class(race.runs) {
    title = class_name(class.first())
    found.push(Option { id: "class-{class.first().boat}", who: :class(class.id), label: title })
    for paddler in by_name(class.runs) {
      first = paddler.first()
      found.push(Option {
        id: "paddler-{first.boat}",
        who: :paddler(class.id, paddler.id),
        label: if has_classes { "{first.name} ({title})" } else { first.name },
      })
    }
  }

  found
}
