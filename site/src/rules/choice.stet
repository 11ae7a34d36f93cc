// Who the coach has chosen to race, and which runs that puts on the water.
import ./ghost { Ghost }
import ./race { Race }
import ./results { best_of }
import ./roster { by_class, by_name, class_key, class_name, name_key, paddlers }
import ./run { Run }

// A class and a name are given by their keys.
pub type Who = everyone | class(Text) | paddler(class: Text, name: Text)

pub fn Who.includes(self, run: Run) -> Bool {
  match self {
    :everyone => true
    :class(class) => class_key(run) == class
    :paddler(class, name) => class_key(run) == class and name_key(run) == name
  }
}

pub fn runs_of(who: Who, race: Race) -> Race {
  claim every run in race.runs { result.runs.has(run) == who.includes(run) }
  claim every run in result.runs { race.runs.has(run) }

  race.only(run => who.includes(run))
}

// Each section comes from whoever is chosen, and none of their runs was faster there.
pub proof fn the_ghost_is_the_chosen_paddlers_own(who: Who, race: Race, run: Run) {
  require race.runs.has(run) and who.includes(run)

  claim if runs_of(who, race) returns chosen and Ghost.of(chosen) returns ideal {
    every i, section in ideal.sections {
      match ideal.stitches[i] {
        some(stitch) => who.includes(chosen.runs[stitch.supplier])
          and chosen.runs[stitch.supplier].section_time(section) == stitch.time
          and stitch.time <= (run.section_time(section) else stitch.time)
        none => run.section_time(section) is none
      }
    }
  }
}

pub fn best_runs(race: Race) -> Race {
  claim every run in result.runs { race.runs.has(run) }
  claim every run in race.runs {
    result.runs.has(run)
      == any paddler in paddlers(race.runs) { best_of(paddler.runs).boat == run.boat }
  }

  boats = paddlers(race.runs).map(paddler => best_of(paddler.runs).boat)
  race.only(run => boats.has(run.boat))
}

// The ids go by boats, since two labels may be the same.
pub data Option { key id: Text, who: Who, label: Text }

pub const everyone = Option { id: "everyone", who: :everyone, label: "Everyone" }

pub fn options(race: Race) -> List<Option> {
  has_classes = race.has_classes()
  var found: List<Option> = [everyone]
  for class in by_class(race.runs) {
    title = class_name(class.first())
    found.push(Option { id: "class-{class.first().boat}", who: :class(class.id), label: title })
    for paddler in by_name(class.runs) {
      first = paddler.first()
      found.push(Option {
        id: "paddler-{first.boat}",
        who: :paddler(class.id, paddler.id),
        label: if has_classes { "{first.name} ({title})" } else { first.name },
      })
    }
  }

  found
}
