// The boats that are picked for a head-to-head.
import ../rules/duel { Stretch }
import ../rules/fleet { Boat, Crew }
import ../rules/results
import ../rules/run { Section }
import ./shown
import ./water

pub data HeadToHead { first: Boat, second: Boat, stretches: List<Stretch>, sections: List<Section> }

var crews = List<Crew>()

// A boat may have left the water since it was picked.
pub live picked = @crews.filter_map(crew => water.boats.first_where(boat => boat.crew == crew))

pub live head_to_head: HeadToHead? = match @picked {
  [first, second] => HeadToHead {
    first,
    second,
    stretches: duel.stretches(first.timeline, second.timeline),
    sections: shown.race.sections(),
  }
  else => none
}

pub live closest = results.closest_contest(water.race.runs)

task clear_for_another_race {
  restart on shown.id

  clear()
}

// It isn't picked again if it comes back.
task unpick_boats_ashore {
  run while @crews.size > @picked.size

  @crews = @picked.map(boat => boat.crew)
}

pub fn is_picked(crew: Crew) -> Bool { @picked.any(boat => boat.crew == crew) }

// A third pick replaces the second, so that one paddler can be tried against each of the others.
pub fn toggle(crew: Crew) {
  others = @picked.map(boat => boat.crew).filter(other => other != crew)
  @crews = if is_picked(crew) { others } else { others.first_items(1).list() + [crew] }
}

pub fn pick_closest() {
  contest = @closest else return
  @crews = [:paddler(contest.ahead), :paddler(contest.behind)]
}

pub fn clear() { @crews.clear() }
