// Which of the open race's runs are on the water. This tab alone knows, and none of it is saved.
import ../rules/choice { Who }
import ../rules/fleet
import ../rules/ghost { Ghost }
import ./club

var asked = Who.everyone
pub var is_best_only = false

pub live options = choice.options(club.race)
pub live option = @options.first_where(it => it.who == @asked) else choice.everyone
pub live who = @option.who

// This is none if everyone is chosen.
pub live chosen_name: Text? = if @who is :everyone { none } else { @option.label }

// The ghost draws on all of `chosen`, even when only some of those runs are in `race`.
pub live chosen = choice.runs_of(@who, club.race)
pub live race = if @is_best_only { choice.best_runs(@chosen) } else { @chosen }
pub live ideal = Ghost.of(@chosen)
pub live boats = fleet.launch(@race, @chosen)

task open_with_all {
  restart on club.race_id

  race_all()
}

// Someone who has no runs left isn't chosen again if one comes back.
task forget_who_has_gone {
  run while @asked != @who

  @asked = @who
}

pub fn choose(id: Str) { @asked = @options.first_where(it => it.id == id)?.who else :everyone }

pub fn set_best_only(is_on: Bool) { @is_best_only = is_on }

pub fn race_all() {
  @asked = :everyone
  @is_best_only = false
}
