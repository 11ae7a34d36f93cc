// Which of the open race's runs are on the water. This tab alone knows, and none of it is saved.
import ../rules/choice { Who }
import ../rules/colors { color_count, distinct_colors, usual_color }
import ../rules/estimate
import ../rules/fleet
import ../rules/ghost { Ghost }
import ./shown

var asked = Who.everyone
pub var is_best_only = false

pub live options = choice.options(shown.race)
pub live option = @options.first_where(it => it.who == @asked) else choice.everyone
pub live who = @option.who

// This is none if everyone is chosen.
pub live chosen_name: Text? = if @who is :everyone { none } else { @option.label }

// The ghost draws on all of `chosen`, even when only some of those runs are in `race`.
pub live chosen = choice.runs_of(@who, shown.race)
pub live race = if @is_best_only { choice.best_runs(@chosen) } else { @chosen }
pub live ideal = Ghost.of(@chosen)
pub live section_times = estimate.section_times(@chosen)
pub live boats = fleet.launch(@race, @chosen)

// The ghost's thread has its suppliers' colors, so those ashore get any that the water leaves free.
live afloat = @race.runs.map(run => run.boat)
live suppliers = @ideal.stitches.filter_map(stitch => @chosen.runs[(try stitch).supplier].boat)

live told_apart: List<Int> = if @afloat.size > color_count {
  []
} else {
  Set.of(@afloat + @suppliers).keys().first_items(color_count).list()
}

live paints = distinct_colors(@told_apart)

pub fn color_of(boat: Int) -> Int {
  @paints[@told_apart.find(boat) else return usual_color(boat)]
}

task open_with_all {
  restart on shown.id

  race_all()
}

// Someone who has no runs left isn't chosen again if one comes back.
task forget_who_has_gone {
  run while @asked != @who

  @asked = @who
}

pub fn choose(id: Str) {
  @asked = @options.first_where(it => it.id == id)?.who else :everyone
}

pub fn set_best_only(is_on: Bool) { @is_best_only = is_on }

pub fn race_all() {
  @asked = :everyone
  @is_best_only = false
}
