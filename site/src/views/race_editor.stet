// The form for a race's title and gates.
import router
import widgets/dialog
import ../rules/race { GateCount, GateHasTime, Race }
import ../rules/run { GateInUse, max_gates }
import ../state/club
import ../state/race_ids { RaceId }
import ../state/shown

// `race_id` is none for a new race.
data Subject { race_id: RaceId?, title: Text, gates: GateCount, untimed: Set<Int> = Set() }

var subject: Subject? = none

pub fn new_race() {
  @subject = Subject { race_id: none, title: "", gates: shown.race.gates }
}

pub fn edit_race() {
  @subject = Subject {
    race_id: shown.id,
    title: shown.race.title,
    gates: shown.race.gates,
    untimed: shown.race.untimed,
  }
}

pub view RaceEditor() {
  if @subject is some(subject) { <Form subject={subject} on.done={@subject = none}/> }
}

view Form(subject: Subject, on.done) {
  var title = subject.title
  var gates: GateCount? = subject.gates
  var problem = ""

  // This covers the longest course, so that a choice outlasts retyping the number of gates.
  var is_timed = List.filled_by(max_gates, mark => not subject.untimed.has(mark + 1))
  live timing = List.filled_by(@gates else 0, mark => (mark + 1, @is_timed[mark]))
  live changed_timing =
    @timing.filter(((gate, is_chosen)) => is_chosen == subject.untimed.has(gate))

  task guard_typing {
    run while @title != subject.title or @gates != subject.gates or not @changed_timing.is_empty()

    await router.ask_before_leaving("Leave without saving this race?")
  }

  fn time_all(is_chosen: Bool) {
    @problem = ""
    for mark in 0..@timing.size { @is_timed[mark] = is_chosen }
  }

  fn save() {
    count = @gates else return
    name = if @title.is_blank() { "Untitled race" } else { @title.trim() }
    new_name = if name == subject.title { none } else { some(name) }
    new_count = if count == subject.gates { none } else { some(count) }
    match subject.race_id {
      none => club.add_race(Race.timed_where(name, count, gate => @is_timed[gate - 1]))
      some(id) => club.set_course(id, new_name, new_count, @changed_timing) catch e {
        @problem = match e {
          GateInUse(used) =>
            "{used.name} has a time or a penalty at gate {used.gate}, so it can't be taken away."
          GateHasTime(used) =>
            "{used.name} has a time at gate {used.gate}, so it can't be made untimed."
          else => "This race was deleted in another tab."
        }

        return
      }
    }

    on.done()
  }

  <dialog.AlertDialog aria-labelledby="race-title" on.close={on.done()}>
    <form on.submit={save()} on.input={@problem = ""}>
      <h2 id="race-title">
        if subject.race_id is none { "A new race" } else { "This race" }
      </h2>
      <label>"Title" <input autofocus placeholder="Sunday time trial" value={edit @title}/></label>
      <label>"Gates" <input type="number" required min="1" max="30" value={edit @gates}/></label>
      if subject.race_id is not none {
        <small class="muted">"Gates are added or taken away just above the finish."</small>
      }
      <fieldset>
        <legend>"Timed gates"</legend>
        <div class="gates">
          for mark in 0..@timing.size {
            <label>
              <input
                type="checkbox"
                aria-label="Gate {mark + 1} is timed"
                checked={edit @is_timed[mark]}
              />
              "{mark + 1}"
            </label>
          }
        </div>
        <div class="row">
          <button type="button" class="small" on.click={time_all(true)}>"Time all"</button>
          <button type="button" class="small" on.click={time_all(false)}>"Time none"</button>
        </div>
        <small class="muted">
          "An untimed gate still takes a penalty. The finish is always timed."
        </small>
      </fieldset>
      if not @problem.is_empty() { <p class="alert danger" role="alert">{@problem}</p> }
      <footer>
        <button type="button" on.click={on.done()}>"Cancel"</button>
        <button class="primary">"Save race"</button>
      </footer>
    </form>
  </dialog.AlertDialog>
}
