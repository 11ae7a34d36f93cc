// The form for a race's title and gates.
import router
import widgets/dialog
import ../rules/race { GateCount, Race }
import ../rules/run { GateInUse }
import ../state/club

// `race_id` is none for a new race.
data Subject { race_id: Int?, title: Text, gates: GateCount }

var subject: Subject? = none

pub fn new_race() {
  @subject = Subject { race_id: none, title: "", gates: club.race.gates }
}

pub fn edit_race() {
  @subject = Subject { race_id: club.race_id, title: club.race.title, gates: club.race.gates }
}

pub view RaceEditor() {
  if @subject is some(subject) { <Form subject={subject} on.done={@subject = none}/> }
}

view Form(subject: Subject, on.done) {
  var title = subject.title
  var gates: GateCount? = subject.gates
  var problem = ""

  task guard_typing {
    run while @title != subject.title or @gates != subject.gates

    await router.ask_before_leaving("Leave without saving this race?")
  }

  fn save() {
    count = @gates else return
    name = if @title.is_blank() { "Untitled race" } else { @title.trim() }
    new_name = if name == subject.title { none } else { some(name) }
    new_count = if count == subject.gates { none } else { some(count) }
    match subject.race_id {
      none => club.add_race(Race(name, count))
      some(id) => club.set_course(id, new_name, new_count) catch e {
        @problem = match e {
          GateInUse(used) =>
            "{used.name} has a time or a penalty at gate {used.gate}, so it can't be taken away."
          else => "This race was deleted in another tab."
        }

        return
      }
    }

    on.done()
  }

  <dialog.AlertDialog aria-labelledby="race-title" on.close={on.done()}>
    <form on.submit={save()} on.input={@problem = ""}>
      <h2 id="race-title">
        if subject.race_id is none { "A new race" } else { "This race" }
      </h2>
      <label>"Title" <input autofocus placeholder="Sunday time trial" value={edit @title}/></label>
      <label>"Gates" <input type="number" required min="1" max="30" value={edit @gates}/></label>
      if subject.race_id is not none {
        <small class="muted">"Gates are added or taken away just above the finish."</small>
      }
      if not @problem.is_empty() { <p class="alert danger" role="alert">{@problem}</p> }
      <footer>
        <button type="button" on.click={on.done()}>"Cancel"</button>
        <button class="primary">"Save race"</button>
      </footer>
    </form>
  </dialog.AlertDialog>
}
