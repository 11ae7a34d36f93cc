// The form in which a coach enters a run. Nothing is saved until all of it makes sense.
import widgets/dialog
import ../rules/draft { Draft, Mistake }
import ../rules/hundredths { show, show_short }
import ../rules/run { Run }
import ../state/half_typed { Subject }
import ../state/shown
import ./run_fields { TimeFields, WhoFields }
import ./run_saving

var subject: Subject? = half_typed.kept_subject()

pub fn add_run(name: Str = "", class: Str = "") {
  open(none, Draft { ..Draft.blank(shown.race.legs()), name, class })
}

pub fn edit_run(boat: Int) {
  found = shown.race.find(boat) else return
  open(found, Draft.of(found))
}

fn open(take run: Run?, take original: Draft) {
  @subject = Subject { race_id: shown.id, untimed: shown.race.untimed, run, original }
}

fn close() {
  @subject = none
  half_typed.forget()
}

pub view RunEditor() {
  if @subject is some(subject) { <Form subject={subject} on.done={close()}/> }
}

view Form(subject: Subject, on.done) {
  var typed = half_typed.kept_draft() else subject.original
  var mistake: Mistake? = none
  live keeper = half_typed.keeper(subject, @typed)

  task forget_mistake {
    restart on @typed

    @mistake = none
  }

  action save() {
    skip if running

    match await run_saving.save(subject, @typed) {
      :saved => await on.done()
      :mistyped(found) => {
        run_fields.focus(found.field)
        @mistake = found
      }
      :refused => {}
    }
  }

  action cancel() {
    skip if running

    if not @keeper.is_changed or await may_discard() { await on.done() }
  }

  <dialog.AlertDialog class="editor" aria-labelledby="editor-title" on.close={cancel()}>
    <form on.submit={save()}>
      <h2 id="editor-title">
        if subject.run is none { "A new run" } else { "Edit this run" }
      </h2>
      <WhoFields typed={edit @typed} untimed={subject.untimed} mistake={@mistake}/>
      <p class="muted">
        "Give the stopwatch's time at each timed gate, without penalties, and leave it blank if you didn't catch it. You can paste a column of times."
      </p>
      <TimeFields typed={edit @typed} untimed={subject.untimed} mistake={@mistake}/>
      if @keeper.has_failed {
        <p class="muted" role="status">
          "The browser can't keep what you've typed through a reload."
        </p>
      }
      <footer>
        <output>{sum_so_far(@typed)}</output>
        <button type="button" on.click={cancel()}>"Cancel"</button>
        <button class="primary">"Save run"</button>
      </footer>
    </form>
  </dialog.AlertDialog>
}

fn may_discard() -> Bool {
  await dialog.confirm(
    "Discard what you've entered?",
    accept: "Discard",
    decline: "Keep editing",
    is_destructive: true,
  )
}

// This is blank until the times can be read and there's one at the finish.
fn sum_so_far(typed: Draft) -> Text {
  marks = typed.read_marks() catch _ { return "" }
  so_far = Run(0, "", marks)
  (some(time), some(total)) = (so_far.time(), so_far.total()) else return ""
  "{show(time)} + {show_short(so_far.penalties())} = {show(total)}"
}
