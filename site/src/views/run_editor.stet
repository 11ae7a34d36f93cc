// The form in which a coach enters a run. Nothing is saved until all of it makes sense.
import text_search
import unicode
import widgets/combobox { Combobox }
import widgets/dialog
import widgets/toasts
import ../rules/draft { Draft, TypedMark, Field, Mistake, pasted_cells }
import ../rules/hundredths { show, show_short }
import ../rules/race { GateUntimed, RunChanged }
import ../rules/roster { match_key }
import ../rules/run { GateInUse, Run }
import ../state/club
import ../state/half_typed { Subject }
import ../state/shown
import ./words { mark_name }

var subject: Subject? = half_typed.kept_subject()

fn close() {
  @subject = none
  half_typed.forget()
}

pub fn add_run(name: Str = "", class: Str = "") {
  @subject = Subject {
    race_id: shown.id,
    untimed: shown.race.untimed,
    run: none,
    original: Draft { ..Draft.blank(shown.race.legs()), name, class },
  }
}

pub fn edit_run(boat: Int) {
  found = shown.race.find(boat) else return
  @subject = Subject {
    race_id: shown.id,
    untimed: shown.race.untimed,
    run: found,
    original: Draft.of(found),
  }
}

pub view RunEditor() {
  if @subject is some(subject) { <Form subject={subject} on.done={close()}/> }
}

fn id_of(field: Field) -> HtmlName {
  match field {
    :name => "paddler"
    :class => "class"
    :split(mark) => "split-{mark}"
    :penalty(mark) => "penalty-{mark}"
  }
}

view Form(subject: Subject, on.done) {
  var typed = half_typed.kept_draft() else subject.original
  var mistake: Mistake? = none
  live gates = @typed.marks.size - 1
  live keeper = half_typed.keeper(subject, @typed)

  live names = roster.by_name(shown.race.runs).map(group => copy group.first().name)
  live classes = roster.by_class(shown.race.runs).map(group => copy group.first().class)

  task forget_mistake {
    restart on @typed

    @mistake = none
  }

  action save() {
    skip if running

    var replacing = subject.run
    loop {
      club.save_run(subject.race_id, @typed, replacing) catch e {
        match e {
          Mistake(found) => {
            Window.focus(id_of(found.field))
            @mistake = found
          }
          RunChanged(changed) => if await may_replace(changed.now) {
            replacing = changed.now
            continue
          }
          GateInUse(used) => toasts.show(
            "Gate {used.gate} was taken away in another tab. Put it back, or leave it blank here.",
            kind: :error,
          )
          GateUntimed(it) => toasts.show(
            "Gate {it.gate} was made untimed in another tab. Make it timed, or leave its time blank here.",
            kind: :error,
          )
          else => toasts.show(
            "This run can't be saved, since its race was deleted in another tab, or is damaged.",
            kind: :error,
          )
        }

        return
      }

      break
    }

    await on.done()
  }

  action cancel() {
    skip if running

    if not @keeper.is_changed
        or await dialog.confirm(
          "Discard what you've entered?",
          accept: "Discard",
          decline: "Keep editing",
          is_destructive: true,
        ) {
      await on.done()
    }
  }

  fn focus_time_from(mark: Size) {
    Window.focus(id_of(:split(@typed.timed_from(mark, subject.untimed)[0])))
  }

  // A run that skipped its class would make a second paddler of that name.
  fn go_on_from_name() {
    if shown.race.has_classes() and unicode.trim(@typed.class).is_empty() {
      Window.focus(id_of(:class))
    } else {
      focus_time_from(0)
    }
  }

  fn fill_from(mark: Size, splits: [Text]) {
    if not @typed.fill_from(mark, splits, subject.untimed) {
      toasts.show("Those {splits.size} times would run past the finish.", kind: :warning)
    }
  }

  <dialog.AlertDialog class="editor" aria-labelledby="editor-title" on.close={cancel()}>
    <form on.submit={save()}>
      <h2 id="editor-title">
        if subject.run is none { "A new run" } else { "Edit this run" }
      </h2>
      <div class="who">
        <div on.keydown.enter.prevent={go_on_from_name()}>
          <label for="paddler">"Paddler's name"</label>
          <Suggesting id="paddler" autofocus text={edit @typed.name} known={@names}/>
        </div>
        <div on.keydown.enter.prevent={focus_time_from(0)}>
          <label for="class">"Class"</label>
          <Suggesting id="class" placeholder="optional" text={edit @typed.class} known={@classes}/>
        </div>
      </div>
      <Advice mistake={@mistake} field={:name}/>
      <p class="muted">
        "Give the stopwatch's time at each timed gate, without penalties, and leave it blank if you didn't catch it. You can paste a column of times."
      </p>
      <div class="marks">
        for mark in 0..=@gates {
          <MarkFields
            typed={edit @typed.marks[mark]}
            mark={mark}
            gates={@gates}
            is_timed={not subject.untimed.has(mark + 1)}
            mistake={@mistake}
            on.fill={fill_from(mark, value)}
            on.next={focus_time_from(mark + 1)}
          />
        }
      </div>
      if @keeper.has_failed {
        <p class="muted" role="status">
          "The browser can't keep what you've typed through a reload."
        </p>
      }
      <footer>
        <output>{sum_so_far(@typed)}</output>
        <button type="button" on.click={cancel()}>"Cancel"</button>
        <button class="primary">"Save run"</button>
      </footer>
    </form>
  </dialog.AlertDialog>
}

// A field for any text, which offers those that the race already has.
view Suggesting(edit text: Text, known: [Text], ...Combobox) {
  <Combobox
    text={@text}
    options={known.filter(
      it => not it.is_empty() and text_search.contains(match_key(it), match_key(@text))
    )}
    no_options=""
    on.input={@text = value}
    on.pick={@text = value}
    ...
  >
    view row(option) { {option} }
  </Combobox>
}

fn may_replace(run: Run) -> Bool {
  await dialog.confirm(
    "Replace {run.name}'s run?",
    detail: "It was changed in another tab while this form was open, and those changes would be lost.",
    accept: "Replace",
    decline: "Keep editing",
    is_destructive: true,
  )
}

view MarkFields(
  edit typed: TypedMark,
  mark: Size,
  gates: Int,
  is_timed: Bool,
  mistake: Mistake?,
  on.fill: List<Text>,
  on.next,
) {
  <div class="mark">
    <label for={id_of(if is_timed { :split(mark) } else { :penalty(mark) })}>
      if mark < gates { "Gate {mark + 1}" } else { "Finish" }
    </label>
    if is_timed {
      <input
        id={id_of(:split(mark))}
        aria-label="Time at {mark_name(mark, gates)}"
        aria-invalid={mistake?.field == Field.split(mark)}
        placeholder="time"
        inputmode="decimal"
        autocomplete="off"
        value={edit @typed.split}
        on.keydown.enter={
          // Enter goes on to the next timed gate, and only saves the run at the finish.
          if mark < gates {
            event.prevent_default()
            on.next()
          }
        }
        on.paste={
          if is_one_cell(event.text) { return }
          event.prevent_default()
          match pasted_cells(event.text) {
            some(cells) => on.fill(cells)
            none =>
              toasts.show("Paste just the column of times, with nothing beside it.", kind: :warning)
          }
        }
      />
    } else {
      <small class="untimed muted">"untimed"</small>
    }
    if mark < gates {
      <input
        id={id_of(:penalty(mark))}
        class="penalty"
        aria-label="Penalty at {mark_name(mark, gates)}"
        aria-invalid={mistake?.field == Field.penalty(mark)}
        placeholder="penalty"
        inputmode="decimal"
        autocomplete="off"
        value={edit @typed.penalty}
        on.keydown.enter.prevent={on.next()}
        on.paste={
          if is_one_cell(event.text) { return }
          event.prevent_default()
          toasts.show("Enter each penalty by itself, at its own gate.", kind: :warning)
        }
      />
    }
    <Advice mistake={mistake} field={:split(mark)}/>
    <Advice mistake={mistake} field={:penalty(mark)}/>
  </div>
}

// A browser would run several cells together in one field.
fn is_one_cell(pasted: Str) -> Bool { pasted_cells(pasted) is some(cells) and cells.size <= 1 }

view Advice(mistake: Mistake?, field: Field) {
  if mistake is some(it) and it.field == field {
    <small class="advice danger" role="alert">{it.advice}</small>
  }
}

// This is blank until the times can be read and there's one at the finish.
fn sum_so_far(typed: Draft) -> Text {
  marks = typed.read_marks() catch _ { return "" }
  so_far = Run(0, "", marks)
  (some(time), some(total)) = (so_far.time(), so_far.total()) else return ""
  "{show(time)} + {show_short(so_far.penalties())} = {show(total)}"
}
