// The boxes of a run's form, and how Enter and pasted times move down them.
import text_search
import unicode
import widgets/combobox { Combobox }
import widgets/toasts
import ../rules/draft { Draft, Field, Mistake, TypedMark, pasted_cells }
import ../rules/roster { match_key }
import ../state/shown
import ./words { mark_name }

fn id_of(field: Field) -> HtmlName {
  match field {
    :name => "paddler"
    :class => "class"
    :split(mark) => "split-{mark}"
    :penalty(mark) => "penalty-{mark}"
  }
}

pub fn focus(field: Field) { Window.focus(id_of(field)) }

fn focus_time_from(mark: Size, typed: Draft, untimed: Set<Int>) {
  focus(:split(typed.timed_from(mark, untimed)[0]))
}

// The paddler's name and class.
pub view WhoFields(edit typed: Draft, untimed: Set<Int>, mistake: Mistake?) {
  live names = roster.by_name(shown.race.runs).map(group => copy group.first().name)
  live classes = roster.by_class(shown.race.runs).map(group => copy group.first().class)

  fn go_to_times() { focus_time_from(0, @typed, untimed) }

  // A run that skipped its class would make a second paddler of that name.
  fn go_on_from_name() {
    if shown.race.has_classes() and unicode.trim(@typed.class).is_empty() {
      focus(:class)
    } else {
      go_to_times()
    }
  }

  <div class="who">
    <div on.keydown.enter.prevent={go_on_from_name()}>
      <label for="paddler">"Paddler's name"</label>
      <Suggesting id="paddler" autofocus text={edit @typed.name} known={@names}/>
    </div>
    <div on.keydown.enter.prevent={go_to_times()}>
      <label for="class">"Class"</label>
      <Suggesting id="class" placeholder="optional" text={edit @typed.class} known={@classes}/>
    </div>
  </div>
  <Advice mistake={mistake} field={:name}/>
}

// A field for any text, which offers those that the race already has.
view Suggesting(edit text: Text, known: [Text], ...Combobox) {
  <Combobox
    text={@text}
    options={known.filter(
      it => not it.is_empty() and text_search.contains(match_key(it), match_key(@text))
    )}
    no_options=""
    on.input={@text = value}
    on.pick={@text = value}
    ...
  >
    view row(option) { {option} }
  </Combobox>
}

// A row for each gate, and one for the finish.
pub view TimeFields(edit typed: Draft, untimed: Set<Int>, mistake: Mistake?) {
  live gates = @typed.marks.size - 1

  fn fill_from(mark: Size, splits: [Text]) {
    if not @typed.fill_from(mark, splits, untimed) {
      toasts.show("Those {splits.size} times would run past the finish.", kind: :warning)
    }
  }

  <div class="marks">
    for mark in 0..=@gates {
      <MarkFields
        typed={edit @typed.marks[mark]}
        mark={mark}
        gates={@gates}
        is_timed={not untimed.has(mark + 1)}
        mistake={mistake}
        on.fill={fill_from(mark, value)}
        on.next={focus_time_from(mark + 1, @typed, untimed)}
      />
    }
  </div>
}

view MarkFields(
  edit typed: TypedMark,
  mark: Size,
  gates: Int,
  is_timed: Bool,
  mistake: Mistake?,
  on.fill: List<Text>,
  on.next,
) {
  <div class="mark">
    <label for={id_of(if is_timed { :split(mark) } else { :penalty(mark) })}>
      if mark < gates { "Gate {mark + 1}" } else { "Finish" }
    </label>
    if is_timed {
      <input
        id={id_of(:split(mark))}
        aria-label="Time at {mark_name(mark, gates)}"
        aria-invalid={mistake?.field == Field.split(mark)}
        placeholder="time"
        inputmode="decimal"
        autocomplete="off"
        value={edit @typed.split}
        on.keydown.enter={
          // Enter goes on to the next timed gate, and only saves the run at the finish.
          if mark < gates {
            event.prevent_default()
            on.next()
          }
        }
        on.paste={
          if is_one_cell(event.text) { return }
          event.prevent_default()
          match pasted_cells(event.text) {
            some(cells) => on.fill(cells)
            none =>
              toasts.show("Paste just the column of times, with nothing beside it.", kind: :warning)
          }
        }
      />
    } else {
      <small class="untimed muted">"untimed"</small>
    }
    if mark < gates {
      <input
        id={id_of(:penalty(mark))}
        class="penalty"
        aria-label="Penalty at {mark_name(mark, gates)}"
        aria-invalid={mistake?.field == Field.penalty(mark)}
        placeholder="penalty"
        inputmode="decimal"
        autocomplete="off"
        value={edit @typed.penalty}
        on.keydown.enter.prevent={on.next()}
        on.paste={
          if is_one_cell(event.text) { return }
          event.prevent_default()
          toasts.show("Enter each penalty by itself, at its own gate.", kind: :warning)
        }
      />
    }
    <Advice mistake={mistake} field={:split(mark)}/>
    <Advice mistake={mistake} field={:penalty(mark)}/>
  </div>
}

// A browser would run several cells together in one field.
fn is_one_cell(pasted: Str) -> Bool { pasted_cells(pasted) is some(cells) and cells.size <= 1 }

view Advice(mistake: Mistake?, field: Field) {
  if mistake is some(it) and it.field == field {
    <small class="advice danger" role="alert">{it.advice}</small>
  }
}
