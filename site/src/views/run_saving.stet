// Saving a run from its form, when another tab may have changed its race meanwhile.
import widgets/dialog
import widgets/toasts
import ../rules/draft { Draft, Mistake }
import ../rules/race { GateUntimed, RunChanged }
import ../rules/run { GateInUse, Run }
import ../state/club
import ../state/half_typed { Subject }

// It's `refused` if the coach has been told why, or chose to keep editing.
pub type Outcome = saved | mistyped(Mistake) | refused

pub fn save(subject: Subject, typed: Draft) -> Outcome {
  await save_or_ask(subject, typed) catch e {
    why = match e {
      Mistake(found) => return :mistyped(found)
      GateInUse(it) =>
        "Gate {it.gate} was taken away in another tab. Put it back, or leave it blank here."
      GateUntimed(it) => "Gate {it.gate} was made untimed in another tab. Make it timed, or leave its time blank here."
      else => "This run can't be saved, since its race was deleted in another tab, or is damaged."
    }

    toasts.show(why, kind: :error)
    :refused
  }
}

// The run may change again while the coach is being asked, so a yes only replaces that version.
fn save_or_ask(subject: Subject, typed: Draft) -> Outcome {
  var replacing = subject.run
  loop {
    club.save_run(subject.race_id, typed, replacing) catch RunChanged(changed) {
      if not await may_replace(changed.now) { return :refused }
      replacing = changed.now
      continue
    }

    return :saved
  }
}

fn may_replace(run: Run) -> Bool {
  await dialog.confirm(
    "Replace {run.name}'s run?",
    detail: "It was changed in another tab while this form was open, and those changes would be lost.",
    accept: "Replace",
    decline: "Keep editing",
    is_destructive: true,
  )
}
