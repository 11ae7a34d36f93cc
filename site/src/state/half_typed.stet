// The run that's being typed. It's kept for this tab alone, and outlasts its being reloaded or
// discarded.
import json { Json }
import router
import storage
import ../rules/draft { Draft }
import ../rules/run { Run, max_gates }
import ./race_ids { Bookmark, RaceId }

// What the run's form was opened on. `run` is none for a new run. The form keeps the boxes that it
// opened with, whatever another tab does to the gates, so that nothing that's been typed is hidden.
pub data Subject { race_id: RaceId, untimed: Set<Int>, run: Run?, original: Draft }

data KeptSubject { bookmark: Bookmark, untimed: Set<Int>, run: Run?, original: Draft }
KeptSubject is Json { bookmark as "race_id" }

data Typing { subject: KeptSubject, typed: Draft } where 1 <= typed.marks.size <= max_gates + 1
Typing is Json

live typing = storage.slot<Typing?>("typing", none, area: :session, shows_notice: false)

// These are for a tab that has just been reloaded, and are none if it had nothing half typed.
pub fn kept_draft() -> Draft? { @typing.value?.typed }

pub fn kept_subject() -> Subject? {
  KeptSubject { bookmark, untimed, run, original } = try @typing.value?.subject
  Subject { race_id: race_ids.from_bookmark(bookmark), untimed, run, original }
}

fn to_keep(subject: Subject) -> KeptSubject {
  Subject { race_id, untimed, run, original } = subject
  KeptSubject { bookmark: race_ids.bookmark(race_id), untimed, run, original }
}

fn keep(now: Typing?) {
  if now != @typing.value { @typing.set(now) }
}

pub fn forget() { keep(none) }

// Keeps what's typed for as long as its form is open.
pub helper keeper(subject: Subject, typed: Draft) {
  pub live is_changed = typed != subject.original
  pub live has_failed = @is_changed and @typing.has_failed
  live kept = to_keep(subject)

  task keep_typing {
    restart on typed, @kept

    keep(if @is_changed { Typing { subject: @kept, typed } } else { none })
  }

  // Closing the tab would still lose it.
  task guard_typing {
    run while @is_changed

    await router.ask_before_leaving("Leave without saving this run?")
  }
}
