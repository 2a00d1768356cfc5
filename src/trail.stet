// A reading's record of the actions so far, with an entry for each.
import ./term { Action, Event, Step, Term }

// What a reading makes of one action.
pub type Entry =
  | taken(Action, skipped: List<Step>)
  | stray(Step, place: Term)  // `place` is what was left to do at the time.
  | ignored(Event)            // It interrupted nothing, so its response was optional.
  | unknown(Text)

// The action that the entry is about. It's none for a name that the procedure lacks.
pub spec fn Entry.action(self) -> Action? {
  match self {
    :taken(action, _) => some(action)
    :stray(step, _) => some(:step(step))
    :ignored(event) => some(:event(event))
    :unknown(_) => none
  }
}

// Readings share the entries that they have in common.
pub type Trail = start | entry(Entry, earlier: Frozen<Trail>)

pub spec fn entries_in(trail: Trail) -> [Entry] {
  match trail {
    :start => []
    :entry(entry, earlier) => entries_in(earlier.value) + [entry]
  }
}

// The entries, with the earliest first.
pub fn entries_of(latest: Frozen<Trail>) -> List<Entry> {
  claim result == entries_in(latest.value)

  var entries = List<Entry>(), trail = latest
  while trail.value is :entry(entry, earlier) {
    invariant entries_in(trail.value) + entries.reversed() == entries_in(latest.value)

    entries.push(entry)
    trail = earlier
  }

  entries.reversed()
}

// The last step that was taken, if any was.
pub fn latest_step_of(latest: Frozen<Trail>) -> Step? {
  var trail = latest
  while trail.value is :entry(entry, earlier) {
    if entry is :taken(:step(step), _) { return step }
    trail = earlier
  }

  none
}
