// Which things an event finds unfinished goes by the actions before it. Otherwise a reading could
// save itself a long redo by calling a thing's last step late, or excuse work on a finished thing
// by calling that step premature.
import ./during
import ./term { Event, Term, Thing }

// The things that are unfinished in all of the leading readings, and in any of them.
pub type Findings { surely: Set<Thing>, perhaps: Set<Thing> }

// `leaders` has the work that's left in each leading reading.
pub fn Findings.new(leaders: [Term], event: Event) -> Findings {
  each_set = leaders.map(work => unfinished_in(work, event))
  var surely = copy each_set[0], perhaps = Set<Thing>()
  for things in each_set {
    surely.retain_all(things)
    perhaps.add_all(things)
  }

  Findings { surely, perhaps }
}

// Whether a reading agrees with them, if it has this work left after the event.
pub fn Findings.allow(self, work: Term, event: Event) -> Bool {
  things = unfinished_in(work, event)
  @perhaps.has_all(things) and things.has_all(@surely)
}

fn unfinished_in(work: Term, event: Event) -> Set<Thing> {
  (block, interruption) = during.interrupted_in(work, event) else return Set()
  block.unfinished(interruption)
}
