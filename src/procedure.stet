// A procedure as its trainer wrote it: what's declared, the work, and the mark that passes.
import ./term { Action, Event, Step, Term }

pub type Percent = Int where 0 <= it <= 100

// `description` is empty if the trainer gave none.
pub data Declaration { name: Text, description: Text, action: Action }

pub data Procedure {
  title: Text,
  pass_mark: Percent,
  declarations: List<Declaration>,  // A step's or an event's id is its position here.
  ids: Map<Text, Size>,
  list_for: Map<Text, Text>,  // The list that a step is for, by the step's plain name.
  work: Term,
}

pub fn Procedure.action_named(self, name: Str) -> Action? {
  @declarations[try @ids.get(name)].action
}

pub fn Procedure.name_of(self, step: Step) -> Str { @declarations[step.id].name }
pub fn Procedure.name_of_event(self, event: Event) -> Str { @declarations[event.id].name }
