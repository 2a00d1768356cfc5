// A procedure as its trainer wrote it: what's declared, the work, and the mark that passes.
import ./term { Step, Term }

pub type Percent = Int where 0 <= it <= 100

// `description` is empty if the trainer gave none.
pub data Declaration { name: Text, description: Text, step: Step }

pub data Procedure {
  title: Text,
  pass_mark: Percent,
  declarations: List<Declaration>,  // A step's id is its position here.
  ids: Map<Text, Size>,
  work: Term,
}

pub fn Procedure.step_named(self, name: Str) -> Step? { @declarations[try @ids.get(name)].step }

pub fn Procedure.name_of(self, step: Step) -> Str { @declarations[step.id].name }
