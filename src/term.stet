// A term says what may still be done. A whole procedure is a term, and doing a step rewrites it
// into the terms that may follow: one for each place in the procedure that the step could be.

pub type Marks = Int where 1 <= it <= 1000

// `id` is the step's position among the procedure's declarations.
pub data Step { id: Size, marks: Marks = 1, is_critical: Bool = false }

// `most` is none if there's no upper limit.
pub data Rounds { least: Size, most: Size? }

// Rewriting shares the parts that it leaves alone.
pub type Parts = Frozen<List<Term>>

pub type Term =
  | done
  | step(Step)
  | in_order(Parts)
  | one_of(Parts)
  | any_order(Parts)   // Each part is finished before the next begins.
  | interleave(Parts)  // The parts' steps may be mixed.
  | repeat(Frozen<Term>, Rounds)

// These constructors drop finished parts, so that two ways of reaching the same point give equal
// terms, and a term with nothing left in it is `done`.
pub fn in_order(take parts: List<Term>) -> Term { group(parts, left => :in_order(left)) }
pub fn any_order(take parts: List<Term>) -> Term { group(parts, left => :any_order(left)) }
pub fn interleave(take parts: List<Term>) -> Term { group(parts, left => :interleave(left)) }

fn group(take parts: List<Term>, wrap: fn(take Parts) -> Term) -> Term {
  parts.retain(part => part is not :done)
  match parts {
    [] => :done
    [only] => only
    else => wrap(Frozen.of(parts))
  }
}

pub fn one_of(take parts: List<Term>) -> Term {
  require not parts.is_empty()

  if parts.all(part => part is :done) { :done } else { :one_of(Frozen.of(parts)) }
}

pub fn repeat(body: Term, rounds: Rounds) -> Term {
  if body is :done or rounds.most == 0 { :done } else { :repeat(Frozen.of(body), rounds) }
}

fn Rounds.after_one(self) -> Rounds {
  Rounds { least: max(@least - 1, 0), most: @most.map(most => Size(most - 1)) }
}

// Whether the trainee may stop here.
pub fn Term.can_end(self) -> Bool {
  match self {
    :done => true
    :step(_) => false
    :one_of(parts) => parts.any(part => part.can_end())
    :in_order(parts) | :any_order(parts) | :interleave(parts) => parts.all(part => part.can_end())
    :repeat(body, rounds) => rounds.least == 0 or body.can_end()
  }
}

// The steps that may be done next, in the order that the procedure names them.
pub fn Term.next_steps(self) -> Set<Step> {
  var steps = Set<Step>()
  @add_next_steps(edit steps)
  steps
}

fn Term.add_next_steps(self, edit steps: Set<Step>) {
  match self {
    :done => {}
    :step(step) => steps.add(step)
    :in_order(parts) => for part in parts.value {
      part.add_next_steps(edit steps)
      if not part.can_end() { break }
    }
    :one_of(parts) | :any_order(parts) | :interleave(parts) => for part in parts.value {
      part.add_next_steps(edit steps)
    }
    :repeat(body, _) => body.add_next_steps(edit steps)
  }
}

// What may follow the step, for each place that it could be. It's empty if the step isn't allowed.
pub fn Term.after(self, step: Step) -> List<Term> {
  var rests = List<Term>()
  match self {
    :done => {}
    :step(due) => if due == step { rests.push(:done) }
    :in_order(parts) => for at, part in parts.value {
      for rest in part.after(step) { rests.push(in_order([rest] + parts.value[at + 1..])) }
      if not part.can_end() { break }
    }
    :one_of(parts) => for part in parts.value { rests.append(part.after(step)) }
    :any_order(parts) => for at, part in parts.value {
      for rest in part.after(step) {
        rests.push(in_order([rest, any_order(parts.value[..at] + parts.value[at + 1..])]))
      }
    }
    :interleave(parts) => for at, part in parts.value {
      for rest in part.after(step) {
        rests.push(interleave(parts.value[..at] + [rest] + parts.value[at + 1..]))
      }
    }
    :repeat(body, rounds) => for rest in body.after(step) {
      rests.push(in_order([rest, repeat(body.value, rounds.after_one())]))
    }
  }

  rests
}
