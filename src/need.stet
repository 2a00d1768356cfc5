// The critical steps that some work takes. A set can't say that, since work that offers a choice of
// two critical steps can do without either, but not without both.
import ./term { Step }

// The needs of two or more alternatives. None of them is nothing, and no step is in them all.
type Choice = List<Need>

// All of the steps, and one alternative of each choice.
pub type Need { steps: Set<Step> = Set(), choices: List<Choice> = [] }

pub fn nothing() -> Need { Need {} }

// Just the critical ones among the steps.
pub fn of(steps: [Step]) -> Need {
  Need { steps: Set.of(steps.filter(step => step.is_critical)) }
}

pub fn all_of(needs: [Need]) -> Need {
  var all = nothing()
  for each in needs {
    all.steps.add_all(each.steps)
    for choice in each.choices { all.choices.push_unique(choice) }
  }

  all
}

// This is none if there are no alternatives.
pub fn one_of(needs: [Need]) -> Need? {
  var shared = copy (try needs.first()).steps
  for each in needs { shared.retain_all(each.steps) }

  var choice = Choice()
  for each in needs {
    choice.push_unique(Need { ..each, steps: each.steps.difference(shared) })
  }

  if choice.size == 1 { return needs[0] }
  if choice.any(each => each.is_nothing()) { return Need { steps: shared } }

  Need { steps: shared, choices: [choice] }
}

pub fn Need.is_nothing(self) -> Bool { @steps.is_empty() and @choices.is_empty() }

// What's still needed once these steps are done.
pub fn Need.after(self, done: Set<Step>) -> Need {
  left = @choices.map(
    choice => one_of(choice.map(each => each.after(done))) else panic("a choice has alternatives")
  )
  all_of([Need { steps: @steps.difference(done) }] + left)
}

// What this needs and the other doesn't.
pub fn Need.beyond(self, other: Need) -> Need {
  var left = @after(other.steps)
  left.choices.retain(choice => not other.settles(choice))
  left
}

// Whether whoever meets this need is sure to meet the other.
pub fn Need.covers(self, other: Need) -> Bool {
  @steps.has_all(other.steps) and other.choices.all(choice => @settles(choice))
}

fn Need.settles(self, choice: Choice) -> Bool {
  if choice.any(each => @covers(each)) { return true }

  left = Need { choices: [copy choice] }.after(@steps)
  @choices.any(own => own.all(each => each.covers(left)))
}

// Steps that would meet the need, taking the shortest alternative of each choice.
pub fn Need.shortest(self) -> Set<Step> {
  var steps = @steps
  for choice in @choices {
    ways = choice.map(each => each.after(steps).shortest())
    steps.add_all(ways.min_by(way => way.size) else panic("a choice has alternatives"))
  }

  steps
}
