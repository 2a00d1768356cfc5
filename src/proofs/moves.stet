// Carries what's proved of the ways through the work to an agenda's moves.
part of agenda

proof fn complete_moves(agenda: Agenda, action: Action, ways: [Way], moves: [Move]) {
  require rewriting.is_complete(agenda.work, action, ways)
  require not agenda.responses.is_empty() or every way in ways {
    any move in moves {
      move.skipped == way.skipped and move.rest == Agenda { work: way.rest }
    }
  }

  claim if action is :step(step) {
    every order: Order {
      if agenda.allows([step] + order.steps) {
        any move in moves { move.skipped.is_empty() and move.rest.allows(order.steps) }
      }
    }
  }

  if action is :step(step) {
    prove every order: Order {
      if agenda.allows([step] + order.steps) { rewriting.opens(ways, order.steps) }
    } by {
      rewriting.use_complete(agenda.work, step, ways, order.steps)
    }
  }
}
