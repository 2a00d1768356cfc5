import random
import ./event_model { draw_attempt, draw_job, source_of, with_slip }
import ./fixtures { attempt_at, procedure_of }
import ./logs { names_in }

fn sites_of(work: Str, actions: Str) -> List<Int> {
  Route.new(attempt_at(procedure_of(work), actions).account()).turns
    .map(turn => Int(turn.step.site))
}

test "later steps decide which site an earlier one was at" {
  work = `x optional { a b } a c`
  expect sites_of(work, "x x a c") == [0, 3, 4]
  expect sites_of(work, "x x a b a c") == [0, 1, 2, 3, 4]
  expect sites_of(work, "x x c") == [0, 3, 4]
}

test "a response and a redo have their own sites, unless the event interrupted nothing" {
  work = `x during { a b } on alarm { h } then redo { a }`
  expect sites_of(work, "x x a alarm h a b") == [0, 1, 3, 4, 2]
  expect sites_of(work, "x x alarm h a b") == [0, 1, 2]
}

test "the route catches up if the one that fits wasn't kept" {
  names = names_in("a b c d e f g h i j")
  parts = names.map(name => "one of \{ n {name} }").join(" ")
  sites = sites_of("x any order \{ {parts} } y z", "x x n n n n n a b c d e y z")
  expect sites.last_items(2) == [21, 22]
}

test "each step that the account passed has a site, unless an idle event offered it" (seed: u64) {
  var rng = random.new(seed)
  job = draw_job(edit rng)
  written = procedure_of("x {source_of(job)}")
  correct = draw_attempt(edit rng, job)
  account = attempt_at(written, "x x {with_slip(edit rng, correct).join(" ")}").account()
  if account.entries.any(entry => entry is :ignored(_)) { return }

  passed = List.filled_by(account.entries.size + 1, at => account.passed_at(at))
  expect Route.new(account).turns.map(turn => layout.without_site(turn.step))
    == passed.flat_map(steps => copy steps)
}
