import ./fixtures { attempt_at, procedure_of }
import ./logs { names_in }
import ./model { Letter, Recipe }

fn advice_after(work: Str, actions: Str) -> List<Text> {
  written = procedure_of(work)
  done = names_in(actions)
  progress(written, done, attempt_at(written, actions), true).lines().map(line => copy line.trim())
}

test "the advice keeps every interpretation open" {
  expect advice_after(`one of { in order { a b } in order { a optional { c d } } }`, "a")
    == ["1. a: ok", "next: b, c, (finish)", "left: b", `or: optional { c, d }`]
}

test "after a skip, the trainee may go back or carry on" {
  expect advice_after("a b c d e f", "a e")
    == ["2. e: premature, ahead of b, c, d", "next: b, f", "left: b, c, d, e, f", "or: f"]
  expect advice_after("a b c d e f", "a e f") == ["3. f: ok", "next: (finish)", "left: (nothing)"]
  expect advice_after("a b c d e f", "a e b")[..2] == ["3. b: ok", "next: c"]
}

test "the advice blames a swap only once" {
  expect advice_after("a b c d e", "a c b")[..2] == ["3. b: ok", "next: c, d"]
  expect advice_after("a b c d e", "a c b d") == ["4. d: ok", "next: e", "left: e"]
  expect advice_after("a b c d e", "a c b c") == ["4. c: ok", "next: d", "left: d, e"]
}

test "a step that's far too early names only the first few that it jumped" {
  expect advice_after("a b c d e f g h", "h")[0]
    == "1. h: premature, ahead of a, b, c, d, e and 2 more"
}

test "the work that's shown allows the same orders as the work that's left" (recipe: Recipe) {
  shape = model.shape_of(recipe)
  written = procedure_of(model.source_of(shape))
  shown = procedure_of(source_of(written, written.work).replace(",", " "))
  expect shown.work.shortest_finish().size == written.work.shortest_finish().size
  for order in model.all_orders(3) {
    account = attempt_at(shown, model.actions_of(order)).account()
    is_clean =
      account.unfinished.is_empty() and account.entries.all(entry => entry is :taken(_, []))
    expect is_clean == model.allows(shape, order)
  }
}

test "the next moves include every step that an allowed order does next" (recipe: Recipe) {
  shape = model.shape_of(recipe)
  written = procedure_of(model.source_of(shape))
  for order in model.all_orders(4) {
    if not model.allows(shape, order) { continue }

    for at in 0..=order.size {
      moves = next_moves(written, attempt_at(written, model.actions_of(order[..at])).open_work())
      if at < order.size { expect moves.has(order[at].name) }
      expect moves.has("(finish)") == model.allows(shape, order[..at])
    }
  }
}

test "following the next moves never leads to a mistake" (recipe: Recipe, choices: [u8; 6]) {
  shape = model.shape_of(recipe)
  written = procedure_of(model.source_of(shape))
  var order = List<Letter>()
  for choice in choices {
    moves = next_moves(written, attempt_at(written, model.actions_of(order)).open_work())
    order.push(Letter.from_name(moves[Int(choice) % moves.size]) else break)
  }

  for step in attempt_at(written, model.actions_of(order)).open_work()[0].shortest_finish() {
    order.push(Letter.from_name(written.name_of(step)) else panic("not a letter"))
  }

  if order.size <= 8 { expect model.allows(shape, order) }  // The model takes too long on more.
}
