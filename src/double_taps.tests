import ./fixtures { procedure_of }

fn names_in(actions: Str) -> List<Text> { actions.words().map(word => copy word) }

// The actions with the double taps in brackets, and then the steps that have a mistake.
fn reading_of(work: Str, actions: Str) -> Text {
  written = procedure_of(work)
  marked = mark(written, names_in(actions))
  var words = names_in(actions)
  for at in marked.taps { words[at] = "({words[at]})" }
  for mistake in marked.result.mistakes {
    words.push("!{written.name_of(mistake.fault.step() else panic("every action is known"))}")
  }

  words.join(" ")
}

test "an allowed order has no double taps" {
  expect reading_of(`repeat 4 { a } b`, "a a a a b") == "a a a a b"
  expect reading_of(`repeat 1 or more { a }`, "a a a") == "a a a"
  expect reading_of(`repeat 2 { any order { a B } }`, "a B B a") == "a B B a"
  expect reading_of(`during { a b } on alarm { A } then redo { a }`, "a alarm A a b")
    == "a alarm A a b"
  expect reading_of(`during { a b } on alarm { a } then restart`, "a alarm a a b")
    == "a alarm a a b"
}

test "a forgotten step is the only mistake, even if it leaves a step straight after itself" {
  expect reading_of(`repeat 4 { A }`, "A A A") == "A A A !A"
  expect reading_of(`repeat 2 { A b }`, "A A b") == "A A b !b"
}

test "a double tap in a perfect attempt isn't taken for a forgotten step" {
  expect reading_of(`repeat 2 { a B }`, "a a B a B") == "a (a) B a B"
  expect reading_of(`repeat 1 or more { a B }`, "a a B") == "a (a) B"
  expect reading_of(`a optional { a B } c`, "a a c") == "a (a) c"
}
