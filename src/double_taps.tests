import ./fixtures { procedure_of }

fn names_in(actions: Str) -> List<Text> { actions.words().map(word => copy word) }

// The actions with the double taps in brackets, and then the steps that have a mistake.
fn reading_of(work: Str, actions: Str) -> Text {
  written = procedure_of(work)
  marked = mark(written, names_in(actions))
  var words = names_in(actions)
  for at in marked.taps { words[at] = "({words[at]})" }
  for mistake in marked.result.mistakes {
    words.push("!{written.name_of(mistake.fault.step() else panic("every action is known"))}")
  }

  words.join(" ")
}

test "an allowed order has no double taps" {
  expect reading_of(`repeat 4 { a } b`, "a a a a b") == "a a a a b"
  expect reading_of(`repeat 1 or more { a }`, "a a a") == "a a a"
  expect reading_of(`repeat 2 { any order { a B } }`, "a B B a") == "a B B a"
  expect reading_of(`during { a b } on alarm { A } then redo { a }`, "a alarm A a b")
    == "a alarm A a b"
  expect reading_of(`during { a b } on alarm { a } then restart`, "a alarm a a b")
    == "a alarm a a b"
}

test "a forgotten step is the only mistake, even if it leaves a step straight after itself" {
  expect reading_of(`repeat 4 { A }`, "A A A") == "A A A !A"
  expect reading_of(`repeat 2 { A b }`, "A A b") == "A A b !b"
}

test "a double tap in a perfect attempt isn't taken for a forgotten step" {
  expect reading_of(`repeat 2 { a B }`, "a a B a B") == "a (a) B a B"
  expect reading_of(`repeat 1 or more { a B }`, "a a B") == "a (a) B"
  expect reading_of(`a optional { a B } c`, "a a c") == "a (a) c"
}

test "a run's double taps are those that the procedure has no room for" {
  expect reading_of(`repeat 4 { a } b`, "a a a a a a b b") == "a a a a (a) (a) b (b)"
  expect reading_of(`repeat 1 to 3 { a } b`, "a a b b") == "a a b (b)"
  expect reading_of(`repeat 2 { A b }`, "A A b b") == "A A b (b) !b"
}

test "later actions show which repeats were work" {
  work = `repeat 3 { any order { a B } }`
  expect reading_of(work, "a B B a B a B") == "a B (B) a B a B"
  expect reading_of(work, "a B B a a a B") == "a B B a a (a) B"
  expect reading_of(`repeat 2 { a } b optional { b C } d`, "a a b b d") == "a a b (b) d"
}

test "a repeat that's called for is still work after other mistakes, or before them" {
  expect reading_of(`b c repeat 3 { A } d e f`, "A A A f") == "A A A f !b !c !d !e"
  expect reading_of(`b c repeat 2 { any order { d E } } f`, "d E E d E f") == "d E (E) d E f !b !c"
}

test "a double tap earns nothing by standing in for a later turn" {
  expect reading_of(`a b A c`, "a a c") == "a (a) c !b !A"
  expect reading_of(`A b A c d`, "A A d") == "A (A) d !b !A !c"
}
