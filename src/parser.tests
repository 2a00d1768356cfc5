import ./model { Recipe }

const sample = """
  # A comment may end any line.
  procedure "Light vehicle"
  pass 75%
  step chock "Chock the wheels # both sides" critical marks 3
  step check-oil  # This one has no description.
  do \{ chock, repeat 1 to 2 \{ check-oil } }
  """

fn refusal(source: Str) -> Text {
  _ = parse(source) catch e { return "{e.line}:{e.column}: {e.message}" }
  "accepted"
}

// The work begins at line 2, column 1.
fn refusal_of_work(work: Str) -> Text { refusal("procedure \"T\" step a do \{\n{work}\n}") }

test "a procedure's title, pass mark, steps and work are read" {
  written = parse(sample)
  chock = Step { id: 0, marks: 3, is_critical: true }
  oil = Step { id: 1 }
  expect written.title == "Light vehicle" and written.pass_mark == 75
  expect written.declarations == [
    Declaration {
      name: "chock",
      description: "Chock the wheels # both sides",
      action: :step(chock),
    },
    Declaration { name: "check-oil", description: "", action: :step(oil) },
  ]
  expect written.work
    == term.in_order([:step(chock), term.repeat(:step(oil), Rounds { least: 1, most: 2 })])
}

test "a file from a Windows editor is read" {
  expect parse("\u{feff}" + sample.replace("\n", "\r\n")) == parse(sample)
}

expect parse(`procedure "T" step a do { a }`).pass_mark == 80

test "a mistake in the heading is refused, with its place" {
  expect refusal("") == "1:1: expected `procedure`"
  expect refusal(`procedure T`) == "1:11: expected the procedure's title, in quotes"
  expect refusal(`procedure "T`) == "1:11: this quote isn't closed on its line"
  expect refusal(`procedure "T" pass 101%`) == "1:20: expected a pass mark from 0 to 100"
  expect refusal(`procedure "T" step a marks 0`) == "1:28: expected marks from 1 to 1000"
  expect refusal(`procedure "T" step a critcal`) == "1:22: expected `step`, `event` or `do`"
  expect refusal(`procedure "T" step a step a`) == "1:27: a is declared twice"
  expect refusal(`procedure "T" step any`) == "1:20: `any` is a keyword, so it can't be a name"
  expect refusal(`procedure "T" step a step b do { a }`) == "1:27: b is declared but never used"
}

test "a mistake in the work is refused, with its place" {
  expect refusal_of_work("b") == "2:1: b isn't a declared step"
  expect refusal_of_work("a ; a") == "2:3: expected a step or a block"
  expect refusal_of_work(`one of { }`) == "2:8: this block is empty"
  expect refusal_of_work(`optional { a`) == "1:25: this block is never closed"
  expect refusal_of_work(`repeat 0 { a }`) == "2:8: a repeat has to allow at least one round"
  expect refusal_of_work(`repeat 3 to 2 { a }`) == "2:13: expected a count from 3 to 10000"
  expect refusal_of_work(`repeat 99999999999999999999 { a }`)
    == "2:8: expected a count from 0 to 10000"
}

test "an interruption that's unclear or can't be carried out is refused" {
  for (work, message) in [
    (`during { a }`, "expected `on`"),
    (`during { a } on b`, "expected a declared event"),
    (`a e`, "e isn't a declared step"),
    (`during { a } on e then stop`, "expected `resume`, `redo` or `restart`"),
    (`during { a } on e then redo { b }`, "b isn't in the block, so it can't be redone"),
    (`during { a } on e { during { b } on e }`, "a response can't hold a `during`"),
    (`during { a } on e { a } on e { b }`, "e could have two responses at once"),
    (`during { during { a } on e } on e { b }`, "e could have two responses at once"),
    (`interleave { during { a } on e, during { b } on e }`, "e could have two responses at once"),
  ] {
    expect refusal("procedure \"T\" step a step b event e do \{ {work} }").ends_with(message)
  }
}

test "the limits on size and nesting are exact" {
  expect refusal_of_work(`repeat 100 { repeat 100 { a } }`) == "accepted"
  expect refusal_of_work(`repeat 100 { repeat 100 { a } } a`)
    == "2:33: the procedure has over 10000 steps, counting required rounds"
  expect refusal_of_work(`optional {`.repeat(99) + "a" + "}".repeat(99)) == "accepted"
  expect refusal_of_work(`optional {`.repeat(100)) == "2:1000: blocks are nested over 100 deep"
}

test "a damaged procedure is read or refused, and never panics" (position: u16, new_byte: u8?) {
  var source = copy sample.bytes
  index = Int(position) % source.size
  if new_byte is some(byte) { source[index] = byte } else { source.truncate(index) }
  _ = refusal(source.utf8_lossy())
}

test "a step for a list declares a step for each thing, in the list's order" {
  written = parse(`
    procedure "T"
    list side { right, in }
    step lamp "Test it" marks 2 for side critical
    step sign
    do { lamp.in, sign, lamp.right }
    `)
  expect written.declarations.map(each => each.name) == ["lamp.right", "lamp.in", "sign"]
  for id, declared in written.declarations[..2] {
    expect declared.description == "Test it"
    expect declared.action is :step(step) and step.id == id and step.marks == 2 and step.is_critical
  }

  expect written.work.steps().map(step => step.id) == [1, 2, 0]
}

// The text begins at line 2, column 1.
fn refusal_after_list(text: Str) -> Text { refusal("procedure \"T\" list w \{ f r }\n{text}") }

test "a mistake in a list or its steps is refused, with its place and name" {
  for (text, message) in [
    (`list s { }`, "2:6: the list s is empty"),
    (`list s { l r l }`, "2:14: the list s has l twice"),
    (`list s { l`, "2:11: expected a name or `}` in the list s"),
    (`list s { l } step a for w do { a.f a.r }`, "2:6: the list s has no step"),
    (`step a for s list s { l }`, "2:12: s isn't a declared list"),
    (`list s { l } step a for w for s`, "2:31: a is for one list already, so it can't be for s"),
    (`list w { l }`, "2:6: w is declared twice"),
    (`step w`, "2:6: w is declared twice"),
    (`event w`, "2:7: w is declared twice"),
    (`event e list e { l }`, "2:14: e is declared twice"),
    (`step a for w list a { l }`, "2:19: a is declared twice"),
    (`step a for w step a`, "2:19: a is declared twice"),
    (`step a for w do { a.f a.spare }`, "2:23: a.spare names nothing in the list w"),
    (`step a for w step b do { b.f }`, "2:26: b.f isn't a declared step"),
    (`step a for w do { a.f a }`, "2:23: a doesn't say which w"),
    (`step a for w do { a.f }`, "2:6: a.r is declared but never used"),
  ] {
    expect refusal_after_list(text) == message
  }
}

fn list_of(size: Int) -> Text {
  "list long \{ {List.filled_by(size, at => "t{at}").join(" ")} }"
}

test "more steps than could be used are refused as they're declared" {
  expect refusal_after_list("{list_of(5001)} step a for long step b for long")
    .ends_with("the procedure has over 10000 steps, counting those of b")
  expect refusal_after_list(list_of(9999))
    == "2:6: the procedure has over 10000 steps, counting those for long"
}

fn work_of(work: Str) -> Term {
  heading = `procedure "T" list w { f r } list s { l r } step a for w step b for s step c event e`
  parse("{heading} do \{ {work} during \{ a.f a.r b.l b.r c } on e }").work
}

test "a `for` block is its copies written out" {
  for (block, by_hand) in [
    (`for each w { a c }`, `any order { in order { a.f c } in order { a.r c } }`),
    (`for each w in order { a b.l }`, `in order { in order { a.f b.l } in order { a.r b.l } }`),
    (
      `for each w interleaved { a a.f }`,
      `interleave { in order { a.f a.f } in order { a.r a.f } }`,
    ),
    (`for one s { b }`, `one of { b.l b.r }`),
    (
      `for one s { for each w { a b } }`,
      `
        one of {
          any order { in order { a.f b.l } in order { a.r b.l } }
          any order { in order { a.f b.r } in order { a.r b.r } }
        }
        `,
    ),
    (
      `for each w { during { a c } on e { a } then redo { a } }`,
      `
        any order {
          during { a.f c } on e { a.f } then redo { a.f }
          during { a.r c } on e { a.r } then redo { a.r }
        }
        `,
    ),
  ] {
    expect work_of(block) == work_of(by_hand)
  }
}

test "a `for` block with any body is its copies written out" (recipe: Recipe) {
  body = model.source_of(model.shape_of(recipe)).replace("b", "b.l")
  copies = ["f", "r"].map(thing => {
    body.words().map(word => if word == "a" { "a.{thing}" } else { copy word }).join(" ")
  })

  for (heading, kind) in [
    ("for each w", "any order"),
    ("for each w in order", "in order"),
    ("for each w interleaved", "interleave"),
    ("for one w", "one of"),
  ] {
    expect work_of("{heading} \{ {body} }") == work_of("{kind} \{ {copies.join(" ")} }")
  }
}

// The work begins at line 3, column 1.
fn refusal_of_block(work: Str) -> Text {
  refusal_after_list("list s \{ l r } step a for w step b for s step c event e do \{\n{work} }")
}

test "a mistake in a `for` block is refused, with its place and name" {
  for (work, message) in [
    (`for w { a }`, "3:5: expected `each` or `one`"),
    (`for each x { a }`, "3:10: x isn't a declared list"),
    (`for each w { a b }`, "3:16: b doesn't say which s"),
    (`for each w { a } a`, "3:18: a doesn't say which w"),
    (`for each w { a for one w { a } }`, "3:24: this block is inside another for w"),
    (`for each w { a.f c }`, "3:10: this block has no plain step for w"),
    (`for each w { for each s { b } }`, "3:10: this block has no plain step for w"),
    (`for each unfinished w { a }`, "3:10: `unfinished w` can only follow `for each` in a redo"),
    (
      `during { a.f a.r } on e { for each unfinished w { a } }`,
      "3:36: `unfinished w` can only follow `for each` in a redo",
    ),
    (
      `during { a.f a.r } on e then redo { for one unfinished w { a } }`,
      "3:45: `unfinished w` can only follow `for each` in a redo",
    ),
    (
      `for each w { during { a } on e then redo { for each unfinished w { a } } }`,
      "3:53: this block is inside another for w",
    ),
    (`for each w interleaved { during { a c } on e }`, "3:10: e could have two responses at once"),
    (
      `during { a.f } on e then redo { for each w { a } }`,
      "3:31: a.r isn't in the block, so it can't be redone",
    ),
  ] {
    expect refusal_of_block(work) == message
  }
}

test "the limit on steps counts the copies" {
  heading = "{list_of(2500)} step a for w step b for long"
  work = `for each w { for one long { a b } }`
  expect refusal_after_list("{heading} do \{ {work} }") == "accepted"
  expect refusal_after_list("{heading} do \{ {work} a.f }").contains("over 10000 steps")
}

test "the words for lists aren't reserved" {
  names = "step list step for step each step unfinished step interleaved"
  work = `for each unfinished in order { list } for one of { for interleaved }`
  expect parse("procedure \"T\" {names} do \{ {work} }").work.shortest_finish().size == 6

  odd = `procedure "T" list each { for } step for for each do { for each each { for } for.for }`
  expect parse(odd).work.shortest_finish().size == 2

  block = `during { for each unfinished { for } } on e then redo { for each unfinished unfinished { for } }`
  expect refusal(
    "procedure \"T\" list unfinished \{ x } step for for unfinished event e do \{ {block} }"
  ) == "accepted"
}
