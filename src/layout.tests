import ./fixtures { procedure_of }

// Where each site is, seen from the first optional block.
fn positions_in(work: Str) -> Text {
  layout = Layout.new(procedure_of(work).work)
  block = layout.blocks.first_where(block => block.work is :repeat(_, _)) else panic("no block")
  layout.work.steps().map(step => layout.position(step, block.span).name).join(" ")
}

test "each mention of a step has its own position" {
  expect positions_in(`a optional { a b } a`) == "before inside inside after"
  expect positions_in(`any order { a in order { optional { b } c } }`) == "either_side inside after"
  expect positions_in(`one of { a optional { b } } c`) == "instead inside after"
  expect positions_in(`interleave { optional { a } b } c`) == "inside beside after"
}

test "a response is beside all work, and a redo adds no mention" {
  work = `optional { a } during { b c } on alarm { h } then redo { b }`
  expect positions_in(work) == "inside after after beside"

  written = procedure_of(work)
  layout = Layout.new(written.work)
  expect written.work.steps().all(step => layout.mentions_of(step).size == 1)
}
