import random { Rng }
import ./fixtures { assess_log, attempt_at, procedure_of }
import ./logs { names_in }
import ./report

// A job of different steps, as its parts in order. The steps of one part may come in any order.
fn draw_parts(edit rng: Rng) -> List<List<Text>> {
  var parts = List<List<Text>>(), letters = "abcdefghijklmn".char_list()
  letters.truncate(rng.between(5, letters.size))
  while not letters.is_empty() {
    size = if rng.below(4) == 0 { min(rng.between(2, 3), letters.size) } else { 1 }
    is_critical = size == 1 and rng.below(4) == 0
    parts.push(List.filled_by(size, _ => {
      name = "{letters.remove(0)}"
      if is_critical { name.upper_ascii() } else { name }
    }))
  }

  parts
}

test "whoever only leaves out ordinary steps passes, and jumps nothing that they did" (seed: u64) {
  var rng = random.new(seed), all = List<Text>()
  parts = draw_parts(edit rng)
  for part in parts { all.append(rng.sample(part, part.size)) }

  job = parts.map(part => "any order \{ {part.join(" ")} }").join(" ")
  done = all.filter(name => name == name.upper_ascii() or rng.below(4) == 0)
  for (work, between) in [
    ("x optional \{ {job} } y", " "),
    ("x one of \{ optional \{ z } in order \{ {job} } } y", " "),
    ("x repeat 0 or more \{ {job} } y", " "),
    ("x interleave \{ optional \{ {job} } repeat 0 or more \{ z } } y", " z "),
    ("during \{ x optional \{ {job} } y } on alarm \{ Z }", " alarm Z "),
  ] {
    written = procedure_of(work)
    actions = names_in("x {done.join(between)} y")
    result = assess_log(written, actions)
    if not result.is_pass { panic("`{actions.join(" ")}` fails `{work}`") }

    for mistake in result.mistakes {
      :premature(_, ahead_of) = mistake.fault else continue
      expect not ahead_of.any(step => actions[..mistake.at].has(written.name_of(step)))
    }
  }

  // Nor does `follow` say that they did.
  written = procedure_of("optional \{ {job} }")
  for at in 1..done.size {
    advice =
      report.progress(written, done[..=at], attempt_at(written, done[..=at].join(" ")), false)
    jumped = advice.cut('\n').0.cut_text("ahead of ").1 else continue
    expect not jumped.replace(",", "").words().any(name => done[..at].has(name))
  }
}
