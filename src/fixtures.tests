// Builds small procedures for tests.
import ./attempt { Attempt }
import ./logs { names_in }
import ./parser
import ./procedure { Procedure }

// Declares the steps that the work uses. Each is one letter, and a capital is critical. The events
// are called alarm, call and siren. The steps jack, check, lower and wipe are for the wheels 1, 2
// and 3, and lamp is for the sides l and r. They're critical in capitals too.
pub fn procedure_of(work: Str) -> Procedure {
  var source = "", lists = Set<Text>()
  for word in Set.of(work.words().map(word => copy word.cut('.').0)) {
    if word is "alarm" | "call" | "siren" { source.add("event {word}\n") }
    critical = if word == word.upper_ascii() { "critical" } else { "" }
    if word.lower_ascii() is "jack" | "check" | "lower" | "wipe" {
      lists.add(`list wheel { 1 2 3 }`)
      source.add("step {word} for wheel {critical}\n")
    } else if word.lower_ascii() == "lamp" {
      lists.add(`list side { l r }`)
      source.add("step {word} for side {critical}\n")
    } else if word.size == 1 and word[0].is_letter() {
      source.add("step {word} {critical}\n")
    }
  }

  parser.parse("procedure \"Test\" {lists.keys().join(" ")}\n{source}do \{ {work} }") catch e {
    panic("{e}")
  }
}

// Follows the actions, which are separated by spaces.
pub fn attempt_at(written: Procedure, actions: Str) -> Attempt {
  Attempt.of(written, names_in(actions))
}
