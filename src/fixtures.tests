// Builds small procedures for tests.
import ./attempt { Attempt }
import ./parser
import ./procedure { Procedure }

// Declares the steps that the work uses. Each is one letter, and a capital is critical. The events
// are called alarm, call and siren.
pub fn procedure_of(work: Str) -> Procedure {
  var source = "procedure \"Test\"\n"
  for word in Set.of(work.words().map(word => copy word)) {
    if word is "alarm" | "call" | "siren" { source.add("event {word}\n") }
    if word.size != 1 or not word[0].is_letter() { continue }
    source.add("step {word} {if word == word.upper_ascii() { "critical" } else { "" }}\n")
  }

  parser.parse("{source}do \{ {work} }") catch e { panic("{e}") }
}

// Follows the actions, which are separated by spaces.
pub fn attempt_at(written: Procedure, actions: Str) -> Attempt {
  var attempt = Attempt.new(written.work)
  for name in actions.words() { attempt.do_named(written, name) }
  attempt
}
