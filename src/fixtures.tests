// Builds small procedures for tests, and marks attempts at them.
import ./attempt { Attempt }
import ./logs { names_in }
import ./marking { Result }
import ./model
import ./parser
import ./procedure { Percent, Procedure }

// Declares the steps that the work uses. Each is one letter, and a capital is critical. The events
// are called alarm, call and siren. The steps jack, check, lower and wipe are for the wheels 1, 2
// and 3, and lamp is for the sides l and r. They're critical in capitals too.
pub fn procedure_of(work: Str) -> Procedure {
  var source = "", lists = Set<Text>()
  for word in Set.of(work.words().map(word => copy word.cut('.').0)) {
    if word is "alarm" | "call" | "siren" { source.add("event {word}\n") }
    critical = if word == word.upper_ascii() { "critical" } else { "" }
    if word.lower_ascii() is "jack" | "check" | "lower" | "wipe" {
      lists.add(`list wheel { 1 2 3 }`)
      source.add("step {word} for wheel {critical}\n")
    } else if word.lower_ascii() == "lamp" {
      lists.add(`list side { l r }`)
      source.add("step {word} for side {critical}\n")
    } else if word.size == 1 and word[0].is_letter() {
      source.add("step {word} {critical}\n")
    }
  }

  parser.parse("procedure \"Test\" {lists.keys().join(" ")}\n{source}do \{ {work} }") catch e {
    panic("{e}")
  }
}

// Follows the actions, which are separated by spaces.
pub fn attempt_at(written: Procedure, actions: Str) -> Attempt {
  Attempt.of(written, names_in(actions))
}

// With a pass mark of 0, only a critical step can fail the attempt.
pub fn assess_log(written: Procedure, names: [Text], pass_mark: Percent = 0) -> Result {
  marking.assess(Attempt.of(written, names), pass_mark)
}

pub fn result_of(work: Str, actions: Str) -> Result {
  assess_log(procedure_of(work), names_in(actions))
}

// Steps b and c are critical here too, so that the model's shapes have critical steps.
pub fn passes(work: Str, actions: Str) -> Bool {
  result_of(model.with_critical(work), model.with_critical(actions)).is_pass
}

// Each mistake begins with its action's position, counted from 0.
pub fn mistakes_of(work: Str, actions: Str) -> List<Text> {
  written = procedure_of(work)
  assess_log(written, names_in(actions)).mistakes.map(mistake => {
    what = match mistake.fault {
      :missed(step) => "missed {written.name_of(step)}"
      :neglected(step) => "neglected {written.name_of(step)}"
      :late(step, due_at) => "{written.name_of(step)} due at {due_at}"
      :premature(step, ahead_of) =>
        "{written.name_of(step)} before {ahead_of.map(each => written.name_of(each)).join(" ")}"
      :extra(step) => "extra {written.name_of(step)}"
      :unknown(name) => "unknown {name}"
    }

    "{mistake.at}: {what}"
  })
}
