// Words an attempt's result for the trainer. Actions are numbered from 1.
import printf
import ./marking { Result }
import ./mistakes { Mistake }
import ./procedure { Procedure }
import ./term { Step }

// A step that was far too early names only this many of the steps that it jumped.
const max_steps_named = 5

pub fn final_report(written: Procedure, actions: [Text], result: Result) -> Text {
  var lines: List<Text> = [written.title, ""]
  if result.mistakes.is_empty() { lines.push("No mistakes.") }
  for mistake in result.mistakes { lines.push(mistake_line(written, actions, mistake)) }

  score = result.score
  lines.push("")
  lines.push(
    "Score: {score.earned} of {score.earned + score.lost} ({score.percent()}%), pass mark {written.pass_mark}%"
  )
  lines.push(verdict_line(written, result))
  printable(lines)
}

// Names come from files that other people wrote, so they mustn't be able to redraw a terminal.
fn printable(lines: [Text]) -> Text {
  lines.map(line => "{printf.replace_control_chars(line)}\n").join("")
}

fn verdict_line(written: Procedure, result: Result) -> Text {
  if result.is_pass { return "PASS" }
  if result.critical_failures.is_empty() { return "FAIL: below the pass mark" }

  noun = if result.critical_failures.size == 1 { "step" } else { "steps" }
  "FAIL: critical {noun} missed or out of turn: {names(written, result.critical_failures)}"
}

fn mistake_line(written: Procedure, actions: [Text], mistake: Mistake) -> Text {
  action = "action {mistake.at + 1}"
  match mistake.fault {
    :missed(step) => "missed     {label(written, step)}: due {moment(actions, mistake.at)}"
    :late(step, due_at) =>
      "late       {label(written, step)}: {action}, due {moment(actions, due_at)}"
    :premature(step, ahead_of) =>
      "premature  {label(written, step)}: {action}, ahead of {first_names(written, ahead_of)}"
    :extra(step) => "extra      {label(written, step)}: {action} wasn't called for"
    :unknown(name) => "unknown    {name}: {action} isn't in the procedure"
  }
}

fn moment(actions: [Text], at: Size) -> Text {
  if at == actions.size { "by the end" } else { "before action {at + 1} ({actions[at]})" }
}

fn label(written: Procedure, step: Step) -> Text {
  declared = written.declarations[step.id]
  var text = declared.name
  if not declared.description.is_empty() { text.add(" \"{declared.description}\"") }
  if step.is_critical { text.add(" [critical]") }
  text
}

fn names(written: Procedure, steps: [Step]) -> Text {
  steps.map(step => written.name_of(step)).join(", ")
}

fn first_names(written: Procedure, steps: [Step]) -> Text {
  distinct = Set.of(steps).keys()
  more = distinct.size - max_steps_named
  names(written, distinct.first_items(max_steps_named))
    + if more > 0 { " and {more} more" } else { "" }
}
