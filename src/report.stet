// Words an attempt's progress and its result. Actions are numbered from 1.
import printf
import ./attempt { Attempt }
import ./double_taps { Marked }
import ./during { During }
import ./fronts { steps_in_front }
import ./marking { Result }
import ./mistakes { Mistake }
import ./procedure { Procedure }
import ./term { Rounds, Step, Term }
import ./trail { Entry }

// A step that was far too early names only this many of the steps that it jumped.
const max_steps_named = 5

// The latest of `actions` as it looks for now, and what may come next.
pub fn progress(
  written: Procedure,
  actions: [Text],
  attempt: Attempt,
  shows_work: Bool,
  is_double_tap: Bool = false,
) -> Text {
  var lines = List<Text>()
  if attempt.latest_entry() is some(entry) {
    said: Text = if is_double_tap { "double tap" } else { remark(written, entry, attempt) }
    lines.push("{actions.size}. {actions[actions.size - 1]}: {said}")
  }

  open_work = attempt.open_work()
  lines.push("   next: {next_moves(written, open_work).join(", ")}")
  if shows_work {
    for index, work in open_work {
      lines.push("   {if index == 0 { "left" } else { "  or" }}: {source_of(written, work)}")
    }
  }

  printable(lines)
}

fn remark(written: Procedure, entry: Entry, attempt: Attempt) -> Text {
  match entry {
    :taken(:event(_), _) => "interruption"
    :ignored(_) => "nothing to interrupt"
    :taken(_, []) => "ok"
    :taken(_, skipped) => "premature, ahead of {first_names(written, skipped)}"
    :stray(step, place) => {
      front = fronts.divide(step, place, steps_in_front(place, step), attempt.earlier_strays())
      match front.jumped {
        [] => "not called for"
        ahead_of => "premature, ahead of {first_names(written, ahead_of)}"
      }
    }
    :unknown(name) => vagueness(written, name) else "not in the procedure"
  }
}

// What's wrong with an action that's a step's plain name. It's none for any other.
fn vagueness(written: Procedure, name: Str) -> Text? {
  "doesn't say which {try written.list_for.get(name)}"
}

fn next_moves(written: Procedure, open_work: [Term]) -> List<Text> {
  var steps = Set<Step>()
  for work in open_work { steps.add_all(work.next_steps()) }

  var moves: List<Text> =
    steps.keys().sorted_by(step => step.id).map(step => copy written.name_of(step))
  if open_work.any(work => work.can_end()) { moves.push("(finish)") }
  moves
}

// Writes the work that's left in the procedure language, as it would stand inside a block.
fn source_of(written: Procedure, work: Term) -> Text {
  match work {
    :done => "(nothing)"
    :step(step) => written.name_of(step)
    :in_order(parts) => parts.map(part => source_of(written, part)).join(", ")
    :one_of(parts) => "one of {block_of(written, parts.value)}"
    :any_order(parts) => "any order {block_of(written, parts.value)}"
    :interleave(parts) => "interleave {block_of(written, parts.value)}"
    :repeat(body, rounds) => "{repeat_heading(rounds)} \{ {source_of(written, body.value)} }"
    :during(block) => source_of_during(written, block.value)
  }
}

// The responses to later events are left out, since they're as the trainer wrote them.
fn source_of_during(written: Procedure, block: During) -> Text {
  events = block.interruptions().map(each => "on {written.name_of_event(each.event)}")
  "during \{ {source_of(written, block.uninterrupted())} } {events.join(" ... ")} ..."
}

fn block_of(written: Procedure, parts: [Term]) -> Text {
  sources = parts.map(part => {
    source = source_of(written, part)
    if part is :in_order(_) { "in order \{ {source} }" } else { source }
  })

  "\{ {sources.join(", ")} }"
}

fn repeat_heading(rounds: Rounds) -> Text {
  most = rounds.most else return "repeat {rounds.least} or more"
  if rounds.least == most { return "repeat {most}" }

  if most == 1 { "optional" } else { "repeat {rounds.least} to {most}" }
}

pub fn final_report(written: Procedure, actions: [Text], marked: Marked) -> Text {
  result = marked.result
  var lines: List<Text> = [written.title, ""]
  if result.mistakes.is_empty() { lines.push("No mistakes.") }
  for mistake in result.mistakes { lines.push(mistake_line(written, actions, mistake)) }

  score = result.score
  lines.push("")
  if not marked.taps.is_empty() {
    taps = marked.taps.map(at => "action {at + 1} ({actions[at]})")
    lines.push("Double taps: {taps.join(", ")}")
  }

  lines.push(
    "Score: {score.earned} of {score.earned + score.lost} ({score.percent()}%), pass mark {written.pass_mark}%"
  )
  lines.push(verdict_line(written, result))
  printable(lines)
}

// Names come from files that other people wrote, so they mustn't be able to redraw a terminal.
fn printable(lines: [Text]) -> Text {
  lines.map(line => "{printf.replace_control_chars(line)}\n").join("")
}

fn verdict_line(written: Procedure, result: Result) -> Text {
  if result.is_pass { return "PASS" }
  if result.critical_failures.is_empty() { return "FAIL: below the pass mark" }

  noun = if result.critical_failures.size == 1 { "step" } else { "steps" }
  "FAIL: critical {noun} missed or out of turn: {names(written, result.critical_failures)}"
}

fn mistake_line(written: Procedure, actions: [Text], mistake: Mistake) -> Text {
  action = "action {mistake.at + 1}"
  match mistake.fault {
    :missed(step) => "missed     {label(written, step)}: due {moment(actions, mistake.at)}"
    :neglected(step) =>
      "missed     {label(written, step)}: called for by {action} ({actions[mistake.at]})"
    :late(step, due_at) =>
      "late       {label(written, step)}: {action}, due {moment(actions, due_at)}"
    :premature(step, ahead_of) =>
      "premature  {label(written, step)}: {action}, ahead of {first_names(written, ahead_of)}"
    :extra(step) => "extra      {label(written, step)}: {action} wasn't called for"
    :unknown(name) => {
      problem = vagueness(written, name) else "isn't in the procedure"
      "unknown    {name}: {action} {problem}"
    }
  }
}

fn moment(actions: [Text], at: Size) -> Text {
  if at == actions.size { "by the end" } else { "before action {at + 1} ({actions[at]})" }
}

fn label(written: Procedure, step: Step) -> Text {
  declared = written.declarations[step.id]
  var text = declared.name
  if not declared.description.is_empty() { text.add(" \"{declared.description}\"") }
  if step.is_critical { text.add(" [critical]") }
  text
}

fn names(written: Procedure, steps: [Step]) -> Text {
  steps.map(step => written.name_of(step)).join(", ")
}

fn first_names(written: Procedure, steps: [Step]) -> Text {
  distinct = Set.of(steps).keys()
  more = distinct.size - max_steps_named
  names(written, distinct.first_items(max_steps_named))
    + if more > 0 { " and {more} more" } else { "" }
}
