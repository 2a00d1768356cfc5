// The `assess` command. Only this module reads files and prints.
import cli
import io
import scan
import system
import unicode
import ./attempt { Attempt }
import ./double_taps { Marked }
import ./marking
import ./parser
import ./procedure { Procedure }
import ./report
import ./versions { Versions }

// Marks a trainee's actions against a procedure.
type Command =
  // mark the actions in a file or standard input
  | mark(procedure: cli.File, actions: cli.File?, Mark)
  | follow(procedure: cli.File, actions: cli.File?, Follow)  // the same, with advice after each one
  | check(procedure: cli.File)                               // look for mistakes in a procedure

data Mark {
  ignore_double_taps: Bool,  // forgive a step that's entered again straight after itself
}

data Follow {
  ignore_double_taps: Bool,  // forgive a step that's entered again straight after itself
  remaining: Bool,           // also show what's left of the procedure
}

Command is cli.Cli {}
Mark is cli.Cli {}
Follow is cli.Cli {}

// Each case holds the message for the user.
type Failure = bad_input(Text) | output_lost(Text)

fn load(file: cli.File) -> Procedure {
  source = io.read_text(file.path()) catch e { fail Failure.bad_input(e.unquoted()) }
  parser.parse(source) catch scan.ParseError { line, column, message, .. } {
    fail Failure.bad_input("{file.text()}:{line}:{column}: {message}")
  }
}

fn print(text: Str) {
  io.with_stdout(add => add(text)) catch e {
    fail Failure.output_lost("output was lost: {e.text()}")
  }
}

fn check(file: cli.File) -> u8 {
  written = load(file)
  steps = written.work.steps()
  critical = steps.count(step => step.is_critical)
  print(
    "ok: {steps.size.with_noun("step", "steps")}, {critical} critical, pass mark {written.pass_mark}%\n"
  )
  0
}

// Each line is one action. A `#` begins a comment, and blank lines don't count.
fn each_action(file: cli.File?, handle: fn(Str) fails Failure) {
  io.reader_or_stdin(file?.path()).each_line(line => {
    text = line.utf8() else fail Failure.bad_input("the actions aren't UTF-8 text")
    name = unicode.trim(text.cut('#').0)
    if not name.is_empty() { handle(name) }
  }) catch io.Error(e) {
    fail Failure.bad_input(e.unquoted())
  }
}

// Marks the whole log, prints the report, and returns the exit code. `followed` is the attempt at
// the log as it was entered, if that has been made already.
fn finish(
  written: Procedure,
  actions: [Text],
  ignores_taps: Bool,
  followed: Attempt? = none,
) -> u8 {
  marked = if ignores_taps {
    double_taps.mark(written, actions)
  } else {
    attempt = followed else Attempt.of(written, actions)
    Marked { result: marking.assess(attempt, written.pass_mark) }
  }

  print(report.final_report(written, actions, marked))
  if marked.result.is_pass { 0 } else { 1 }
}

fn mark(procedure_file: cli.File, actions_file: cli.File?, options: Mark) -> u8 {
  written = load(procedure_file)
  var actions = List<Text>()
  each_action(actions_file, name => actions.push(name))
  finish(written, actions, options.ignore_double_taps)
}

// Prints advice at the start and after each action, and then what `mark` would.
fn follow(procedure_file: cli.File, actions_file: cli.File?, options: Follow) -> u8 {
  written = load(procedure_file)
  var log = Versions.new(written.work, options.ignore_double_taps), actions = List<Text>()
  print(report.progress(written, actions, log.best().attempt, options.remaining))
  each_action(actions_file, name => {
    actions.push(name)
    log.add(written, actions)
    best = log.best()
    is_double_tap = best.has_tap_at(actions.size - 1)
    print(report.progress(written, actions, best.attempt, options.remaining, is_double_tap))
  })

  print("\n")

  // The advice couldn't know which repeats were work, or which things the trainee would go back to.
  // If neither matters, its attempt saves following the log again.
  needs_hindsight = options.ignore_double_taps or written.work.redoes_unfinished()
  followed = if needs_hindsight { none } else { some(log.best().attempt) }
  finish(written, actions, options.ignore_double_taps, followed)
}

fn run(command: Command) -> u8 {
  match command {
    :mark(procedure_file, actions_file, options) => mark(procedure_file, actions_file, options)
    :follow(procedure_file, actions_file, options) => follow(procedure_file, actions_file, options)
    :check(file) => check(file)
  }
}

fn main() -> u8 {
  command = cli.read<Command>("assess") catch e { return cli.report(e) }
  run(command) catch failure {
    match failure {
      :bad_input(message) => io.report(2, "assess: {system.unquoted_line(message)}")
      :output_lost(message) => io.report(3, "assess: {system.unquoted_line(message)}")
    }
  }
}
