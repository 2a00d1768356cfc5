// The `assess` command. Only this module reads files and prints.
import cli
import io
import scan
import system
import ./parser
import ./procedure { Procedure }

// Marks a trainee's actions against a procedure.
type Command =
  | check(procedure: cli.File)  // look for mistakes in a procedure

Command is cli.Cli {}

// Each case holds the message for the user.
type Failure = bad_input(Text) | output_lost(Text)

fn load(file: cli.File) -> Procedure {
  source = io.read_text(file.path()) catch e { fail Failure.bad_input(e.unquoted()) }
  parser.parse(source) catch scan.ParseError { line, column, message, .. } {
    fail Failure.bad_input("{file.text()}:{line}:{column}: {message}")
  }
}

fn print(text: Str) {
  io.with_stdout(add => add(text)) catch e {
    fail Failure.output_lost("output was lost: {e.text()}")
  }
}

fn check(file: cli.File) -> u8 {
  written = load(file)
  steps = written.declarations.size
  critical = written.declarations.count(declared => declared.step.is_critical)
  print(
    "ok: {steps.with_noun("step", "steps")}, {critical} critical, pass mark {written.pass_mark}%\n"
  )
  0
}

fn run(command: Command) -> u8 {
  match command {
    :check(file) => check(file)
  }
}

fn main() -> u8 {
  command = cli.read<Command>("assess") catch e { return cli.report(e) }
  run(command) catch failure {
    match failure {
      :bad_input(message) => io.report(2, "assess: {system.unquoted_line(message)}")
      :output_lost(message) => io.report(3, "assess: {system.unquoted_line(message)}")
    }
  }
}
