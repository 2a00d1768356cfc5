// Writes the reports that the command is expected to print.
import server/scenarios { CommandResult }

pub fn lines(each_line: [Str]) -> Text { each_line.join("\n") + "\n" }

// What a report takes from its procedure.
pub data Sheet { title: Text, pass_mark: Int = 80 }

// What `mark` gives for a score that reaches the pass mark. `failed_on` is a critical step.
pub fn report_of(
  sheet: Sheet,
  mistakes: [Str],
  score: Str,
  failed_on: Str? = none,
) -> CommandResult {
  body = "{sheet.title}\n\n{lines(mistakes)}\nScore: {score}, pass mark {sheet.pass_mark}%\n"
  step = failed_on else return CommandResult { stdout: "{body}PASS\n" }
  CommandResult {
    exit_code: 1,
    stdout: "{body}FAIL: critical step missed or out of turn: {step}\n",
  }
}

pub fn full_marks(sheet: Sheet, marks: Int) -> CommandResult {
  report_of(sheet, ["No mistakes."], "{marks} of {marks} (100%)")
}
