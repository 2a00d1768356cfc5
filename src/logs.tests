// Tests write a log as one text, with spaces between its actions. The models use these helpers too,
// so they call nothing of the program's.

pub fn names_in(log: Str) -> List<Text> { log.words().map(name => copy name) }

// The log, with some more actions put in before the one at `at`.
pub fn inserting(actions: [Text], at: Size, more: Str) -> Text {
  "{actions[..at].join(" ")} {more} {actions[at..].join(" ")}"
}
