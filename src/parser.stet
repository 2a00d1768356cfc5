// Reads the procedure language, which README.md describes.
import scan { Scanner }
import ./during { Afterward, Interruption }
import ./procedure { Declaration, Percent, Procedure }
import ./redo { Condition, Redo }
import ./term { Action, Event, Marks, Rounds, Step, Term, Thing }

const default_pass_mark = 80
const max_nesting = 100

// Missed steps are listed one by one, so a few nested repeats could otherwise fill the memory.
const max_steps = 10_000

const digits = ascii_set("0123456789")
const name_bytes = ascii_set_where(c => c is 'a'..='z' | 'A'..='Z' | '0'..='9' | '_' | '-')
const string_ends = ascii_set("\"\r\n")

const keywords: List<Text> = [
  "procedure", "pass", "step", "marks", "critical", "event", "do",
  "in", "one", "any", "interleave", "optional", "repeat", "during", "on", "then",
]

// A list of things, such as wheels. `at` is where it was declared.
data Things { at: Size, by_name: Map<Text, Thing> }

// The copy of a `for` block that's being read.
data Choice { name: Text, if_unfinished: Thing?, has_plain_step: Bool = false }

// What's been read of a redo.
data RedoSoFar { mentions: Size = 0, conditions: List<Condition> = [] }

type Parser {
  input: Scanner,
  declarations: List<Declaration> = [],
  ids: Map<Text, Size> = Map(),
  lists: Map<Text, Things> = Map(),
  list_for: Map<Text, Text> = Map(),  // The list that a step is for, by the step's plain name.
  unused: Map<Size, Size> = Map(),    // Where each name that the work hasn't used yet was declared.
  chosen: Map<Text, Choice> = Map(),  // By the list's name.
  in_redo: RedoSoFar? = none,
  things: Int = 0,
  thing_steps: Int = 0,
  steps_so_far: Int = 0,  // This counts the rounds that a repeat requires.
}

pub fn parse(text: Str) -> Procedure fails scan.ParseError {
  var parser = Parser { input: scan.new(text.trim_prefix("\u{feff}"), scan.Comments { line: "#" }) }
  parser.procedure()
}

fn Parser.procedure(edit self) -> Procedure {
  @expect_keyword("procedure")
  title = @string() else fail @input.error("expected the procedure's title, in quotes")
  var pass_mark: Percent = default_pass_mark
  if @keyword("pass") {
    pass_mark = @number("a pass mark", 0, 100)
    @input.expect_token("%")
  }

  while not @keyword("do") {
    if @keyword("step") {
      @declare_step()
    } else if @keyword("event") {
      @declare_event()
    } else if @keyword("list") {
      @declare_list()
    } else {
      fail @input.error("expected `step`, `event` or `do`")
    }
  }

  used_lists = Set.of(@list_for.values())
  for name, list in @lists {
    if not used_lists.has(name) { fail @input.error_at(list.at, "the list {name} has no step") }
  }

  work = term.in_order(@block(1))
  @input.expect_end()

  // Otherwise a critical step that the trainer forgot to place could never be missed.
  for id, at in @unused {
    fail @input.error_at(at, "{@declarations[id].name} is declared but never used")
  }

  Procedure { title, pass_mark, declarations: @declarations, ids: @ids, list_for: @list_for, work }
}

// Steps, events and lists can't share a name.
fn Parser.new_name(edit self) -> Text {
  at = @next_offset()
  name = @input.eat_word(name_bytes)
  if name.is_empty() { fail @input.error("expected a name") }
  if keywords.has(name) {
    fail @input.error_at(at, "`{name}` is a keyword, so it can't be a name")
  }

  if @ids.has(name) or @lists.has(name) or @list_for.has(name) {
    fail @input.error_at(at, "{name} is declared twice")
  }

  name
}

// The action's id has to be the next one.
fn Parser.declare(edit self, at: Size, take declaration: Declaration) {
  id = @declarations.size
  @ids[declaration.name] = id
  @unused[id] = at
  @declarations.push(declaration)
}

fn Parser.declare_event(edit self) {
  at = @next_offset()
  name = @new_name()
  description = @string() else ""
  @declare(at, Declaration { name, description, action: :event(Event { id: @declarations.size }) })
}

fn Parser.declare_step(edit self) {
  at = @next_offset()
  name = @new_name()
  description = @string() else ""
  step = @step_options(name)
  list = @list_for.get(name)
    else return @declare(at, Declaration { name, description, action: :step(step) })

  // Each of these has to be used, so too many can be refused before they fill the memory.
  things = @lists[list].by_name
  @thing_steps += things.size
  if @thing_steps > max_steps {
    fail @input.error_at(at, "the procedure has over {max_steps} steps, counting those of {name}")
  }

  for suffix, thing in copy things {
    action: Action = :step(Step { ..step, id: @declarations.size, thing })
    @declare(at, Declaration { name: "{name}.{suffix}", description, action })
  }
}

fn Parser.step_options(edit self, name: Str) -> Step {
  var step = Step { id: @declarations.size }
  loop {
    if @keyword("critical") {
      step.is_critical = true
    } else if @keyword("marks") {
      step.marks = Marks(@number("marks", 1, 1000))
    } else if @keyword("for") {
      at = @next_offset()
      list = @list_name()
      if @list_for.has(name) {
        fail @input.error_at(at, "{name} is for one list already, so it can't be for {list}")
      }

      @list_for[name] = list
    } else {
      return step
    }
  }
}

fn Parser.declare_list(edit self) {
  at = @next_offset()
  name = @new_name()
  @input.expect_token("\{")
  var by_name = Map<Text, Thing>()
  while not @input.eat_token("}") {
    thing_at = @next_offset()
    thing = @input.eat_word(name_bytes)
    if thing.is_empty() {
      fail @input.error("expected a name or `}` in the list {name}")
    }

    if by_name.has(thing) {
      fail @input.error_at(thing_at, "the list {name} has {thing} twice")
    }

    // Every thing has to have a step.
    if @things == max_steps {
      fail @input.error_at(
        at,
        "the procedure has over {max_steps} steps, counting those for {name}",
      )
    }

    by_name[thing] = Thing(@things)
    @things += 1
    _ = @input.eat_token(",")
  }

  if by_name.is_empty() { fail @input.error_at(at, "the list {name} is empty") }

  @lists[name] = Things { at, by_name }
}

fn Parser.list_name(edit self) -> Text {
  at = @next_offset()
  name = @input.eat_word(name_bytes)
  if name.is_empty() { fail @input.error("expected a list's name") }
  if not @lists.has(name) { fail @input.error_at(at, "{name} isn't a declared list") }

  name
}

fn Parser.block(edit self, depth: Int) -> List<Term> fails scan.ParseError {
  at = @next_offset()
  @input.expect_token("\{")
  if depth > max_nesting {
    fail @input.error_at(at, "blocks are nested over {max_nesting} deep")
  }

  var parts = List<Term>()
  while not @input.eat_token("}") {
    if @input.is_at_end() { fail @input.error_at(at, "this block is never closed") }
    parts.push(@part(depth + 1))
    _ = @input.eat_token(",")
  }

  if parts.is_empty() { fail @input.error_at(at, "this block is empty") }

  parts
}

fn Parser.part(edit self, depth: Int) -> Term fails scan.ParseError {
  at = @next_offset()
  match @input.eat_word(name_bytes) {
    "" => fail @input.error("expected a step or a block")
    "in" => {
      @expect_keyword("order")
      term.in_order(@block(depth))
    }
    "one" => {
      @expect_keyword("of")
      term.one_of(@block(depth))
    }
    "any" => {
      @expect_keyword("order")
      term.any_order(@block(depth))
    }
    "interleave" => @interleave(at, @block(depth))
    "optional" => term.repeat(term.in_order(@block(depth)), Rounds { least: 0, most: 1 })
    "repeat" => @repeat(at, depth)
    "during" => @during(depth)
    "for" if @is_for_block() => @for_block(depth)
    name => :step(@use_step(at, name))
  }
}

fn Parser.use_name(edit self, name: Str) -> Action? {
  id = try @ids.get(name)
  _ = @unused.swap_remove(id)
  @declarations[id].action
}

fn Parser.use_step(edit self, at: Size, word: Str) -> Step {
  name = @step_name(at, word)
  some(:step(step)) = @use_name(name) else fail @input.error_at(at, "{name} isn't a declared step")
  @count_steps(at, 1)
  if edit @in_redo is some(so_far) {
    for _, choice in @chosen {
      thing = choice.if_unfinished else continue
      so_far.conditions.push(Condition { mention: so_far.mentions, thing })
    }

    so_far.mentions += 1
  }

  step
}

// The name of the step that begins with this word, with its thing if it's for one.
fn Parser.step_name(edit self, at: Size, word: Str) -> Text {
  if not @input.eat(".") {
    list = @list_for.get(word) else return word
    edit choice = @chosen.get(list) else fail @input.error_at(at, "{word} doesn't say which {list}")
    choice.has_plain_step = true
    return "{word}.{choice.name}"
  }

  name = "{word}.{@input.eat_while(name_bytes)}"
  if @list_for.get(word) is some(list) and not @ids.has(name) {
    fail @input.error_at(at, "{name} names nothing in the list {list}")
  }

  name
}

// `for` isn't reserved, so it may be a step. Then it takes a list's name to make it a block.
fn Parser.is_for_block(self) -> Bool {
  if not (@ids.has("for") or @list_for.has("for")) { return true }

  var ahead = copy @input
  if ahead.eat_word(name_bytes) is not "each" | "one" { return false }

  word = ahead.eat_word(name_bytes)
  @lists.has(word) or (word == "unfinished" and @lists.has(ahead.eat_word(name_bytes)))
}

fn Parser.for_block(edit self, depth: Int) -> Term fails scan.ParseError {
  is_choice = @keyword("one")
  if not is_choice and not @keyword("each") { fail @input.error("expected `each` or `one`") }

  at = @next_offset()
  is_unfinished = @unfinished()
  list = @list_name()
  if is_unfinished and (is_choice or @in_redo is none) {
    fail @input.error_at(at, "`unfinished {list}` can only follow `for each` in a redo")
  }

  kind: term.Kind? = if is_choice { none } else { @order() }
  copies = @copies(at, list, is_unfinished, depth)
  match kind {
    none => term.one_of(copies)
    some(:in_order) => term.in_order(copies)
    some(:any_order) => term.any_order(copies)
    some(:interleave) => @interleave(at, copies)
  }
}

// Reads the word `unfinished`, unless it's the name of the block's list.
fn Parser.unfinished(edit self) -> Bool {
  var ahead = copy @input
  if not ahead.eat_keyword("unfinished", name_bytes) { return false }
  if @lists.has("unfinished") and not @lists.has(ahead.eat_word(name_bytes)) { return false }

  @keyword("unfinished")
}

fn Parser.order(edit self) -> term.Kind {
  if @keyword("interleaved") { return :interleave }
  if not @keyword("in") { return :any_order }

  @expect_keyword("order")
  :in_order
}

// The body is read again for each thing, so every limit and refusal counts the copies.
fn Parser.copies(edit self, at: Size, list: Str, is_unfinished: Bool, depth: Int) -> List<Term>
    fails scan.ParseError {
  if @chosen.has(list) {
    fail @input.error_at(at, "this block is inside another for {list}")
  }

  body = copy @input
  var copies = List<Term>()
  for name, thing in copy @lists[list].by_name {
    @input = body
    @chosen[list] = Choice { name, if_unfinished: if is_unfinished { thing } else { none } }
    copies.push(term.in_order(@block(depth)))
    if not @chosen[list].has_plain_step {
      fail @input.error_at(at, "this block has no plain step for {list}")
    }
  }

  _ = @chosen.swap_remove(list)
  copies
}

fn Parser.interleave(self, at: Size, parts: [Term]) -> Term {
  var events = Set<Event>()
  for part in parts {
    for event in part.events() { @add_event(edit events, event, at) }
  }

  term.interleave(parts)
}

fn Parser.during(edit self, depth: Int) -> Term fails scan.ParseError {
  work = term.in_order(@block(depth))
  var interruptions = List<Interruption>(), events = Set.of(work.events())
  while @keyword("on") {
    at = @next_offset()
    some(:event(event)) = @use_name(@input.eat_word(name_bytes))
      else fail @input.error_at(at, "expected a declared event")
    @add_event(edit events, event, at)
    response: Term = if @input.skip_to_token() == '{' { @response(depth) } else { :done }
    interruptions.push(Interruption { event, response, afterward: @afterward(work, depth) })
  }

  if interruptions.is_empty() { fail @input.error("expected `on`") }

  during.new(work, interruptions)
}

// If two blocks were under way for one event, the trainee could pick the easier response.
fn Parser.add_event(self, edit events: Set<Event>, event: Event, at: Size) {
  if events.has(event) {
    fail @input.error_at(at, "{@declarations[event.id].name} could have two responses at once")
  }

  events.add(event)
}

fn Parser.response(edit self, depth: Int) -> Term fails scan.ParseError {
  at = @next_offset()
  response = term.in_order(@block(depth))
  if not response.events().is_empty() {
    fail @input.error_at(at, "a response can't hold a `during`")
  }

  response
}

fn Parser.afterward(edit self, work: Term, depth: Int) -> Afterward fails scan.ParseError {
  if not @keyword("then") or @keyword("resume") { return :resume }
  if @keyword("restart") { return :restart }
  if not @keyword("redo") { fail @input.error("expected `resume`, `redo` or `restart`") }

  at = @next_offset()
  outer = replace(edit @in_redo, RedoSoFar {})
  again = @response(depth)
  so_far = replace(edit @in_redo, outer) else panic("an inner redo puts it back")
  if Set.of(again.steps()).difference(Set.of(work.steps())).keys() is [step, ..] {
    fail @input.error_at(
      at,
      "{@declarations[step.id].name} isn't in the block, so it can't be redone",
    )
  }

  :redo(Redo { work: again, conditions: so_far.conditions })
}

fn Parser.repeat(edit self, at: Size, depth: Int) -> Term fails scan.ParseError {
  rounds = @rounds()
  steps_before = @steps_so_far
  body = term.in_order(@block(depth))
  @count_steps(at, (@steps_so_far - steps_before) * max(rounds.least - 1, 0))
  term.repeat(body, rounds)
}

fn Parser.rounds(edit self) -> Rounds {
  at = @next_offset()
  least = @number("a count", 0, max_steps)
  if @keyword("or") {
    @expect_keyword("more")
    return Rounds { least, most: none }
  }

  most = if @keyword("to") { @number("a count", least, max_steps) } else { least }
  if most == 0 {
    fail @input.error_at(at, "a repeat has to allow at least one round")
  }

  Rounds { least, most }
}

fn Parser.count_steps(edit self, at: Size, count: Int) {
  @steps_so_far += count
  if @steps_so_far > max_steps {
    fail @input.error_at(at, "the procedure has over {max_steps} steps, counting required rounds")
  }
}

fn Parser.next_offset(edit self) -> Size {
  _ = @input.skip_to_token()
  @input.offset()
}

fn Parser.keyword(edit self, word: Str) -> Bool { @input.eat_keyword(word, name_bytes) }

fn Parser.expect_keyword(edit self, word: Str) {
  if not @keyword(word) { fail @input.error("expected `{word}`") }
}

fn Parser.number(edit self, what: Str, low: Size, high: Size) -> Size {
  at = @next_offset()
  if @input.eat_word(digits).to_int() is some(number) and low <= number <= high { return number }

  fail @input.error_at(at, "expected {what} from {low} to {high}")
}

// Returns none if no quote comes next.
fn Parser.string(edit self) -> Text? {
  at = @next_offset()
  if not @input.eat("\"") { return none }

  text = @input.eat_until_one_of(string_ends)
  if not @input.eat("\"") {
    fail @input.error_at(at, "this quote isn't closed on its line")
  }

  text
}
