// A slow, plain model of the procedure language. It decides whether a whole order is allowed by
// trying every way to divide it among a block's parts, and calls nothing of the program's.
import ./logs { names_in }

// With only three steps, different parts of a procedure often share one.
pub type Letter = a | b | c

pub table Times | least: Int | most: Int? | text: Str {
  optional      | 0          | 1          | "optional"
  twice         | 2          | 2          | "repeat 2"
  one_or_two    | 1          | 2          | "repeat 1 to 2"
  any_number    | 0          | none       | "repeat 0 or more"
  two_or_more   | 2          | none       | "repeat 2 or more"
}

pub type Kind = in_order | one_of | any_order | interleave
pub type Shape = letter(Letter) | block(Kind, List<Shape>) | repeat(Times, Shape)

// A recipe builds a shape on a stack, which gives deeper shapes than generating one directly does.
pub type Move = push(Letter) | join_two(Kind) | join_three(Kind) | repeat(Times)
pub type Recipe = List<Move> where it.size <= 9

pub fn shape_of(recipe: Recipe) -> Shape {
  var stack: List<Shape> = [:letter(:a)]
  for move in recipe {
    match move {
      :push(letter) => stack.push(:letter(letter))
      :join_two(kind) => join(edit stack, kind, 2)
      :join_three(kind) => join(edit stack, kind, 3)
      :repeat(times) => stack[stack.size - 1] = :repeat(times, stack[stack.size - 1])
    }
  }

  :block(:in_order, stack)
}

fn join(edit stack: List<Shape>, kind: Kind, count: Int) {
  while stack.size < count { stack.push(:letter(Letter.all[stack.size])) }
  parts = stack.split_off(stack.size - count)
  stack.push(:block(kind, parts))
}

pub fn allows(shape: Shape, order: [Letter]) -> Bool {
  match shape {
    :letter(letter) => order == [letter]
    :block(:one_of, parts) => parts.any(part => allows(part, order))
    :block(kind, parts) => allows_all(kind, parts, order)
    :repeat(times, body) => allows_rounds(body, times, 0, order)
  }
}

fn allows_all(kind: Kind, parts: [Shape], order: [Letter]) -> Bool {
  if parts.is_empty() { return order.is_empty() }

  if kind is :interleave {
    for mask in 0..1 << order.size {
      var mine = List<Letter>(), others = List<Letter>()
      for at, letter in order {
        if ((mask >> at) & 1) == 1 { mine.push(letter) } else { others.push(letter) }
      }

      if allows(parts[0], mine) and allows_all(kind, parts[1..], others) { return true }
    }

    return false
  }

  for first in 0..(if kind is :any_order { parts.size } else { 1 }) {
    others = parts[..first] + parts[first + 1..]
    for cut in 0..=order.size {
      if allows(parts[first], order[..cut]) and allows_all(kind, others, order[cut..]) {
        return true
      }
    }
  }

  false
}

fn allows_rounds(body: Shape, times: Times, so_far: Int, order: [Letter]) -> Bool {
  if order.is_empty() { return so_far >= times.least or allows(body, []) }
  if times.most == so_far { return false }

  for cut in 1..=order.size {
    if allows(body, order[..cut]) and allows_rounds(body, times, so_far + 1, order[cut..]) {
      return true
    }
  }

  false
}

// Every order of at most `longest` steps, shortest first.
pub fn all_orders(longest: Int) -> List<List<Letter>> {
  var orders: List<List<Letter>> = [[]], at = 0
  while orders[at].size < longest {
    for letter in Letter.all { orders.push(orders[at] + [letter]) }
    at += 1
  }

  orders
}

// The shape in the procedure language.
pub fn source_of(shape: Shape) -> Text {
  match shape {
    :letter(letter) => letter.name
    :block(kind, parts) => "{kind.name.replace("_", " ")} \{ {parts.map(source_of).join(" ")} }"
    :repeat(times, body) => "{times.text} \{ {source_of(body)} }"
  }
}

pub fn actions_of(order: [Letter]) -> Text { order.map(letter => letter.name).join(" ") }

// The work or the actions, with b and c made critical.
pub fn with_critical(text: Str) -> Text {
  text.words().map(word => if word is "b" | "c" { word.upper_ascii() } else { copy word }).join(" ")
}

// Whether some allowed order has no steps but these.
pub fn can_do_with(shape: Shape, letters: [Letter]) -> Bool {
  match shape {
    :letter(letter) => letters.has(letter)
    :block(:one_of, parts) => parts.any(part => can_do_with(part, letters))
    :block(_, parts) => parts.all(part => can_do_with(part, letters))
    :repeat(times, body) => times.least == 0 or can_do_with(body, letters)
  }
}

// The fewest steps to add to `from` or remove from it to get `to`.
pub fn distance(from: [Letter], to: [Letter]) -> Int {
  if from.is_empty() or to.is_empty() { return from.size + to.size }
  if from[0] == to[0] { return distance(from[1..], to[1..]) }

  1 + min(distance(from[1..], to), distance(from, to[1..]))
}

pub table Afterward | text: Str {
  resume            | "then resume"
  redo              | `then redo { a }`
  restart           | "then restart"
}

// The shape as a block that an alarm can interrupt, between two other steps. Every shape holds `a`.
pub fn interruptible_source(shape: Shape, afterward: Afterward) -> Text {
  "x during \{ {source_of(shape)} } on alarm \{ h I j } {afterward.text} y"
}

// A correct attempt at that procedure, with the alarm after `cut` steps of the block's order.
pub fn interrupted(order: [Letter], cut: Size, afterward: Afterward) -> List<Text> {
  later: List<Letter> = match afterward {
    :resume => order[cut..]
    :redo => if order[..cut].has(:a) { [Letter.a] + order[cut..] } else { order[cut..] }
    :restart => order
  }

  names_in("x {actions_of(order[..cut])} alarm h I j {actions_of(later)} y")
}

// The shape as a block that an alarm can interrupt. Only work that the attempts below leave out
// names the call, so a call interrupts nothing wherever it comes.
pub fn source_with_idle_call(shape: Shape, afterward: Afterward) -> Text {
  unused = `optional { during { U v } on call { p Q r } during { v w } on call { S } then restart }`
  "X during \{ D {source_of(shape)} E } on alarm \{ h I j } {afterward.text} y {unused}"
}

// A correct attempt at that procedure with no alarm, and one with an alarm after `cut` steps of the
// order.
pub fn correct_attempts(order: [Letter], cut: Size, afterward: Afterward) -> List<List<Text>> {
  again: Text = match afterward {
    :resume => ""
    :redo => if order[..cut].has(:a) { "a" } else { "" }
    :restart => "D {actions_of(order[..cut])}"
  }

  attempts: List<Text> = [
    "X D {actions_of(order)} E y",
    "X D {actions_of(order[..cut])} alarm h I j {again} {actions_of(order[cut..])} E y",
  ]
  attempts.map(attempt => names_in(attempt))
}
