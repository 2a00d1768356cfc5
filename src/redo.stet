// Cuts a `redo` down to the things that are unfinished, and to the work that its block had got to.
// A step's earliest turns stay, and the later ones drop out.
import ./term { Rounds, Step, Term, Thing }

// `work` has a copy for every thing, wherever the trainer wrote `for each unfinished`.
pub data Redo { work: Term, conditions: List<Condition> = [] }

// A mention of a step that's only redone if the thing is unfinished. The redo's mentions are
// counted from 0, in the order that they're written out.
pub data Condition { mention: Size, thing: Thing }

// The things that have a copy.
pub fn Redo.things(self) -> Set<Thing> { Set.of(@conditions.map(each => each.thing)) }

// The work, with copies for just these things.
pub fn Redo.for_things(self, unfinished: Set<Thing>) -> Term {
  unmet = @conditions.filter(each => not unfinished.has(each.thing))
  if unmet.is_empty() { return @work }

  var mentions = 0
  without(@work, Set.of(unmet.map(each => each.mention)), edit mentions)
}

// This adds the work's own mentions to `mentions`.
fn without(work: Term, dropped: Set<Size>, edit mentions: Int) -> Term {
  match work {
    :done => :done
    :step(_) => {
      mentions += 1
      if dropped.has(mentions - 1) { :done } else { work }
    }
    :in_order(parts) => term.in_order(parts.map(part => without(part, dropped, edit mentions)))
    :one_of(parts) => term.one_of(parts.map(part => without(part, dropped, edit mentions)))
    :any_order(parts) => term.any_order(parts.map(part => without(part, dropped, edit mentions)))
    :interleave(parts) => term.interleave(parts.map(part => without(part, dropped, edit mentions)))
    :repeat(body, rounds) => term.repeat(without(body.value, dropped, edit mentions), rounds)
    :during(_) => panic("the parser refuses a `during` in a `redo`")
  }
}

// A number of turns for each step's id.
pub type Turns = Map<Size, Int>

fn turns_of(turns: Turns, step: Step) -> Int { turns.get(step.id) else 0 }

// The most turns of each step that the redo could call for.
pub fn most_turns(redo: Term) -> Turns {
  var most = Turns()
  match redo {
    :done => {}
    :step(step) => most[step.id] = 1
    :in_order(parts)
      | :one_of(parts)
      | :any_order(parts)
      | :interleave(parts) => for part in parts.value {
        for id, turns in most_turns(part) { most.get_or_insert(id, 0) += turns }
      }
    :repeat(body, rounds) => for id, turns in most_turns(body.value) {
      most[id] = turns * max(rounds.least, 1)
    }
    :during(_) => panic("the parser refuses a `during` in a `redo`")
  }

  most
}

// What the redo calls for, once the block's work has had these turns.
pub fn due(redo: Term, done: Turns) -> Term { Cutter { redo, done }.cut(redo, done).kept }

data Cutter { redo: Term, done: Turns }

// What's kept of some work, and the turns that this leaves for the work after it.
data Cut { kept: Term, left: Turns }

fn Cutter.cut(self, work: Term, take turns: Turns) -> Cut {
  var left = turns
  kept = @keep(work, edit left)
  Cut { kept, left }
}

// Each step that's kept, unless it's optional, uses up one of its turns.
fn Cutter.keep(self, work: Term, edit left: Turns) -> Term {
  match work {
    :done => :done
    :step(step) => {
      if turns_of(left, step) == 0 { return :done }

      left[step.id] -= 1
      work
    }
    :in_order(parts) => term.in_order(parts.map(part => @keep(part, edit left)))
    :any_order(parts) => term.any_order(@keep_unordered(parts.value, edit left))
    :interleave(parts) => term.interleave(@keep_unordered(parts.value, edit left))
    :one_of(parts) => @keep_choice(parts.value, edit left)
    :repeat(body, rounds) => @keep_rounds(body.value, rounds, edit left)
    :during(_) => panic("the parser refuses a `during` in a `redo`")
  }
}

// Parts may share a step, so its turns go first to those that the trainee got furthest with.
fn Cutter.keep_unordered(self, parts: [Term], edit left: Turns) -> List<Term> {
  progress = parts.map(part => (can_end_with(part, left), share_of(part, left).1))
  var kept = copy parts
  for at in List
      .filled_by(parts.size, at => at)
      .sorted_by(at => (not progress[at].0, -progress[at].1)) {
    kept[at] = @keep(parts[at], edit left)
  }

  kept
}

fn Cutter.keep_rounds(self, body: Term, rounds: Rounds, edit left: Turns) -> Term {
  is_first = @is_first(body, left)
  var runs = List<(Term, Rounds)>()
  for _ in 0..rounds.least { add_run(edit runs, @keep(body, edit left), 1, 1) }

  if rounds.most != rounds.least {
    round = if is_first and runs.first() is some(run) { run.0 } else { @cut(body, @done).kept }
    add_run(edit runs, round, 0, rounds.most.map(most => Size(most - rounds.least)))
  }

  term.in_order(runs.map(((round, times)) => term.repeat(round, times)))
}

// Equal rounds in a row stay one repeat.
fn add_run(edit runs: List<(Term, Rounds)>, take round: Term, least: Size, most: Size?) {
  if edit runs.last() is some(run) and run.0 == round {
    earlier = run.1.least
    run.1 = Rounds { least: earlier + least, most: most.map(more => Size(earlier + more)) }
  } else {
    runs.push((round, Rounds { least, most }))
  }
}

// An alternative that's cut short would let the trainee off the others, so it only stays if it's
// the one that they got furthest with.
fn Cutter.keep_choice(self, parts: [Term], edit left: Turns) -> Term {
  furthest = parts.map(part => share_of(part, left)).max()
  cuts = parts.filter_map(part => {
    cut = @cut(part, left)
    stays = is_whole(part, cut.kept, left) or share_of(part, left) == furthest
    if stays and cut.kept is not :done { some(cut) } else { none }
  })

  // Any of them may be taken, so the turns that go are those that other work is least sure to need.
  taken = cuts.max_by(cut => {
    steps = cut.kept.shortest_finish()
    (steps.count(step => @can_do_without(step)), steps.size)
  }) else return :done

  // For that reason an earlier choice may have used up the turns of the one that's taken here.
  var kept = cuts.map(cut => cut.kept)
  if not parts.all(part => @is_first(part, left)) {
    finished = parts.filter_map(part => {
      whole = @cut(part, copy @done).kept
      if whole is not :done and is_whole(part, whole, @done) { some(whole) } else { none }
    })

    if finished.size > 1 {
      for whole in finished { kept.push_unique(whole) }
    }
  }

  left = taken.left
  term.one_of(kept)
}

// Whether none of the turns of the work's steps have been used up.
fn Cutter.is_first(self, work: Term, left: Turns) -> Bool {
  work.steps().all(step => turns_of(left, step) == turns_of(@done, step))
}

fn Cutter.can_do_without(self, step: Step) -> Bool {
  @redo.can_end_with(@redo.steps().filter(other => other.id != step.id))
}

fn can_end_with(work: Term, turns: Turns) -> Bool {
  work.can_end_with(work.steps().filter(step => turns_of(turns, step) > 0))
}

// Whether the turns were enough for all of the work.
fn is_whole(work: Term, kept: Term, turns: Turns) -> Bool {
  can_end_with(work, turns) and kept.shortest_finish().size >= work.shortest_finish().size
}

// How many of the work's critical steps have turns, and how many of its steps in all.
fn share_of(work: Term, turns: Turns) -> (Int, Int) {
  named = work.steps().filter(step => turns_of(turns, step) > 0)
  (named.count(step => step.is_critical), named.size)
}
