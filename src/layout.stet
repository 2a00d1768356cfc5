// A procedure with a different site on each mention of a step, so that rules can ask how one place
// in it stands to another. Sites are numbered as they're written, so a block holds a range of them.
import ./during { Afterward, Interruption }
import ./redo { Redo }
import ./term { Step, Term }

pub data Span { first: Size, end: Size }

// The work has to be a whole part of a layout.
pub fn Span.of(work: Term) -> Span {
  sites = work.steps().map(step => Size(step.site))
  first = sites.min() else panic("work has steps")
  Span { first, end: (sites.max() else first) + 1 }
}

pub fn Span.has(self, step: Step) -> Bool { @first <= step.site < @end }

pub fn Span.holds(self, other: Span) -> Bool { @first <= other.first and other.end <= @end }

// `work` is the block with its sites.
pub data Block { work: Term, span: Span }

// A repeat that may have no rounds is as optional as an `optional`.
pub fn Block.is_optional(self) -> Bool { @work is :repeat(_, rounds) and rounds.least == 0 }

pub fn Block.has_rounds(self) -> Bool { @work is :repeat(_, rounds) and rounds.most != 1 }

// Where a site is, seen from some other part of the procedure.
pub type Position =
  | inside
  | before
  | after
  | either_side  // It's in another part of an `any order`.
  | instead      // It's in another alternative.
  | beside       // It's in another part of an `interleave`, or in a response.

type Role = work | response | redo

// `blocks` has those that hold the site, from the innermost out.
data Site { role: Role, blocks: List<Size> = [] }

pub type Layout {
  pub readonly work: Term = :done,
  pub readonly blocks: List<Block> = [],
  sites: List<Site> = [],
  mentions: Map<Size, List<Step>> = Map(),  // By id. A redo only repeats, so it's left out.
}

pub fn Layout.new(written: Term) -> Layout {
  var layout = Layout {}
  work = layout.add(written, :work)
  layout.work = work
  layout
}

fn Layout.add(edit self, written: Term, role: Role) -> Term {
  first = @sites.size
  work: Term = match written {
    :done => return :done
    :step(step) => {
      mention = Step { ..step, site: u16(first) }
      @sites.push(Site { role })
      if role is not :redo { @mentions.get_or_insert(step.id, []).push(mention) }
      return :step(mention)
    }
    :in_order(parts) => term.in_order(parts.map(part => @add(part, role)))
    :one_of(parts) => term.one_of(parts.map(part => @add(part, role)))
    :any_order(parts) => term.any_order(parts.map(part => @add(part, role)))
    :interleave(parts) => term.interleave(parts.map(part => @add(part, role)))
    :repeat(body, rounds) => term.repeat(@add(body.value, role), rounds)
    :during(block) => {
      inner = @add(block.plan.work, role)
      during.new(inner, block.interruptions().map(each => @add_interruption(each)))
    }
  }

  for edit site in @sites[first..] { site.blocks.push(@blocks.size) }
  @blocks.push(Block { work, span: Span { first, end: @sites.size } })
  work
}

fn Layout.add_interruption(edit self, written: Interruption) -> Interruption {
  response = @add(written.response, :response)
  afterward: Afterward = match written.afterward {
    :resume => :resume
    :redo(again) => :redo(Redo { ..again, work: @add(again.work, :redo) })
    :restart => :restart
  }

  Interruption { event: written.event, response, afterward }
}

// The step at each of its sites in the work and the responses.
pub fn Layout.mentions_of(self, step: Step) -> [Step] {
  @mentions.get(step.id) else panic("every step is used")
}

// Whether the site is in a response or a redo.
pub fn Layout.is_answer(self, step: Step) -> Bool { @sites[step.site].role is not :work }

pub fn Layout.is_redo(self, step: Step) -> Bool { @sites[step.site].role is :redo }

// The blocks that hold the site, from the innermost out, as positions in `blocks`.
pub fn Layout.blocks_around(self, step: Step) -> [Size] { @sites[step.site].blocks }

pub fn Layout.position(self, step: Step, span: Span) -> Position {
  if @is_answer(step) and not span.has(step) { :beside } else { @written_position(step, span) }
}

// Whether the step can only be work that follows the span.
pub fn Layout.follows(self, step: Step, span: Span) -> Bool {
  @mentions_of(step).all(site => @position(site, span) is :after)
}

// Whether the step is written somewhere that has to come after the other, even in a response.
pub fn Layout.comes_later(self, step: Step, other: Step) -> Bool {
  @mentions_of(other).any(own => {
    span = Span.of(:step(own))
    @mentions_of(step)
      .any(site => @is_answer(site) == @is_answer(own) and @written_position(site, span) is :after)
  })
}

fn Layout.written_position(self, step: Step, span: Span) -> Position {
  if span.has(step) { return :inside }

  shared = @blocks_around(step).first_where(at => @blocks[at].span.holds(span))
    else panic("the outermost block holds every site")
  match @blocks[shared].work {
    :in_order(_) => if step.site < span.first { :before } else { :after }
    :any_order(_) => :either_side
    :one_of(_) => :instead
    else => :beside
  }
}

// The step as the procedure declares it.
pub fn without_site(step: Step) -> Step { Step { ..step, site: 0 } }
