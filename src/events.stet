// What an event does to an attempt's readings. It's the leading ones that decide what the event
// interrupts and calls for, so that no other can gain by seeing less.
part of attempt

// The things that a leading reading has the trainee leave, and that they go back to after the
// event.
fn Attempt.revisits_after(self, event: Event, to_come: ToCome?) -> Revisits? {
  later = try to_come
  fewest = @leader().fit.slips
  leaders = @readings.filter_map(reading => {
    if not reading.leads(fewest) { return none }

    Cost { mistakes, strays, .. } = reading.cost
    some(Leader { rest: reading.rest.work, trail: reading.trail, mistakes, strays })
  })

  Revisits.of(@work, leaders, event, later)
}

// Every reading owes those things' redo, unless one forgotten step explains the attempt without it.
fn Attempt.after_event_with_revisits(
  self,
  event: Event,
  found: Revisits,
  to_come: ToCome?,
) -> List<Reading> {
  spec actions = @actions + [some(Action.event(event))]
  claim all_account_for(result, @work, actions)

  var told = List<Reading>()
  for reading in @readings {
    work = found.applied_to(@work, reading.rest.work, event)
    changed = Reading { ..reading, rest: reading.rest.with_work(work) }
    proof same_account(@work, @actions, reading, changed)
    told.push(changed)
  }

  var next = @after_event(told, event, found.things, to_come)
  for reading in @after_event(@readings, event, [], to_come) {
    next.push(Reading { ..reading, cost: Cost { ..reading.cost, is_lenient: true } })
  }

  next
}

// How the leading readings see an event. `demands` has the critical steps that it calls for, for
// each way that it interrupts one of them, and `fit` is the best fit of those that it interrupts.
data Outlook { event: Event, response: Term, demands: List<Need>, fit: Fit?, things: Findings }

// `before` has the attempt's readings, which may have been told about things that are gone back to.
fn Attempt.after_event(
  self,
  before: [Reading],
  event: Event,
  revisited: [Thing],
  to_come: ToCome?,
) -> List<Reading> {
  proved require all_account_for(before, @work, @actions)
  spec action = some(Action.event(event))
  claim all_account_for(result, @work, @actions + [action])

  fewest = @leader().fit.slips
  var demands = List<Need>(), fits = List<Fit>(), leaders = List<Term>()
  for reading in before {
    if not reading.leads(fewest) { continue }

    leaders.push(reading.rest.work)
    own = reading.rest.demands_of(event)
    if not own.is_empty() { fits.push(reading.fit) }
    demands.append(own)
  }

  things = Findings.new(leaders, event, revisited, to_come)
  outlook = Outlook {
    event,
    response: @work.any_response_to(event),
    demands: demands.map(demand => demand.after(things.excused)),
    fit: fits.min(),
    things,
  }

  var next = List<Reading>()
  for reading in before {
    // A reading that has fallen behind would otherwise pile up offers, and never merge again.
    readings = if reading.fit.slips > fewest and not reading.is_nearly_right() {
      Reading { ..reading, rest: reading.rest.declining(event) }.after_event(outlook)
    } else {
      reading.after_event(outlook)
    }

    proof next_readings(@work, @actions, reading, action, readings)
    next.append(readings)
  }

  next
}

// Calling the block's first steps strays can be cheaper than owning up to a long response that was
// ignored. So if a leading reading is interrupted, only one that fits as well may ignore the event,
// and none may trade its critical steps for an easier block's response, or have other things
// unfinished. One that has just a forgotten step may differ, but as a lenient reading.
fn Reading.after_event(self, outlook: Outlook) -> List<Reading> {
  claim every next in result { next.follows(self, :event(outlook.event)) }

  event = outlook.event
  var moves = @rest.moves_to(:event(event))

  // Those moves try each single step as forgotten, but a trainee may abandon several things.
  abandoning = outlook.things.way_abandoning(@rest.work)
  if abandoning.skipped.size > 1 { moves.append(@rest.moves_after(abandoning, event)) }

  var next = moves.map(move => {
    var taken = @taking(:event(event), move)
    if outlook.is_dodged_by(move.rest) or not outlook.things.allow(@rest.work, move.rest.work) {
      taken.cost.is_lenient = true
    }

    taken
  })

  if @rest.is_interrupted_by(event) {
    if @cost.mistakes == 0 { next.append(@ending_block(outlook)) }
  } else if @fit <= (outlook.fit else @fit) {
    next.push(@offering(event, outlook.response))
  } else if @is_nearly_right() {
    next.push(@leniently(outlook, Move { skipped: [], rest: @rest }))
  }

  next
}

// The readings in which a forgotten step ended the event's block. If it was a thing's last step,
// the trainee may only have abandoned that thing, and so may do the rest of the redo.
fn Reading.ending_block(self, outlook: Outlook) -> List<Reading> {
  claim every next in result { next.follows(self, :event(outlook.event)) }

  moves = @rest.moves_out(outlook.event)
  var next = moves.map(move => @leniently(outlook, move))
  if unfinished.answer_without_things(@rest.work, outlook.event) is some(response) {
    redoing = Outlook { ..outlook, response }
    next.append(moves.map(move => @leniently(redoing, move)))
  }

  next
}

// Whether the agenda could get round the critical steps of each response that a leader owes.
fn Outlook.is_dodged_by(self, rest: Agenda) -> Bool {
  if @demands.is_empty() or @demands.any(demand => demand.is_nothing()) { return false }

  owed = rest.owed_to(@event)
  not @demands.any(demand => owed.covers(demand))
}

fn Reading.offering(self, event: Event, response: Term) -> Reading {
  claim result.follows(self, :event(event))

  var next = Reading { ..self, rest: @rest.offering(event, response) }
  next.record(:ignored(event))
  next
}

// Nothing is redone or restarted. But the actions alone put the event inside a block, so it can't
// be ignored.
fn Reading.leniently(self, outlook: Outlook, move: Move) -> Reading {
  claim if move.rest.work == @rest.work or move.is_sound_from(@rest, :event(outlook.event)) {
    result.follows(self, :event(outlook.event))
  }

  rest = move.rest.demanding(outlook.event, outlook.response)
  var next = @taking(:event(outlook.event), Move { ..move, rest })
  next.cost.is_lenient = true
  next
}
