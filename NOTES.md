# Notes

There are no open questions about the spec.

## Rules that must always hold
1. If I work in any order that the procedure allows, I get full marks and pass.
2. If I do something that the procedure doesn't allow, the report says so.
3. If I forget one step, that's my only mistake, and the steps after it still earn their marks.
4. If I miss a critical step, I fail, whatever my score, whatever events come and however I answer
   them.
5. Until I make a mistake, the next moves that I'm shown are exactly those that the procedure allows.
6. Repeating easy work can't make up for a mistake.
7. If I work in an allowed order, and fully answer an event that interrupts nothing, I get full marks
   and pass, wherever it comes.
8. Having done a step before never excuses doing it while a critical response or redo is due, or
   ahead of a critical step that a restart has put back.
9. If I begin an optional job, I pass only if I then do its critical steps before I move on, unless a
   restart drops it.
10. Outside a repeat, doing a finished job again straight away fails no critical step, unless rule 8
    or 9 says so.
11. Work on one thing never earns another's marks, or stands in for its critical step.
12. Apart from `unfinished`, a procedure gives the same mistakes, score and verdict as its copies
    written out by hand.
13. `unfinished` never makes me redo a thing that I'd finished or hadn't begun.
14. With `--ignore-double-taps`, a double tap never costs me a mark, and never earns me one, unless the
    log can't tell it from work that the procedure calls for.
15. If forgetting one critical step fails me, it also does with `--ignore-double-taps`.
16. If I carry on with an unfinished thing after an event, I pass only if I make its critical redo.
17. A critical step that I do for one job never stands in for another job's.

## Other rules
These are the rules that SPEC.md and README.md don't give. A *stray* is a step that's done out of turn.
A *job* is work that a trainee may take on or not: an optional block, an alternative or a further round.
A `repeat` that may have no rounds is an optional job too.

### Naming and scoring mistakes
- Between readings with equally few mistakes, an omission is preferred to an extra step, then fewer
  missed critical steps, then taking each step in its turn for as long as possible, then a premature
  step to a late one, and then fewer missed marks.
- When steps are done in their turn and then done again, the later ones are the extras, even if the step
  before them was forgotten. They cost their marks, and jump nothing. But if a repeat among them has room
  for more rounds, it's shorter to call the steps after it premature, and they jump just those rounds.
- Of two swapped steps, the one done first is premature. But if only that one is critical, the other is
  called late, and the swap doesn't fail the attempt, unless the late one begins an optional job.
- If a step is skipped both before and after it strays, it's premature when its very next turn is
  skipped and is nearer than the earlier skip. Otherwise it's late. Repeated work adds no distance.
- An optional step that its round has passed is an extra, or late, while the round has required steps
  left. Once the round can end, it's early for the next. A step of an alternative that wasn't taken isn't
  optional.
- A choice that was never made is reported as its shortest alternative.
- Each different unknown action adds one lost mark. An attempt in which nothing was due scores 100%.
- `follow`'s remark on a stray only goes by the work that's left, and the steps just before it. So it may
  say "not called for" where the report says premature, or the other way round.

### What a stray jumps
- A premature step jumps the work in front of it, going by the optional work and the alternatives that
  the trainee went on to do before its turn.
- A premature critical step has missed its turn, and fails. But if it jumps nothing critical, it passes when
  it's done again in its turn, or when so little of its job was done that the report counts no turn for it.
- Steps that are done one after another, in the procedure's own order, don't jump each other, and one
  that's then ahead of nothing is an extra. Answering an event or doing another part of an `interleave`
  may come between them, but a restart may not. A step that's due several times is jumped unless it was
  done that often, and rule 9 still holds if its job is begun again afterward.
- While an interruption's response or redo has a critical step due, it's jumped by any stray from that
  block's work, from after the block, or from another part of its `any order`. One that would have been an
  extra is premature. A late one stays late, and only the verdict names what it jumped. But a step stays an
  extra if that response or redo has had it, or if it has nothing critical to jump but its own redo.
- After a restart, a step of the block that hasn't had its turn again is premature if it's ahead of one
  of the block's critical steps. A late one stays late, and fails too. If it's ahead of nothing critical
  it's an extra, and so is repeated work from outside the block.

### What a stray calls for
- One stray calls for the critical steps of its job, or of its optional response, however long after the
  event. Where there's a choice of them, any alternative will do. Where the order is free, they may come
  before or after the job's other steps. The report names the first stray that called for one that's missed.
- Those steps have to be done for that job, as often as it has them. One that's done for another thing,
  round, alternative, job or event doesn't count, and nor does one that's required anyway. But it isn't
  lost to a shorter job that has the same step, if the trainee did nothing else for that one.
- A stray calls for nothing if it's repeated, late, or only early for a job that does get done, unless it
  begins a new round or an optional job.
- A stray that can begin an optional job calls for the job's later critical steps, which have to come
  after it and before the trainee moves on. One that comes too late is only named in the verdict. A
  response's steps call for nothing in this way.
- Moving on from a job is doing later work, even out of turn, or the next round, or another part of its
  `any order`. It isn't answering an event, or doing another part of an `interleave`. A job that's being
  redone is in its place again.
- If a step is named in several places, then repeating it repeats its last turn, unless it could only
  begin a job just then. In a `repeat`, a stray that has had no turn is for the nearest round ahead.

### When a block is under way
- A block with only optional work left, or with a thing that was begun and left, is under way until the
  trainee does a step after it. So leaving a wheel up, removing the tag, sheltering and lowering the wheel
  owes the redo. If they'd sounded the horn before the siren, it owes none.
- If a forgotten step would have ended a block, an event then still needs its response, and ignoring it is
  a mistake of its own. A trainee who answers it and moves on has missed only that step, and needs no redo
  or restart. But with a second mistake, the block counts as interrupted, and `follow` advises as if it was.
- Beginning the next work ends the block. So sounding the horn, ignoring the siren and then removing the
  tag passes, with the tag late. But a block's last step may be called premature if that gives the
  shortest report, as when much was left undone and the block restarts, and an event then interrupts it.
- The actions before an event decide whether it's inside a block, and which things are unfinished, even if
  calling some of them mistakes would give a shorter report. Only one forgotten step can undo that, if it's
  the only mistake. If they fit just as well with the event outside the block, it may be ignored.

### Responses and redos
- An event during a response is answered first, except that an inner block's waits for an outer block's.
  If it's the same event, its response begins anew. A restart doesn't excuse an unfinished response, even
  an inner block's. In an `interleave`, an event suspends only the part that holds its `during`.
- The response to an event that interrupts nothing is due straight after it, and is marked like an
  `optional` block. If several blocks name the event, any one of their responses will do. A response with
  no event is an extra.
- Such an event may be answered once for each time that it came, the latest first. Beginning its response
  anew excuses the rest of an earlier one, unless that needs a critical step that the new one can do without.
- A redo keeps a step's earliest turns, up to as many as the block's own work has had. That counts skipped
  turns, but not those in an earlier redo or an inner block's, and a restart begins the count again. An
  optional round in a redo stays optional, and uses up no turn.
- Of a choice in a `redo`, any alternative that the block has finished will do. One that it hasn't
  finished only counts if the trainee got furthest with it, going first by critical steps.

### Unfinished things
- A thing is unfinished if the block's own work has got to a step for it, even a skipped one, and can't
  end without another. Optional work doesn't keep it unfinished, and an inner block's response or redo
  neither begins it nor keeps it so.
- A thing that was begun and left earlier is unfinished too, if the trainee does any of the block's steps
  for it after the event, other than in a later round. Its redo is due straight after the response, as far
  as they had got with it, and the steps that were left are late. A thing whose last step was done isn't
  left, even if an earlier one was forgotten.
- A trainee who forgets the last step of any things, and does none of the block's steps for them after the
  event, has missed only those steps. They owe no redo for them, though `follow` advises one. If that step
  would have ended the block, they may do the rest of the redo or not, but only if it's their one mistake.
- In a copy for an unfinished thing, a step that isn't for that thing goes by the whole block's turns.

### Double taps
- A run of three has two double taps. Blank lines and comments don't separate a run, but any other action
  does. Events and unknown actions are never double taps, and nor is the same step for another thing.
- For README.md's rule 2, a repeat that's among the next moves is work if that gives fewer mistakes than
  taking every repeat for a double tap, and no lower a score, or if it changes neither the score nor the
  verdict. Any repeat is work if that leaves one forgotten step as the only mistake. Of the ways to do
  that, the one with the fewest mistakes counts, then the fewest critical failures, and then the fewest
  double taps, as late as they can be. So `repeat 1 or more { tyre }` has none.
- Its rules 3 and 4 judge each repeat apart from the other double taps, and count each time that a step is
  missed. So `jack jack lower jack jack lower` misses `lower` twice.
- `follow` calls a repeat a `double tap` unless it's among the next moves, and shows those moves again.

### Procedures and logs
- A procedure is refused if two blocks could be under way for one event, or if a response or a `redo`
  holds a `during`.
- A list shares no name with a step or an event, but a thing may have any name, even a step's or a
  keyword. If a step is called `for`, it only begins a block where `each` or `one` and a list's name follow.
- Blocks for different lists may nest. A plain step means its copy's thing even in a response or a redo,
  and other steps are as written. In a log, a plain `jack` is unknown, since it doesn't say which wheel.
