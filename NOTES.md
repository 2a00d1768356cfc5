# Notes

## Open questions
- **Is a step a double tap if the procedure calls for it twice in a row?** The ticket says so, but then
  `repeat 4 { tyre }` could never be done, which breaks rules 1 and 5. Forgetting the step between two
  rounds would cost both steps, which breaks rule 3. So we count those repeats as work. The price is that
  rule 14 can't hold there: three tyres and a double tap look just like four tyres, and get full marks.
- **Does a wheel that was left keep its block under way after the block's last step?** The rule on redos
  says "whatever they did in between", but an event after a block interrupts nothing. We keep the block
  under way until the trainee does a step after it. So leaving a wheel up, removing the tag, sheltering
  and lowering the wheel owes the redo. If they'd sounded the horn before the siren, it owes none.
- **Which job does a stray begin, if several name its step?** Say `photo` is in every tyre's damage job,
  and a trainee photographs the front tyre and then reports the middle one properly. The photo may have
  begun the front's job, or only been early for the middle's. We take the kindest place, so that passes,
  unless the step could begin a job just then. In a `repeat`, a stray is for the nearest round ahead.

## Rules that must always hold
1. If I work in any order that the procedure allows, I get full marks and pass.
2. If I do something that the procedure doesn't allow, the report says so.
3. If I forget one step, that's my only mistake, and the steps after it still earn their marks.
4. If I miss a critical step, I fail, whatever my score, whatever events come and however I answer
   them.
5. Until I make a mistake, the next moves that I'm shown are exactly those that the procedure allows.
6. Repeating easy work can't make up for a mistake.
7. If I work in an allowed order, and fully answer an event that interrupts nothing, I get full marks
   and pass, wherever it comes.
8. Having done a step before never excuses doing it while a critical response or redo is due, or
   ahead of a critical step that a restart has put back.
9. If I begin an optional job, I pass only if I then do its critical steps before I move on, unless a
   restart drops it.
10. Outside a repeat, doing a finished job again straight away fails no critical step, unless rule 8
    or 9 says so.
11. Work on one thing never earns another's marks, or stands in for its critical step.
12. Apart from `unfinished`, a procedure gives the same mistakes, score and verdict as its copies
    written out by hand.
13. `unfinished` never makes me redo a thing that I'd finished or hadn't begun.
14. With `--ignore-double-taps`, a double tap never costs me a mark, and never earns me one, unless the
    log can't tell it from work that the procedure calls for.
15. If forgetting one critical step fails me, it also does with `--ignore-double-taps`.
16. If I carry on with an unfinished thing after an event, I pass only if I make its critical redo.
17. A critical step that I do for one job never stands in for another job's.

## Other rules
- The attempt fails if a critical step isn't done in its turn, even if it's done at another time, or
  if a premature step jumps over it. That goes by the optional work and the alternatives that the
  trainee went on to do before the premature step's turn.
- One stray step commits a trainee to its job. A step from optional work, or from an alternative that
  wasn't otherwise taken, fails the attempt if that work's critical steps aren't done. Where there's
  a choice of them, any alternative will do.
- That includes a step from an optional response, however long after its event. Answering a later
  event doesn't make up for it.
- A critical step that's done for another thing, round, alternative or job doesn't count for it, and nor
  does one that's required anyway. It's then missed, and the report names the first stray that called
  for it. A job that has a critical step several times needs it as often.
- A step that's only early or late for a job that does get done calls for nothing more. Nor is a job's
  critical step lost to a shorter alternative or optional job that has the same step, if the trainee
  did nothing else for that one.
- A step that can begin an optional job calls for the job's later critical steps, even if it's
  repeated or late. One that's never done for that job is missed, and one that's done after work that
  follows the job is only named in the verdict. A response's steps call for nothing in this way.
- A `repeat` that may have no rounds is an optional job too.
- Where the order is free, a critical step counts for its job whether it came before or after the job's
  other steps, in a further round or an optional response too.
- Moving on from a job is doing later work, even out of turn, or the next round, or another part of
  its `any order`. It isn't answering an event, or doing another part of an `interleave`. A job
  that's being redone is in its place again.
- If a step is named in several places, then repeating it repeats its last turn, unless it could only
  begin a job just then. If it has had no turn, the kindest place counts.
- Between readings with equally few mistakes, an omission is preferred to an extra step, then fewer
  missed critical steps, then taking each step in its turn for as long as possible, then a premature
  step to a late one, and then fewer missed marks.
- So when steps are done in their turn and then done again, any extras are the later ones. That's so
  even if the step before them was forgotten. But if a repeat among them has room for more rounds,
  it's shorter to call the steps after it premature. They jump just those rounds, which fails the
  attempt if those have a critical step.
- Steps that are done one after another, in the procedure's own order, don't jump each other, and one
  that's then ahead of nothing is an extra. Answering an event or doing another part of an `interleave`
  may come between them, but a restart may not. A step that's due several times is jumped unless it was
  done that often, and rule 9 still holds if its job is begun again afterward.
- Of two swapped steps, the one done first is premature. But if only that one is critical, the
  other is called late, and the swap doesn't fail the attempt, unless the late one begins an optional
  job.
- An optional step that its round has passed is an extra, or late, while the round has required steps
  left. It still jumps a critical response. A step of an alternative that wasn't taken isn't optional.
- If a step is skipped both before and after it strays, it's premature when its very next turn is
  skipped and is nearer than the earlier skip. Otherwise it's late. Repeated work adds no distance.
- A choice that was never made is reported as its shortest alternative.
- Doing a finished step once more is an extra. It costs that step's marks, but doesn't jump a critical
  step, and calls for none unless it begins a new round or an optional job.
- A late step likewise calls for no critical step, unless it begins a new round or an optional job.
- But while an interruption's response or redo has a critical step due, any step of that block's work
  that's out of turn jumps it. So does a step that comes after the block, or in another part of its
  `any order`. One that would have been an extra is premature, ahead of the rest of the response and
  the redo. A late one stays late, and only the verdict names what it jumped.
- Repeating a step that the same response or redo has had stays an extra, and so does a step that has
  nothing critical to jump but its own redo.
- After a restart, a step of the block that hasn't had its turn again is premature if it's ahead of one
  of the block's critical steps. A late one stays late, and fails too. If it's ahead of nothing
  critical it's an extra, and so is repeated work from outside the block.
- `follow`'s remark on a step that's out of turn only goes by the work that's left, and the steps
  just before it. So it may say "not called for" where the report says premature, or the other way
  round.
- Each different unknown action adds one lost mark. An attempt in which nothing was due scores 100%.
- A block with only optional work left is under way until the trainee does a step after it, so an
  event then needs its response, and any redo or restart.
- If a forgotten step would have ended a block, an event then still needs its response, and ignoring
  it is a mistake of its own. A trainee who answers it and moves on has missed only that step, and
  needs no redo or restart. But with a second mistake on any step, the block counts as
  interrupted. `follow` advises as if it was.
- That's unless they've begun the next work, which ends the block. So sounding the horn, ignoring the
  siren and then removing the tag passes, with the tag late.
- If the actions so far put an event inside a block, its critical response is due, even if calling
  some of those actions mistakes would give a shorter report. Only one forgotten step can undo that.
  If they fit just as well with the event outside the block, it may be ignored.
- A block's last step may be called premature if that gives the shortest report, as when much was
  left undone and the block restarts. An event after it then needs its response.
- An event during a response is answered first, except that an inner block's waits for an outer
  block's. If it's the same event, its response begins anew.
- A redo's turns are counted in the block's own work, skipped ones too, but not in an earlier redo or
  an inner block's. A restart begins the count again. An optional round in a redo uses up no turn.
- Of a choice in a `redo`, any alternative that the block has finished will do. One that it hasn't
  finished only counts if the trainee got furthest with it, going first by critical steps.
- For `unfinished`, the block has got to a step that it skipped, too. An inner block's response or redo
  neither begins a thing nor keeps it unfinished, and nor does optional work that's left.
- In a copy for an unfinished thing, a step that isn't for that thing goes by the whole block's turns.
- The actions before an event decide which things are unfinished, even if calling some of them
  mistakes would give a shorter report. Only one forgotten step can undo that, if it's the only mistake.
- But a trainee who forgets the last step of any things, and does none of the block's steps for them
  after the event, owes no redo for them. `follow` advises as if they did. If that step would have
  ended the block, they may do the rest of the redo or not, but only if it's their one mistake.
- A thing that was begun and left before an event is unfinished if the trainee does any of the block's
  steps for it afterward, other than in a later round. It's redone only as far as they had got with it.
  A thing whose last step was done isn't left, even if an earlier one was forgotten.
- A restart doesn't excuse an unfinished response, even an inner block's.
- An event that interrupts nothing may be answered once for each time that it came, the latest first.
  Beginning its response anew excuses the rest of an earlier one, unless that needs a critical step
  that the new one can do without.
- In an `interleave`, an event suspends only the part that holds its `during`.
- A procedure is refused if two blocks could be under way for one event, or if a response or a
  `redo` holds a `during`.
- With `--ignore-double-taps`, a repeat that's among the next moves is work if that gives fewer mistakes
  than taking every repeat for a double tap, and no lower a score, or if it changes neither the score
  nor the verdict. Of the ways to do that, the one with the fewest mistakes counts, then the fewest
  critical failures, and then the fewest double taps, as late as they can be. So
  `repeat 1 or more { tyre }` has none, and a fifth tyre of four is the tap.
- A repeat is also work if, apart from the other double taps, counting it leaves missed steps as the only
  mistakes, and either gives fewer mistakes or shows a missed critical step that would go unreported.
  Each time that a step is missed counts, so `jack jack lower jack jack lower` misses `lower` twice.
- Any other repeat is work only if that leaves one forgotten step as the attempt's only mistake, and
  the log has a mistake either way. `follow` calls a repeat a double tap unless it's among the next moves.
- A thing may have any name, even a step's or a keyword. If a step is called `for`, it only begins a
  block where `each` or `one` and a list's name follow it.
- A procedure may have 10,000 steps, counting copies and the rounds that repeats require, and nest 100
  deep as it's written. The spec gives no limits, but without these a short procedure could exhaust
  the memory or the stack.
