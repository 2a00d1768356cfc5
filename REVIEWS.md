# Reviews

## 2027-01-09, at 449f310
Two bugs were found. Both show on examples/wheel-check.procedure. Actions are written here on one
line, and go one to a line in a real log.

### 1. A trainee who goes back to a wheel after the siren passes without its critical redo

    isolate jack.front check.front jack.rear check.rear lower.rear
    siren shelter isolate lower.front jack.middle check.middle lower.middle remove_tag

**Right answer:** FAIL on `jack.front`. The front wheel was still up when the siren came, and the
trainee then carried on with it. README.md says "One who carries on with the thing, then or later, owes
its redo". NOTES.md excuses the redo only for one who does no more of that thing's steps.

**What it did:** `late lower.front`, 93%, PASS. It's the same if the siren comes straight after
`jack.rear`, and that wheel is redone and finished first. If the rear wheel is done before the front is
begun, the same trainee rightly fails. One who does make the redo, with `jack.front check.front` before
`lower.front`, gets only 80%. So skipping the redo scores better.

### 2. A required step that was done once, in its turn, is reported as an extra

    isolate jack.front jack.rear check.rear lower.rear
    check.front lower.front jack.middle check.middle lower.middle remove_tag

**Right answer:** a report that names the real slip, which is doing the rear wheel in the middle of the
front one. So some step is premature or late, and the attempt may fairly fail. `jack.front` is required,
was among the next moves, and was done just once, so it can't be an extra.

**What it did:** the only mistake is `extra jack.front … action 2 wasn't called for`, and the verdict is
`FAIL: critical step missed or out of turn: jack.front`. The trainee is told both that the step wasn't
wanted and that they failed for want of it. It needs no list or critical step: in
`any order { in order { a, b, c }, in order { d, e, f } }`, the log `a d e f b c` gives only `extra a`.

The wrong steps are also called extras if the front wheel is begun again, in
`isolate jack.front check.front jack.rear check.rear lower.rear jack.front check.front lower.front …`.
It blames actions 2 and 3, though README.md says that any extras are the later ones.

### For the owner to decide
Each of these was seen, looks deliberate, and could hurt.

- **`--ignore-double-taps` can fail a log that has no double taps.** On the haul truck, forget
  `check_hoses` and the third of four `check_nuts`, so that two `check_tyre`s meet. That's 82% and PASS
  without the option, but 73% and FAIL with it, since a real check is taken for a tap. In
  `repeat 3 { jack, lower }, a, b` with `jack` critical, `jack jack lower jack lower b` fails on a `jack`
  that was done. NOTES.md has the rule, but README.md only warns that the option can be too kind.
- **The option can pass a missed critical step,** as the open questions in NOTES.md say. `jack jack lower`
  gets full marks in `repeat 1 or more { jack, lower }`. So do three tyres and a tap, where four are due.
- **A critical step that's premature passes, if it's done again in its turn.** On the haul truck, an
  added `test_brakes` before `remove_tag` gives `premature test_brakes [critical]`, 86% and PASS. Without
  the second `test_brakes` it fails. README.md says that a pass has no critical step out of turn.
- **A shared step in an interleaved `for` block is slow.** With `for each wheel interleaved { jack, photo,
  lower }`, a correct log that jacks every wheel and then takes the photos needs 5 s and 0.6 GB for 18
  wheels, and 30 s and 2.7 GB for 20. README.md warns of shared steps, but calls such copies quick.
- **The option is slow on repeats.** With 46 interleaved wheels of `jack, repeat 10 { nut }, lower`, a log
  with one omission and no taps takes 29 s with it, and 0.4 s without.
- These are as README.md and NOTES.md describe, and were settled before. On the haul truck, ignoring the
  siren gets 100% just before `isolate`, and 95% between an early `sound_horn` and `remove_tag`. Checking
  the belt with the guard back on gets 96%. A restart gives full marks with a guard left off. A wipe
  that may be for an unjacked wheel is only an extra.

### What was tried
- About 37,000 drawn procedures, with a separate model of the language that has nested events, redos and
  restarts. They tried correct attempts, next moves, single omissions, double taps, events outside a
  block, unknown actions, reordered parts, and `follow`'s report against `mark`'s. No correct attempt
  lost a mark, with or without taps, and nothing panicked.
- 24,000 logs for the two examples, with up to three slips, against plain rules of harm: working while not
  isolated, a guard left off, a wheel that isn't jacked, and brakes not retested. Only bug 1 broke one.
- 5,000 logs with real repeats and taps together, in up to 40 rounds or with `unfinished`. The limit of 30
  ways to take out taps never cost a correct attempt a mark.
- CR LF, a byte order mark, UTF-16, a link, a folder, files cut short, a log given twice, a report or a
  procedure given as the log, a 50 MB line, a full disk, and names that look like keywords. A log whose
  lines end in a bare CR is read as one line, and fails.
