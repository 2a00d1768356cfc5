# Reviews
Each review says what the program did at that commit. Since then, the second review's bugs 1 to 3, the
first's bug 1 and its two points on the verdicts of `--ignore-double-taps` have been dealt with.

## 2027-01-09, second review, at 4261ba6
Four more bugs were found, and the program is unchanged since the review below. The first three are wrong
verdicts on a job that's begun and then mostly left undone. Actions go one to a line in a real log. Where
only a procedure's work is given, its pass mark was 0%, so that only a critical step could fail it.

### 1. A damaged tyre that's never reported passes, if a later tyre is reported

    procedure "Tyres"
    list wheel { front, middle, rear }
    step check for wheel marks 3
    step sound for wheel  step damaged for wheel
    step photo  step measure  step report critical
    do { for each wheel { check, one of { sound, in order { damaged, photo, measure, report } } } }

    check.front damaged.front
    check.middle damaged.middle photo measure report
    check.rear sound.rear

**Right answer:** FAIL on `report`. Two tyres were damaged, so two reports were due, and only one was made.
SPEC.md says that missing a critical step always fails. NOTES.md says that one stray step from an
alternative that wasn't otherwise taken commits the trainee to its critical steps.

**What it did:** `extra damaged.front`, `missed sound.front`, 87%, PASS. The same trainee rightly fails if
the middle wheel is done first, if the middle tyre is sound, or if they take the front one's photo too.

It needs no list: `repeat 4 { look, one of { ok, in order { open, b, c, shut } } }`, with `shut` critical,
passes `look open look open b c shut look ok look ok`. An `optional` job shows it too, if its first step is
forgotten. With `refit` critical, `c1, optional { d1, r1, a, b, refit }, c2, optional { d2, r2, a, b, refit }`
passes `c1 r1 c2 d2 r2 a b refit`, though it fails `c1 r1 c2`.

### 2. A critical step that was done in its turn is called missed, and fails the attempt

    procedure "Trailer"
    step truck marks 20
    step hitch critical  step lights  step chains  step tyres  step load
    do { truck, optional { any order { hitch, lights, chains, tyres, load } } }

    truck hitch lights

**Right answer:** PASS. Only `chains`, `tyres` and `load` were left out, none is critical, and the score is
over the pass mark. NOTES.md says "A critical step that may come on either side of the first step isn't a
later one, if it's been done."

**What it did:** `extra hitch … action 2 wasn't called for`, `extra lights`, `missed hitch … called for by
action 3 (lights)`, 90%, and FAIL on `hitch`. `truck lights hitch` passes, though the order is free, and so
does `truck hitch`. A last round of a `repeat 1 or more` shows it too.

### 3. Skipping the checks in the middle of an optional job fails on the critical step that was done

    procedure "Belt" pass 70%
    step isolate marks 10  step remove_tag marks 10
    step remove_guard  step belt  step pulley  step tension  step bearing
    step refit_guard critical marks 3  step log_job
    do {
      isolate
      optional { remove_guard, belt, pulley, tension, bearing, refit_guard, log_job }
      remove_tag
    }

    isolate remove_guard refit_guard log_job remove_tag

**Right answer:** PASS. The guard came off and went back on, in that order and before the later work, and the
four missed checks aren't critical. With `in order` for `optional`, it says just that: 86%, PASS.

**What it did:** `extra remove_guard`, `premature refit_guard: action 3, ahead of remove_guard, …`,
`premature log_job: action 4, ahead of … refit_guard`, 80%, and FAIL on `refit_guard`. Both of those "ahead
of"s name the action just before. A trainee who forgets `log_job` as well passes.

Likewise in `repeat 1 or more { a, b, c, lock, d }`, with `lock` critical, `lock d` passes with three missed
steps. Adding a perfect second round, as in `lock d a b c lock d`, fails on `lock`.

### 4. After one swap, a second is said to be ahead of a step that had been done
On the haul truck, do everything, but end the checks with
`read_oil pull_dipstick sound_horn remove_tag start_engine`.

**Right answer:** `sound_horn` is ahead of `remove_tag` alone, since the oil had been read two actions before.

**What it did:** `premature sound_horn … action 15, ahead of read_oil, remove_tag`. The score and the verdict
are right. In `a, b, c, d`, the log `b a d c` likewise says that `d` is ahead of `b`.

### For the owner to decide
Each of these was seen, follows from a rule in NOTES.md, and could hurt.

- **A trainee can fail on a critical step that there's a way round.** In
  `one of { in order { a, b, c, d }, tag_out }`, with `tag_out` critical, doing only `a` gives `extra a` and
  fails on `tag_out`, from the alternative that wasn't taken. So does doing nothing. `a b` has no critical
  failure.
- **A further round can pass without its critical steps.** In
  `repeat 1 or more { chock, loosen, jack, remove, refit }`, with `chock` and `jack` critical, a second wheel
  that gets only `remove refit` is two extras, and no critical failure. With `repeat 2` it fails. So too,
  in `repeat 1 or more { jack, b, c, d, e, lower }`, `jack b` and then a whole round needs only one `lower`.
  The log can't tell these from repeated work, and README.md only says so of double taps and optional steps.

### What was tried
The review below mostly tried correct attempts and single slips, so this one tried several slips at once.

- Tens of thousands of drawn procedures, with correct logs taken from `follow`'s next moves and then spoiled:
  a critical omission with a second slip, runs of omissions, moved and swapped steps, easy work repeated, and an
  ignored event with other slips. The shortest of the odd verdicts were read by hand.
- Procedures of 25 to 90 steps with no optional work, with up to a third of the ordinary steps left out. None
  got a critical failure, or more mistakes than omissions.
- 23,000 procedures with lists, `unfinished`, shared steps and shared events, each with five garbled logs,
  some with `--ignore-double-taps`. Nothing panicked, and where `follow --remaining` was run too, its report
  was `mark`'s. One log of thousands of actions took over 15 s, with that option and shared steps.
- 21 shapes for speed, with up to 30 parts: shared steps, nested repeats, wide redos and a `during` for each
  wheel. Each took under a second.

## 2027-01-09, at 449f310
Two bugs were found. Both show on examples/wheel-check.procedure. Actions are written here on one
line, and go one to a line in a real log.

### 1. A trainee who goes back to a wheel after the siren passes without its critical redo

    isolate jack.front check.front jack.rear check.rear lower.rear
    siren shelter isolate lower.front jack.middle check.middle lower.middle remove_tag

**Right answer:** FAIL on `jack.front`. The front wheel was still up when the siren came, and the
trainee then carried on with it. README.md says "One who carries on with the thing, then or later, owes
its redo". NOTES.md excuses the redo only for one who does no more of that thing's steps.

**What it did:** `late lower.front`, 93%, PASS. It's the same if the siren comes straight after
`jack.rear`, and that wheel is redone and finished first. If the rear wheel is done before the front is
begun, the same trainee rightly fails. One who does make the redo, with `jack.front check.front` before
`lower.front`, gets only 80%. So skipping the redo scores better.

### 2. A required step that was done once, in its turn, is reported as an extra

    isolate jack.front jack.rear check.rear lower.rear
    check.front lower.front jack.middle check.middle lower.middle remove_tag

**Right answer:** a report that names the real slip, which is doing the rear wheel in the middle of the
front one. So some step is premature or late, and the attempt may fairly fail. `jack.front` is required,
was among the next moves, and was done just once, so it can't be an extra.

**What it did:** the only mistake is `extra jack.front … action 2 wasn't called for`, and the verdict is
`FAIL: critical step missed or out of turn: jack.front`. The trainee is told both that the step wasn't
wanted and that they failed for want of it. It needs no list or critical step: in
`any order { in order { a, b, c }, in order { d, e, f } }`, the log `a d e f b c` gives only `extra a`.

The wrong steps are also called extras if the front wheel is begun again, in
`isolate jack.front check.front jack.rear check.rear lower.rear jack.front check.front lower.front …`.
It blames actions 2 and 3, though README.md says that any extras are the later ones.

### For the owner to decide
Each of these was seen, looks deliberate, and could hurt.

- **`--ignore-double-taps` can fail a log that has no double taps.** On the haul truck, forget
  `check_hoses` and the third of four `check_nuts`, so that two `check_tyre`s meet. That's 82% and PASS
  without the option, but 73% and FAIL with it, since a real check is taken for a tap. In
  `repeat 3 { jack, lower }, a, b` with `jack` critical, `jack jack lower jack lower b` fails on a `jack`
  that was done. NOTES.md has the rule, but README.md only warns that the option can be too kind.
- **The option can pass a missed critical step,** as the open questions in NOTES.md say. `jack jack lower`
  gets full marks in `repeat 1 or more { jack, lower }`. So do three tyres and a tap, where four are due.
- **A critical step that's premature passes, if it's done again in its turn.** On the haul truck, an
  added `test_brakes` before `remove_tag` gives `premature test_brakes [critical]`, 86% and PASS. Without
  the second `test_brakes` it fails. README.md says that a pass has no critical step out of turn.
- **A shared step in an interleaved `for` block is slow.** With `for each wheel interleaved { jack, photo,
  lower }`, a correct log that jacks every wheel and then takes the photos needs 5 s and 0.6 GB for 18
  wheels, and 30 s and 2.7 GB for 20. README.md warns of shared steps, but calls such copies quick.
- **The option is slow on repeats.** With 46 interleaved wheels of `jack, repeat 10 { nut }, lower`, a log
  with one omission and no taps takes 29 s with it, and 0.4 s without.
- These are as README.md and NOTES.md describe, and were settled before. On the haul truck, ignoring the
  siren gets 100% just before `isolate`, and 95% between an early `sound_horn` and `remove_tag`. Checking
  the belt with the guard back on gets 96%. A restart gives full marks with a guard left off. A wipe
  that may be for an unjacked wheel is only an extra.

### What was tried
- About 37,000 drawn procedures, with a separate model of the language that has nested events, redos and
  restarts. They tried correct attempts, next moves, single omissions, double taps, events outside a
  block, unknown actions, reordered parts, and `follow`'s report against `mark`'s. No correct attempt
  lost a mark, with or without taps, and nothing panicked.
- 24,000 logs for the two examples, with up to three slips, against plain rules of harm: working while not
  isolated, a guard left off, a wheel that isn't jacked, and brakes not retested. Only bug 1 broke one.
- 5,000 logs with real repeats and taps together, in up to 40 rounds or with `unfinished`. The limit of 30
  ways to take out taps never cost a correct attempt a mark.
- CR LF, a byte order mark, UTF-16, a link, a folder, files cut short, a log given twice, a report or a
  procedure given as the log, a 50 MB line, a full disk, and names that look like keywords. A log whose
  lines end in a bare CR is read as one line, and fails.
