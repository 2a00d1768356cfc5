// The command on jobs that are begun and left, done twice, or done out of turn.
import server/scenarios { CommandResult }
import ../main { run_on, with_tool }
import ./reports { Sheet, lines, report_of }
import ./samples { cab_tests, haul_truck, start_up, truck_sheet, walk_round }

const fan_job = "remove_guard check_belt refit_guard"
const guard_off = `remove_guard "Remove the fan guard"`
const guard_on = `refit_guard "Refit the fan guard" [critical]`

test "leaving the fan guard off fails, though it was refitted before" with scenarios {
  with_tool(() => {
    again = "{walk_round} {fan_job} remove_guard {start_up} {cab_tests}"
    expect run_on("mark", haul_truck, again) == report_of(
      truck_sheet,
      [
        "extra      {guard_off}: action 18 wasn't called for",
        "missed     {guard_on}: called for by action 18 (remove_guard)",
      ],
      "24 of 26 (92%)",
      "refit_guard",
    )

    late = "{walk_round} check_belt refit_guard remove_guard {start_up} {cab_tests}"
    expect run_on("mark", haul_truck, late) == report_of(
      truck_sheet,
      [
        "late       {guard_off}: action 17, due before action 15 (check_belt)",
        "missed     {guard_on}: called for by action 17 (remove_guard)",
      ],
      "24 of 26 (92%)",
      "refit_guard",
    )
  })
}

test "the fan job may be done twice, but not with the engine running" with scenarios {
  with_tool(() => {
    extras: List<Str> = [
      `extra      remove_guard "Remove the fan guard": action 18 wasn't called for`,
      `extra      check_belt "Check the fan belt": action 19 wasn't called for`,
      `extra      refit_guard "Refit the fan guard" [critical]: action 20 wasn't called for`,
    ]
    expect run_on("mark", haul_truck, "{walk_round} {start_up} {fan_job} {cab_tests}")
      == report_of(truck_sheet, extras, "23 of 26 (88%)", "refit_guard")
    expect run_on("mark", haul_truck, "{walk_round} {fan_job} {fan_job} {start_up} {cab_tests}")
      == report_of(truck_sheet, extras, "23 of 26 (88%)")
  })
}

test "a job that's done twice is extra the second time" with scenarios {
  with_tool(() => {
    source = `
      procedure "Wheel check"
      pass 60%
      step chock marks 2 step jack critical step check step lower
      step lights marks 2 step sign marks 2
      do { chock, jack, check, lower, lights, sign }
      `
    stdout = lines([
      "Wheel check",
      "",
      "extra      jack [critical]: action 5 wasn't called for",
      "extra      check: action 6 wasn't called for",
      "extra      lower: action 7 wasn't called for",
      "",
      "Score: 6 of 9 (66%), pass mark 60%",
      "PASS",
    ])
    expect run_on("mark", source, "chock jack check lower jack check lower lights sign")
      == CommandResult { stdout }
  })
}

test "an optional step that's a little late in its round is an extra" with scenarios {
  with_tool(() => {
    source = `
      procedure "Four wheels"
      pass 60%
      step jack critical step wipe step check step lower
      do { repeat 4 { jack, optional { wipe }, check, lower } }
      `
    stdout = lines([
      "Four wheels",
      "",
      "extra      wipe: action 3 wasn't called for",
      "",
      "Score: 3 of 4 (75%), pass mark 60%",
      "PASS",
    ])
    actions = "jack check wipe lower {"jack check lower ".repeat(3)}"
    expect run_on("mark", source, actions) == CommandResult { stdout }
  })
}

const fan_belt = `
  procedure "Belt"
  pass 70%
  step isolate marks 10
  step remove_guard step belt step pulley step tension step bearing
  step refit_guard critical marks 3
  step log_job
  step remove_tag marks 10
  do {
    isolate
    optional { remove_guard, belt, pulley, tension, bearing, refit_guard, log_job }
    remove_tag
  }
  `

test "a guard that was refitted passes, though the checks before it were skipped" with scenarios {
  with_tool(() => {
    stdout = lines([
      "Belt",
      "",
      "extra      remove_guard: action 2 wasn't called for",
      "premature  refit_guard [critical]: action 3, ahead of belt, pulley, tension, bearing",
      "premature  log_job: action 4, ahead of belt, pulley, tension, bearing",
      "",
      "Score: 20 of 25 (80%), pass mark 70%",
      "PASS",
    ])
    expect run_on("mark", fan_belt, "isolate remove_guard refit_guard log_job remove_tag")
      == CommandResult { stdout }
  })
}

const tyres = `
  procedure "Tyres"
  list wheel { front, middle, rear }
  step check for wheel marks 3
  step sound for wheel step damaged for wheel
  step photo step measure step report critical
  do { for each wheel { check, one of { sound, in order { damaged, photo, measure, report } } } }
  `

test "one tyre's report doesn't do for another's" with scenarios {
  with_tool(() => {
    front = "check.front damaged.front"
    middle = "check.middle damaged.middle photo measure report"
    rear = "check.rear sound.rear"
    stdout = lines([
      "Tyres",
      "",
      "extra      damaged.front: action 2 wasn't called for",
      "missed     report [critical]: called for by action 2 (damaged.front)",
      "missed     sound.front: due before action 3 (check.middle)",
      "",
      "Score: 13 of 16 (81%), pass mark 80%",
      "FAIL: critical step missed or out of turn: report",
    ])
    expect run_on("mark", tyres, "{front} {middle} {rear}")
      == CommandResult { exit_code: 1, stdout }
    expect run_on("mark", tyres, "{middle} {front} {rear}").stdout.ends_with("turn: report\n")
  })
}

test "a photo that may only be early for the next tyre calls for no report" with scenarios {
  with_tool(() => {
    middle = "check.middle damaged.middle photo measure report"
    expect run_on("mark", tyres, "check.front photo {middle} check.rear sound.rear") == report_of(
      Sheet { title: "Tyres" },
      [
        "premature  photo: action 2, ahead of sound.front, check.middle, damaged.middle",
        "missed     sound.front: due before action 3 (check.middle)",
      ],
      "13 of 15 (86%)",
    )
  })
}

const covers = `
  procedure "Covers"
  pass 70%
  step fan step stop_fan step open_fan step pump step stop_pump step open_pump
  step inspect step clean step refit critical
  do {
    fan, optional { stop_fan, open_fan, inspect, clean, refit }
    pump, optional { stop_pump, open_pump, inspect, clean, refit }
  }
  `

test "refitting one cover doesn't do for another" with scenarios {
  with_tool(() => {
    stdout = lines([
      "Covers",
      "",
      "premature  open_fan: action 2, ahead of stop_fan",
      "missed     refit [critical]: called for by action 2 (open_fan)",
      "",
      "Score: 6 of 8 (75%), pass mark 70%",
      "FAIL: critical step missed or out of turn: refit",
    ])
    expect run_on("mark", covers, "fan open_fan pump stop_pump open_pump inspect clean refit")
      == CommandResult { exit_code: 1, stdout }
  })
}

test "a hitch that was checked isn't missed, whichever check came first" with scenarios {
  with_tool(() => {
    source = `
      procedure "Trailer"
      step truck marks 20 step hitch critical step lights step chains step tyres step load
      do { truck, optional { any order { hitch, lights, chains, tyres, load } } }
      `
    stdout = lines([
      "Trailer",
      "",
      "extra      hitch [critical]: action 2 wasn't called for",
      "extra      lights: action 3 wasn't called for",
      "",
      "Score: 20 of 22 (90%), pass mark 80%",
      "PASS",
    ])
    expect run_on("mark", source, "truck hitch lights") == CommandResult { stdout }
    expect run_on("mark", source, "truck lights hitch").stdout
      .ends_with("(90%), pass mark 80%\nPASS\n")
  })
}

test "one bolt doesn't do for a job that has two" with scenarios {
  with_tool(() => {
    source = `
      procedure "Sump"
      step chock marks 10 step open step drain step clean step inspect step seal
      step bolt critical step sign marks 2
      do { chock, optional { open, drain, clean, inspect, seal, repeat 2 { bolt } }, sign }
      `
    expect run_on("mark", source, "chock open bolt sign") == report_of(
      Sheet { title: "Sump" },
      [
        "extra      open: action 2 wasn't called for",
        "missed     bolt [critical]: called for by action 2 (open)",
        "premature  bolt [critical]: action 3, ahead of drain, clean, inspect, seal",
      ],
      "12 of 14 (85%)",
      "bolt",
    )
  })
}
