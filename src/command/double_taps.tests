// The command with `--ignore-double-taps`.
import server/scenarios { CommandResult, run_command, write_file }
import ../main { run_on, with_tool }
import ./reports { lines, report_of }
import ./samples { cab_tests, haul_truck, start_up, truck_sheet, wheel_check }

const cab_check = `
  procedure "Cab check"
  pass 50%
  step belt critical step mirrors step horn step start marks 2 step lights step sign
  do { belt, mirrors, horn, start, lights, sign }
  `

const two_wheels = wheel_check(wheels: "front, rear", redo: "isolate")

const forgiving = "mark --ignore-double-taps"

test "double taps are listed, and aren't mistakes" with scenarios {
  with_tool(() => {
    write_file("procedure", two_wheels)
    input =
      "isolate\njack.front\njack.front\ncheck.front\n\n# in gloves\ncheck.front\ncheck.front\n"
        + "lower.front\njack.rear\ncheck.rear\nlower.rear\nremove_tag\n"
    stdout = lines([
      "Wheel check",
      "",
      "No mistakes.",
      "",
      "Double taps: action 3 (jack.front), action 5 (check.front), action 6 (check.front)",
      "Score: 10 of 10 (100%), pass mark 70%",
      "PASS",
    ])
    expect run_command("mark procedure --ignore-double-taps", input: input)
      == CommandResult { stdout }
  })
}

test "without the option, a double tap is an extra" with scenarios {
  with_tool(() => {
    stdout = lines([
      "Cab check",
      "",
      "extra      start: action 5 wasn't called for",
      "",
      "Score: 5 of 7 (71%), pass mark 50%",
      "PASS",
    ])
    expect run_on("mark", cab_check, "belt mirrors horn start start lights sign")
      == CommandResult { stdout }
  })
}

test "a double tap keeps its number" with scenarios {
  with_tool(() => {
    early = lines([
      "Cab check",
      "",
      "premature  start: action 4, ahead of horn",
      "missed     lights: due before action 7 (sign)",
      "",
      "Double taps: action 2 (belt), action 5 (start)",
      "Score: 4 of 7 (57%), pass mark 50%",
      "PASS",
    ])
    expect run_on(forgiving, cab_check, "belt belt mirrors start start horn sign")
      == CommandResult { stdout: early }

    late = lines([
      "Cab check",
      "",
      "late       mirrors: action 7, due before action 3 (horn)",
      "missed     sign: due by the end",
      "",
      "Double taps: action 2 (belt), action 4 (horn), action 8 (mirrors)",
      "Score: 5 of 7 (71%), pass mark 50%",
      "PASS",
    ])
    expect run_on(forgiving, cab_check, "belt belt horn horn start lights mirrors mirrors")
      == CommandResult { stdout: late }
  })
}

test "an unknown action is never a double tap, and separates a run" with scenarios {
  with_tool(() => {
    stdout = lines([
      "Cab check",
      "",
      "unknown    wave: action 3 isn't in the procedure",
      "unknown    wave: action 4 isn't in the procedure",
      "extra      mirrors: action 5 wasn't called for",
      "",
      "Score: 6 of 8 (75%), pass mark 50%",
      "PASS",
    ])
    expect run_on(forgiving, cab_check, "belt mirrors wave wave mirrors horn start lights sign")
      == CommandResult { stdout }
  })
}

test "a double tap doesn't stand in for a critical step" with scenarios {
  with_tool(() => {
    actions =
      "isolate jack.rear check.rear lower.rear check.front check.front lower.front remove_tag"
    stdout = lines([
      "Wheel check",
      "",
      `missed     jack.front "Jack it up" [critical]: due before action 5 (check.front)`,
      "",
      "Double taps: action 6 (check.front)",
      "Score: 9 of 10 (90%), pass mark 70%",
      "FAIL: critical step missed or out of turn: jack.front",
    ])
    expect run_on(forgiving, two_wheels, actions) == CommandResult { exit_code: 1, stdout }
  })
}

test "an event separates a run" with scenarios {
  with_tool(() => {
    actions = "isolate jack.front check.front siren check.front shelter isolate isolate "
      + "lower.front jack.rear check.rear lower.rear remove_tag"
    stdout = lines([
      "Wheel check",
      "",
      "premature  check.front: action 5, ahead of shelter, isolate",
      "",
      "Double taps: action 8 (isolate)",
      "Score: 9 of 11 (81%), pass mark 70%",
      "FAIL: critical steps missed or out of turn: shelter, isolate",
    ])
    expect run_on(forgiving, two_wheels, actions) == CommandResult { exit_code: 1, stdout }
  })
}

test "neither an event nor the same step for another thing is a double tap" with scenarios {
  with_tool(() => {
    actions = "isolate siren siren shelter isolate jack.front jack.rear check.front lower.front "
      + "check.rear lower.rear remove_tag"
    expect run_on(forgiving, two_wheels, actions) == run_on("mark", two_wheels, actions)
  })
}

test "follow remarks on a double tap, and shows the next moves again" with scenarios {
  with_tool(() => {
    stdout = lines([
      "   next: belt",
      "1. belt: ok",
      "   next: mirrors",
      "2. belt: double tap",
      "   next: mirrors",
      "3. mirrors: ok",
      "   next: horn",
      "4. horn: ok",
      "   next: start",
      "5. start: ok",
      "   next: lights",
      "6. lights: ok",
      "   next: sign",
      "7. sign: ok",
      "   next: (finish)",
      "8. sign: double tap",
      "   next: (finish)",
      "",
      "Cab check",
      "",
      "No mistakes.",
      "",
      "Double taps: action 2 (belt), action 8 (sign)",
      "Score: 7 of 7 (100%), pass mark 50%",
      "PASS",
    ])
    actions = "belt belt mirrors horn start lights sign sign"
    expect run_on("follow --ignore-double-taps", cab_check, actions) == CommandResult { stdout }

    left = "   next: mirrors\n   left: mirrors, horn, start, lights, sign\n"
    expect run_on("follow --remaining --ignore-double-taps", cab_check, "belt belt").stdout
      .contains("1. belt: ok\n{left}2. belt: double tap\n{left}")
    expect run_on("follow", cab_check, "belt belt").stdout.contains("2. belt: not called for\n")
  })
}

test "follow takes a repeat that's called for as work, until there's no room" with scenarios {
  with_tool(() => {
    source = `procedure "Tyres" step tyre step sign do { repeat 2 { tyre } sign }`
    expect run_on("follow --ignore-double-taps", source, "tyre tyre sign")
      == run_on("follow", source, "tyre tyre sign")
    expect run_on("follow --ignore-double-taps", source, "tyre tyre tyre sign").stdout
      .contains("2. tyre: ok\n   next: sign\n3. tyre: double tap\n   next: sign\n4. sign: ok\n")
  })
}

test "a double tap that looked like the next round costs nothing" with scenarios {
  with_tool(() => {
    actions = "chock_wheels isolate check_tyre check_nuts check_nuts "
      + "check_tyre check_nuts ".repeat(3)
      + "pull_dipstick read_oil check_coolant check_hoses {start_up} {cab_tests}"
    stdout = lines([
      "Haul truck pre-start inspection",
      "",
      "No mistakes.",
      "",
      "Double taps: action 5 (check_nuts)",
      "Score: 23 of 23 (100%), pass mark 75%",
      "PASS",
    ])
    expect run_on(forgiving, haul_truck, actions) == CommandResult { stdout }

    // The advice can't tell at first, but catches up.
    followed = run_on("follow --ignore-double-taps", haul_truck, actions).stdout
    expect followed.contains("5. check_nuts: ok\n") and followed.contains("11. check_nuts: ok\n")
    expect followed.ends_with(stdout)
  })
}

test "a repeat is work if it shows a missed critical step" with scenarios {
  with_tool(() => {
    source = `procedure "Jacks" pass 50% step jack step lower critical do { repeat 1 or more { jack, lower } }`
    stdout = lines([
      "Jacks",
      "",
      "missed     lower [critical]: due before action 2 (jack)",
      "",
      "Score: 1 of 2 (50%), pass mark 50%",
      "FAIL: critical step missed or out of turn: lower",
    ])
    expect run_on(forgiving, source, "jack jack lower") == CommandResult { exit_code: 1, stdout }
  })
}

test "a repeat is work if it leaves fewer steps missed" with scenarios {
  with_tool(() => {
    actions = "chock_wheels isolate {"check_tyre check_nuts ".repeat(2)}check_tyre check_tyre "
      + "check_nuts pull_dipstick read_oil check_coolant {start_up} {cab_tests}"
    expect run_on(forgiving, haul_truck, actions) == report_of(
      truck_sheet,
      [
        `missed     check_nuts "Check its wheel nuts": due before action 8 (check_tyre)`,
        `missed     check_hoses "Look for hydraulic leaks": due before action 13 (remove_tag)`,
      ],
      "19 of 23 (82%)",
    )
  })
}

test "one repeat may be work, and another in the same log a double tap" with scenarios {
  with_tool(() => {
    source = `
      procedure "Walk round"
      pass 60%
      step chock critical step tyre step nuts step hoses step horn step sign
      do { chock, repeat 3 { tyre, nuts }, hoses, horn, sign }
      `
    stdout = lines([
      "Walk round",
      "",
      "missed     nuts: due before action 5 (tyre)",
      "missed     hoses: due before action 7 (horn)",
      "",
      "Double taps: action 8 (horn)",
      "Score: 4 of 6 (66%), pass mark 60%",
      "PASS",
    ])
    expect run_on(forgiving, source, "chock tyre nuts tyre tyre nuts horn horn sign")
      == CommandResult { stdout }
  })
}
