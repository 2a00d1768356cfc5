// The command on attempts that events interrupt, or come just outside of.
import server/scenarios { CommandResult, run_command, write_file }
import ../main { run_on, with_tool }
import ./reports { Sheet, full_marks, lines, report_of }
import ./samples { cab_tests, haul_truck, start_up, truck_sheet, walk_round }

const belt = `
  procedure "Belt"
  step a step b step open step look step shut critical
  event call
  do { during { a b } on call then restart optional { open look shut } }
  `

test "the report explains interruptions and abandoned work" with scenarios {
  with_tool(() => {
    write_file("belt", belt)
    stdout = lines([
      "Belt",
      "",
      "missed     a: due before action 4 (b)",
      "extra      open: action 5 wasn't called for",
      "missed     shut [critical]: called for by action 5 (open)",
      "",
      "Score: 1 of 4 (25%), pass mark 80%",
      "FAIL: critical step missed or out of turn: shut",
    ])
    expect run_command("mark belt", input: "call\na\ncall\nb\nopen\n")
      == CommandResult { exit_code: 1, stdout }

    advice = run_command("follow belt --remaining", input: "call\na\ncall\n").stdout
    expect advice.contains("1. call: nothing to interrupt\n")
    expect advice.contains(lines([
      "3. call: interruption",
      "   next: a",
      `   left: during { a, b } on call ..., optional { open, look, shut }`,
    ]))
  })
}

const light_vehicle = `
  procedure "Light vehicle"
  step chock step isolate critical step oil step brakes critical step sign
  step radio_in step shelter critical step radio_out
  event siren
  do { chock during { isolate, oil, brakes } on siren { radio_in, shelter, radio_out } sign }
  `

test "sheltering before a block neither costs its first step nor excuses it" with scenarios {
  with_tool(() => {
    start = "chock_wheels blast_siren take_shelter"
    rest = "check_tyre check_nuts ".repeat(4)
      + "pull_dipstick read_oil check_coolant check_hoses {start_up} {cab_tests}"
    expect run_on("mark", haul_truck, "{start} isolate {rest}") == full_marks(truck_sheet, 24)

    stdout = lines([
      "Haul truck pre-start inspection",
      "",
      `missed     isolate "Isolate and tag" [critical]: due before action 4 (check_tyre)`,
      "",
      "Score: 21 of 24 (87%), pass mark 75%",
      "FAIL: critical step missed or out of turn: isolate",
    ])
    expect run_on("mark", haul_truck, "{start} {rest}") == CommandResult { exit_code: 1, stdout }
  })
}

test "an event that interrupts nothing may be answered or ignored" with scenarios {
  with_tool(() => {
    answered = "chock isolate oil brakes siren radio_in shelter radio_out sign"
    expect run_on("mark", light_vehicle, answered)
      == full_marks(Sheet { title: "Light vehicle" }, 8)
    expect run_on("mark", light_vehicle, "chock siren isolate oil brakes sign")
      == full_marks(Sheet { title: "Light vehicle" }, 5)
  })
}

test "an optional response that's begun needs its critical step" with scenarios {
  with_tool(() => {
    stdout = lines([
      "Light vehicle",
      "",
      "missed     shelter [critical]: due before action 8 (radio_out)",
      "",
      "Score: 7 of 8 (87%), pass mark 80%",
      "FAIL: critical step missed or out of turn: shelter",
    ])
    expect run_on("mark", light_vehicle, "chock isolate oil brakes sign siren radio_in radio_out")
      == CommandResult { exit_code: 1, stdout }
  })
}

test "a response with no event is an extra" with scenarios {
  with_tool(() => {
    stdout = lines([
      "Light vehicle",
      "",
      "extra      shelter [critical]: action 2 wasn't called for",
      "",
      "Score: 5 of 6 (83%), pass mark 80%",
      "PASS",
    ])
    expect run_on("mark", light_vehicle, "chock shelter isolate oil brakes sign")
      == CommandResult { stdout }
  })
}

test "between two blocks that name an event, either's response will do" with scenarios {
  with_tool(() => {
    source = `
      procedure "Two blocks"
      step oil step coolant step brakes critical step lights step park step answer
      event call
      do {
        during { oil, coolant } on call { answer }
        during { brakes, lights } on call { park, answer } then restart
      }
      `
    expect run_on("mark", source, "oil coolant call park answer brakes lights")
      == full_marks(Sheet { title: "Two blocks" }, 6)
    expect run_on("mark", source, "oil coolant call answer brakes lights")
      == full_marks(Sheet { title: "Two blocks" }, 5)
  })
}

test "follow offers the response to an event that interrupts nothing" with scenarios {
  with_tool(() => {
    advice = lines([
      "   next: chock",
      "1. chock: ok",
      "   next: isolate",
      "2. siren: nothing to interrupt",
      "   next: isolate, radio_in",
      "3. radio_in: ok",
      "   next: shelter",
      "4. shelter: ok",
      "   next: radio_out",
      "5. radio_out: ok",
      "   next: isolate",
      "6. isolate: ok",
      "   next: oil",
      "7. oil: ok",
      "   next: brakes",
      "8. brakes: ok",
      "   next: sign",
      "9. sign: ok",
      "   next: (finish)",
      "",
    ])
    actions = "chock siren radio_in shelter radio_out isolate oil brakes sign"
    expect run_on("follow", light_vehicle, actions)
      == CommandResult { stdout: advice + full_marks(Sheet { title: "Light vehicle" }, 8).stdout }
  })
}

test "checking the hoses again before isolating anew fails" with scenarios {
  with_tool(() => {
    siren = "blast_siren take_shelter check_hoses isolate"
    mistake = `premature  check_hoses "Look for hydraulic leaks": action 17, ahead of isolate`
    expect run_on("mark", haul_truck, "{walk_round} {siren} {start_up} {cab_tests}")
      == report_of(truck_sheet, [mistake], "22 of 24 (91%)", "isolate")
  })
}

test "checking the oil again before isolating anew fails after a restart" with scenarios {
  with_tool(() => {
    source = `
      procedure "Engine bay"
      pass 60%
      step isolate critical step oil step hoses step remove_tag step shelter critical
      event siren
      do { during { isolate, oil, hoses, remove_tag } on siren { shelter } then restart }
      `
    stdout = lines([
      "Engine bay",
      "",
      "premature  oil: action 5, ahead of isolate",
      "",
      "Score: 4 of 5 (80%), pass mark 60%",
      "FAIL: critical step missed or out of turn: isolate",
    ])
    expect run_on("mark", source, "isolate oil siren shelter oil isolate oil hoses remove_tag")
      == CommandResult { exit_code: 1, stdout }
  })
}

test "a redo calls for only the rounds that were done" with scenarios {
  with_tool(() => {
    source = `
      procedure "Walk round"
      step isolate critical step tyre step nuts step remove_tag step shelter critical
      event siren
      do {
        during { isolate, repeat 4 { tyre, nuts }, remove_tag }
        on siren { shelter } then redo { isolate, repeat 4 { tyre, nuts } }
      }
      `
    done = "isolate tyre nuts tyre"
    actions = "{done} siren shelter {done} nuts tyre nuts tyre nuts remove_tag"
    expect run_on("mark", source, actions) == full_marks(Sheet { title: "Walk round" }, 5)
  })
}

test "a response that was barely begun isn't made up by answering a later event" with scenarios {
  with_tool(() => {
    source = `
      procedure "Radio"
      pass 60%
      step chock marks 4 step oil marks 4 step brakes marks 4
      step radio_in step shelter critical step wait step radio_out
      event siren
      do { chock, during { oil, brakes } on siren { radio_in, shelter, wait, radio_out } }
      `
    actions = "siren radio_in chock oil siren radio_in shelter wait radio_out brakes"
    expect run_on("mark", source, actions) == report_of(
      Sheet { title: "Radio", pass_mark: 60 },
      [
        "extra      radio_in: action 2 wasn't called for",
        "missed     shelter [critical]: called for by action 2 (radio_in)",
      ],
      "14 of 16 (87%)",
      "shelter",
    )
  })
}
