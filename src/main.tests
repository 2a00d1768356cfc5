// These tests run the real main on a simulated machine.
import server/scenarios { CommandResult, run_command, start_command, write_file }

const ute = """
  procedure "Ute"
  pass 60%
  step chock "Chock the wheels" critical
  step oil "Check the oil" marks 2
  step tyres
  step start "Start the engine"
  step sign
  do \{ chock, any order \{ oil, tyres }, start, sign }
  """

const belt = `
  procedure "Belt"
  step a step b step open step look step shut critical
  event call
  do { during { a b } on call then restart optional { open look shut } }
  `

fn with_tool(scene: fn()) {
  files = [("ute", ute), ("broken", "procedure \"B\"\ndo \{ oil }")]
  scenarios.run(main, autostart: false, files: files.map(x => (x.0, x.1.bytes)), scene)
}

test "check sums up a procedure, or says where it's wrong" with scenarios {
  with_tool(() => {
    expect run_command("check ute")
      == CommandResult { stdout: "ok: 5 steps, 1 critical, pass mark 60%\n" }
    expect run_command("check broken")
      == CommandResult { exit_code: 2, stderr: "assess: broken:2:6: oil isn't a declared step\n" }
    expect run_command("check x")
      == CommandResult { exit_code: 2, stderr: "assess: x: no such file or folder\n" }
    expect run_command("--help").stdout.contains("usage")
  })
}

fn lines(each_line: [Str]) -> Text { each_line.join("\n") + "\n" }

test "mark passes an allowed order, whatever its blank lines and comments" with scenarios {
  with_tool(() => {
    write_file("log", "# Sam, Tuesday\r\nchock\r\n\r\n  tyres  # all four\r\noil\r\nstart\r\nsign")
    stdout = lines(["Ute", "", "No mistakes.", "", "Score: 6 of 6 (100%), pass mark 60%", "PASS"])
    expect run_command("mark ute log") == CommandResult { stdout }
  })
}

test "mark reports each mistake, and fails a low score" with scenarios {
  with_tool(() => {
    stdout = lines([
      "Ute",
      "",
      `extra      chock "Chock the wheels" [critical]: action 2 wasn't called for`,
      "unknown    smoke: action 3 isn't in the procedure",
      `missed     oil "Check the oil": due before action 4 (start)`,
      "late       tyres: action 6, due before action 4 (start)",
      "",
      "Score: 2 of 7 (28%), pass mark 60%",
      "FAIL: below the pass mark",
    ])
    expect run_command("mark ute", input: "chock\nchock\nsmoke\nstart\nsign\ntyres\n")
      == CommandResult { exit_code: 1, stdout }
  })
}

test "mark fails a good score that jumped a critical step" with scenarios {
  with_tool(() => {
    stdout = lines([
      "Ute",
      "",
      "premature  tyres: action 1, ahead of chock",
      "missed     sign: due by the end",
      "",
      "Score: 4 of 6 (66%), pass mark 60%",
      "FAIL: critical step missed or out of turn: chock",
    ])
    expect run_command("mark ute", input: "tyres\nchock\noil\nstart\n")
      == CommandResult { exit_code: 1, stdout }
  })
}

test "the report explains interruptions and abandoned work" with scenarios {
  with_tool(() => {
    write_file("belt", belt)
    stdout = lines([
      "Belt",
      "",
      "missed     a: due before action 4 (b)",
      "extra      open: action 5 wasn't called for",
      "missed     shut [critical]: called for by action 5 (open)",
      "",
      "Score: 1 of 4 (25%), pass mark 80%",
      "FAIL: critical step missed or out of turn: shut",
    ])
    expect run_command("mark belt", input: "call\na\ncall\nb\nopen\n")
      == CommandResult { exit_code: 1, stdout }

    advice = run_command("follow belt --remaining", input: "call\na\ncall\n").stdout
    expect advice.contains("1. call: nothing to interrupt\n")
    expect advice.contains(lines([
      "3. call: interruption",
      "   next: a",
      `   left: during { a, b } on call ..., optional { open, look, shut }`,
    ]))
  })
}

test "follow advises after each action, and ends as mark does" with scenarios {
  with_tool(() => {
    input = "chock\ntyres\nstart\nsmoke\nchock\nsign\n"
    advice = lines([
      "   next: chock",
      "1. chock: ok",
      "   next: oil, tyres",
      "2. tyres: ok",
      "   next: oil",
      "3. start: premature, ahead of oil",
      "   next: oil, sign",
      "4. smoke: not in the procedure",
      "   next: oil, sign",
      "5. chock: not called for",
      "   next: oil, sign",
      "6. sign: ok",
      "   next: (finish)",
      "",
    ])
    marked = run_command("mark ute", input: input)
    expect run_command("follow ute", input: input)
      == CommandResult { ..marked, stdout: advice + marked.stdout }
    expect run_command("follow ute --remaining", input: "chock\noil\n").stdout
      .contains("   left: tyres, start, sign\n")
  })
}

const haul_truck: Str = embed "../examples/haul-truck.procedure"
const truck_sheet = Sheet { title: "Haul truck pre-start inspection", pass_mark: 75 }

const light_vehicle = `
  procedure "Light vehicle"
  step chock step isolate critical step oil step brakes critical step sign
  step radio_in step shelter critical step radio_out
  event siren
  do { chock during { isolate, oil, brakes } on siren { radio_in, shelter, radio_out } sign }
  `

// Runs the command on the procedure, with actions that are separated by spaces.
fn run_on(command: Str, source: Str, actions: Str) -> CommandResult {
  write_file("procedure", source)
  run_command("{command} procedure", input: actions.replace(" ", "\n"))
}

// What a report takes from its procedure.
data Sheet { title: Text, pass_mark: Int = 80 }

// What `mark` gives for a score that reaches the pass mark. `failed_on` is a critical step.
fn report_of(sheet: Sheet, mistakes: [Str], score: Str, failed_on: Str? = none) -> CommandResult {
  body = "{sheet.title}\n\n{lines(mistakes)}\nScore: {score}, pass mark {sheet.pass_mark}%\n"
  step = failed_on else return CommandResult { stdout: "{body}PASS\n" }
  CommandResult {
    exit_code: 1,
    stdout: "{body}FAIL: critical step missed or out of turn: {step}\n",
  }
}

fn full_marks(sheet: Sheet, marks: Int) -> CommandResult {
  report_of(sheet, ["No mistakes."], "{marks} of {marks} (100%)")
}

test "sheltering before a block neither costs its first step nor excuses it" with scenarios {
  with_tool(() => {
    start = "chock_wheels blast_siren take_shelter"
    rest = "check_tyre check_nuts ".repeat(4)
      + "pull_dipstick read_oil check_coolant check_hoses {start_up} {cab_tests}"
    expect run_on("mark", haul_truck, "{start} isolate {rest}") == full_marks(truck_sheet, 24)

    stdout = lines([
      "Haul truck pre-start inspection",
      "",
      `missed     isolate "Isolate and tag" [critical]: due before action 4 (check_tyre)`,
      "",
      "Score: 21 of 24 (87%), pass mark 75%",
      "FAIL: critical step missed or out of turn: isolate",
    ])
    expect run_on("mark", haul_truck, "{start} {rest}") == CommandResult { exit_code: 1, stdout }
  })
}

test "an event that interrupts nothing may be answered or ignored" with scenarios {
  with_tool(() => {
    answered = "chock isolate oil brakes siren radio_in shelter radio_out sign"
    expect run_on("mark", light_vehicle, answered)
      == full_marks(Sheet { title: "Light vehicle" }, 8)
    expect run_on("mark", light_vehicle, "chock siren isolate oil brakes sign")
      == full_marks(Sheet { title: "Light vehicle" }, 5)
  })
}

test "an optional response that's begun needs its critical step" with scenarios {
  with_tool(() => {
    stdout = lines([
      "Light vehicle",
      "",
      "missed     shelter [critical]: due before action 8 (radio_out)",
      "",
      "Score: 7 of 8 (87%), pass mark 80%",
      "FAIL: critical step missed or out of turn: shelter",
    ])
    expect run_on("mark", light_vehicle, "chock isolate oil brakes sign siren radio_in radio_out")
      == CommandResult { exit_code: 1, stdout }
  })
}

test "a response with no event is an extra" with scenarios {
  with_tool(() => {
    stdout = lines([
      "Light vehicle",
      "",
      "extra      shelter [critical]: action 2 wasn't called for",
      "",
      "Score: 5 of 6 (83%), pass mark 80%",
      "PASS",
    ])
    expect run_on("mark", light_vehicle, "chock shelter isolate oil brakes sign")
      == CommandResult { stdout }
  })
}

test "between two blocks that name an event, either's response will do" with scenarios {
  with_tool(() => {
    source = `
      procedure "Two blocks"
      step oil step coolant step brakes critical step lights step park step answer
      event call
      do {
        during { oil, coolant } on call { answer }
        during { brakes, lights } on call { park, answer } then restart
      }
      `
    expect run_on("mark", source, "oil coolant call park answer brakes lights")
      == full_marks(Sheet { title: "Two blocks" }, 6)
    expect run_on("mark", source, "oil coolant call answer brakes lights")
      == full_marks(Sheet { title: "Two blocks" }, 5)
  })
}

test "follow offers the response to an event that interrupts nothing" with scenarios {
  with_tool(() => {
    advice = lines([
      "   next: chock",
      "1. chock: ok",
      "   next: isolate",
      "2. siren: nothing to interrupt",
      "   next: isolate, radio_in",
      "3. radio_in: ok",
      "   next: shelter",
      "4. shelter: ok",
      "   next: radio_out",
      "5. radio_out: ok",
      "   next: isolate",
      "6. isolate: ok",
      "   next: oil",
      "7. oil: ok",
      "   next: brakes",
      "8. brakes: ok",
      "   next: sign",
      "9. sign: ok",
      "   next: (finish)",
      "",
    ])
    actions = "chock siren radio_in shelter radio_out isolate oil brakes sign"
    expect run_on("follow", light_vehicle, actions)
      == CommandResult { stdout: advice + full_marks(Sheet { title: "Light vehicle" }, 8).stdout }
  })
}

const walk_round = "chock_wheels isolate {"check_tyre check_nuts ".repeat(4)}pull_dipstick read_oil check_coolant check_hoses"
const start_up = "remove_tag sound_horn start_engine"
const cab_tests = "test_brakes test_steering test_lights sign_logbook"

const fan_job = "remove_guard check_belt refit_guard"
const guard_off = `remove_guard "Remove the fan guard"`
const guard_on = `refit_guard "Refit the fan guard" [critical]`

test "leaving the fan guard off fails, though it was refitted before" with scenarios {
  with_tool(() => {
    again = "{walk_round} {fan_job} remove_guard {start_up} {cab_tests}"
    expect run_on("mark", haul_truck, again) == report_of(
      truck_sheet,
      [
        "extra      {guard_off}: action 18 wasn't called for",
        "missed     {guard_on}: called for by action 18 (remove_guard)",
      ],
      "24 of 26 (92%)",
      "refit_guard",
    )

    late = "{walk_round} check_belt refit_guard remove_guard {start_up} {cab_tests}"
    expect run_on("mark", haul_truck, late) == report_of(
      truck_sheet,
      [
        "late       {guard_off}: action 17, due before action 15 (check_belt)",
        "missed     {guard_on}: called for by action 17 (remove_guard)",
      ],
      "24 of 26 (92%)",
      "refit_guard",
    )
  })
}

test "the fan job may be done twice, but not with the engine running" with scenarios {
  with_tool(() => {
    extras: List<Str> = [
      `extra      remove_guard "Remove the fan guard": action 18 wasn't called for`,
      `extra      check_belt "Check the fan belt": action 19 wasn't called for`,
      `extra      refit_guard "Refit the fan guard" [critical]: action 20 wasn't called for`,
    ]
    expect run_on("mark", haul_truck, "{walk_round} {start_up} {fan_job} {cab_tests}")
      == report_of(truck_sheet, extras, "23 of 26 (88%)", "refit_guard")
    expect run_on("mark", haul_truck, "{walk_round} {fan_job} {fan_job} {start_up} {cab_tests}")
      == report_of(truck_sheet, extras, "23 of 26 (88%)")
  })
}

test "checking the hoses again before isolating anew fails" with scenarios {
  with_tool(() => {
    siren = "blast_siren take_shelter check_hoses isolate"
    mistake = `premature  check_hoses "Look for hydraulic leaks": action 17, ahead of isolate`
    expect run_on("mark", haul_truck, "{walk_round} {siren} {start_up} {cab_tests}")
      == report_of(truck_sheet, [mistake], "22 of 24 (91%)", "isolate")
  })
}

test "checking the oil again before isolating anew fails after a restart" with scenarios {
  with_tool(() => {
    source = `
      procedure "Engine bay"
      pass 60%
      step isolate critical step oil step hoses step remove_tag step shelter critical
      event siren
      do { during { isolate, oil, hoses, remove_tag } on siren { shelter } then restart }
      `
    stdout = lines([
      "Engine bay",
      "",
      "premature  oil: action 5, ahead of isolate",
      "",
      "Score: 4 of 5 (80%), pass mark 60%",
      "FAIL: critical step missed or out of turn: isolate",
    ])
    expect run_on("mark", source, "isolate oil siren shelter oil isolate oil hoses remove_tag")
      == CommandResult { exit_code: 1, stdout }
  })
}

test "a job that's done twice is extra the second time" with scenarios {
  with_tool(() => {
    source = `
      procedure "Wheel check"
      pass 60%
      step chock marks 2 step jack critical step check step lower
      step lights marks 2 step sign marks 2
      do { chock, jack, check, lower, lights, sign }
      `
    stdout = lines([
      "Wheel check",
      "",
      "extra      jack [critical]: action 5 wasn't called for",
      "extra      check: action 6 wasn't called for",
      "extra      lower: action 7 wasn't called for",
      "",
      "Score: 6 of 9 (66%), pass mark 60%",
      "PASS",
    ])
    expect run_on("mark", source, "chock jack check lower jack check lower lights sign")
      == CommandResult { stdout }
  })
}

test "an optional step that's a little late in its round is an extra" with scenarios {
  with_tool(() => {
    source = `
      procedure "Four wheels"
      pass 60%
      step jack critical step wipe step check step lower
      do { repeat 4 { jack, optional { wipe }, check, lower } }
      `
    stdout = lines([
      "Four wheels",
      "",
      "extra      wipe: action 3 wasn't called for",
      "",
      "Score: 3 of 4 (75%), pass mark 60%",
      "PASS",
    ])
    actions = "jack check wipe lower {"jack check lower ".repeat(3)}"
    expect run_on("mark", source, actions) == CommandResult { stdout }
  })
}

test "a redo calls for only the rounds that were done" with scenarios {
  with_tool(() => {
    source = `
      procedure "Walk round"
      step isolate critical step tyre step nuts step remove_tag step shelter critical
      event siren
      do {
        during { isolate, repeat 4 { tyre, nuts }, remove_tag }
        on siren { shelter } then redo { isolate, repeat 4 { tyre, nuts } }
      }
      `
    done = "isolate tyre nuts tyre"
    actions = "{done} siren shelter {done} nuts tyre nuts tyre nuts remove_tag"
    expect run_on("mark", source, actions) == full_marks(Sheet { title: "Walk round" }, 5)
  })
}

test "follow and check count a block's copies" with scenarios {
  with_tool(() => {
    source = `
      procedure "Spot check"
      list side { left, right }
      list wheel { front, rear, spare }
      step mirror for side step lamp for side step pressure marks 2 for wheel step list
      do {
        for each side in order { any order { lamp, mirror } }
        for one wheel { pressure }
        list
      }
      `
    advice = lines([
      "   next: mirror.left, lamp.left",
      "1. lamp.left: ok",
      "   next: mirror.left",
      "2. mirror.left: ok",
      "   next: mirror.right, lamp.right",
      "3. mirror.right: ok",
      "   next: lamp.right",
      "4. lamp.right: ok",
      "   next: pressure.front, pressure.rear, pressure.spare",
      "5. pressure.spare: ok",
      "   next: list",
      "6. list: ok",
      "   next: (finish)",
      "",
    ])
    actions = "lamp.left mirror.left mirror.right lamp.right pressure.spare list"
    expect run_on("follow", source, actions)
      == CommandResult { stdout: advice + full_marks(Sheet { title: "Spot check" }, 7).stdout }
    expect run_on("follow --remaining", source, actions).stdout
      .contains(`left: one of { pressure.front, pressure.rear, pressure.spare }, list`)
    expect run_on("check", source, "").stdout == "ok: 8 steps, 0 critical, pass mark 80%\n"
  })
}

test "one tyre doesn't earn another's marks" with scenarios {
  with_tool(() => {
    source = `
      procedure "Walk round"
      list wheel { front_left, rear_left, rear_right, front_right }
      step chock critical step tyre "Check the tyre" for wheel marks 2 step sign
      do { chock, for each wheel { tyre }, sign }
      `
    stdout = lines([
      "Walk round",
      "",
      `extra      tyre.front_right "Check the tyre": action 3 wasn't called for`,
      "unknown    tyre: action 4 doesn't say which wheel",
      "unknown    tyre.spare: action 5 isn't in the procedure",
      `missed     tyre.rear_left "Check the tyre": due before action 7 (sign)`,
      `missed     tyre.rear_right "Check the tyre": due before action 7 (sign)`,
      "",
      "Score: 4 of 12 (33%), pass mark 80%",
      "FAIL: below the pass mark",
    ])
    actions = "chock tyre.front_right tyre.front_right tyre tyre.spare tyre.front_left sign"
    expect run_on("mark", source, actions) == CommandResult { exit_code: 1, stdout }
  })
}

const wheel_sheet = Sheet { title: "Wheel check", pass_mark: 70 }

// `order` goes after the work's `for each wheel`.
fn wheel_check(
  order: Str = "",
  wheels: Str = "front, middle, rear",
  redo: Str = `isolate, for each unfinished wheel { jack, check }`,
) -> Text {
  """
    procedure "Wheel check"
    pass 70%
    list wheel \{ {wheels} }
    step isolate critical
    step jack "Jack it up" for wheel critical
    step check for wheel marks 2
    step lower for wheel
    step remove_tag
    step shelter critical
    event siren
    do \{
      during \{ isolate, for each wheel {order} \{ jack, check, lower }, remove_tag }
      on siren \{ shelter } then redo \{ {redo} }
    }
    """
}

const front_wheel = "jack.front check.front lower.front"
const rear_wheel = "jack.rear check.rear lower.rear"

test "jacking one wheel doesn't stand in for jacking another" with scenarios {
  with_tool(() => {
    actions = "isolate {rear_wheel} jack.rear check.middle lower.middle {front_wheel} remove_tag"
    expect run_on("mark", wheel_check(), actions) == report_of(
      wheel_sheet,
      [
        `extra      jack.rear "Jack it up" [critical]: action 5 wasn't called for`,
        `missed     jack.middle "Jack it up" [critical]: due before action 6 (check.middle)`,
      ],
      "12 of 14 (85%)",
      "jack.middle",
    )
  })
}

test "follow advises redoing just the unfinished wheels" with scenarios {
  with_tool(() => {
    moves: List<(Text, Text)> = [
      ("isolate", "jack.front, jack.middle, jack.rear"),
      ("jack.front", "jack.middle, jack.rear, check.front"),
      ("check.front", "jack.middle, jack.rear, lower.front"),
      ("lower.front", "jack.middle, jack.rear"),
      ("jack.rear", "jack.middle, check.rear"),
      ("check.rear", "jack.middle, lower.rear"),
      ("jack.middle", "check.middle, lower.rear"),
      ("siren", "shelter"),
      ("shelter", "isolate"),
      ("isolate", "jack.middle, jack.rear"),
      ("jack.rear", "check.rear"),
      ("check.rear", "jack.middle"),
      ("jack.middle", "check.middle, lower.rear"),
      ("check.middle", "lower.middle, lower.rear"),
      ("lower.rear", "lower.middle"),
      ("lower.middle", "remove_tag"),
      ("remove_tag", "(finish)"),
    ]

    var advice = "   next: isolate\n"
    for at, (action, next) in moves {
      remark = if action == "siren" { "interruption" } else { "ok" }
      advice.add("{at + 1}. {action}: {remark}\n   next: {next}\n")
    }

    (source, actions) = (wheel_check("interleaved"), moves.map(move => move.0[..]).join(" "))
    expect run_on("follow", source, actions)
      == CommandResult { stdout: "{advice}\n{full_marks(wheel_sheet, 15).stdout}" }
    expect run_on("follow --remaining", source, actions).stdout
      .contains(`shelter, isolate, any order { jack.middle, in order { jack.rear, check.rear } }`)
  })
}

test "a wheel that was interrupted owes its redo, unless the trainee moves on" with scenarios {
  with_tool(() => {
    start = "isolate {front_wheel} jack.middle check.middle siren shelter isolate"
    expect run_on("mark", wheel_check(), "{start} lower.middle {rear_wheel} remove_tag")
      == report_of(
        wheel_sheet,
        [
          `missed     jack.middle "Jack it up" [critical]: due before action 10 (lower.middle)`,
          "missed     check.middle: due before action 10 (lower.middle)",
        ],
        "12 of 15 (80%)",
        "jack.middle",
      )
    expect run_on("mark", wheel_check(), "{start} {rear_wheel} remove_tag") == report_of(
      wheel_sheet,
      ["missed     lower.middle: due before action 7 (siren)"],
      "14 of 15 (93%)",
    )
  })
}

test "follow advises the redo of a wheel that's left, but reports as mark does" with scenarios {
  with_tool(() => {
    actions = "isolate {front_wheel} jack.middle check.middle siren shelter isolate {rear_wheel}"
    marked = report_of(
      wheel_sheet,
      [
        "missed     lower.middle: due before action 7 (siren)",
        "missed     remove_tag: due by the end",
      ],
      "13 of 15 (86%)",
    )
    expect run_on("mark", wheel_check(), actions) == marked

    followed = run_on("follow", wheel_check(), actions)
    expect followed.stdout.contains("9. isolate: ok\n   next: jack.middle\n")
    expect followed.stdout.ends_with(marked.stdout) and followed.exit_code == 0
  })
}

test "an action that doesn't say which thing is never guessed at" with scenarios {
  with_tool(() => {
    source = `procedure "Spare" list wheel { rear } step tyre for wheel do { tyre.rear }`
    stdout = lines([
      "   next: tyre.rear",
      "1. tyre: doesn't say which wheel",
      "   next: tyre.rear",
      "2. tyre.spare: not in the procedure",
      "   next: tyre.rear",
      "",
      "Spare",
      "",
      "unknown    tyre: action 1 doesn't say which wheel",
      "unknown    tyre.spare: action 2 isn't in the procedure",
      "missed     tyre.rear: due by the end",
      "",
      "Score: 0 of 3 (0%), pass mark 80%",
      "FAIL: below the pass mark",
    ])
    expect run_on("follow", source, "tyre tyre.spare") == CommandResult { exit_code: 1, stdout }
  })
}

test "actions that can't be read get no verdict" with scenarios {
  with_tool(() => {
    write_file("utf16", [0xff, 0xfe, 'a', 0])
    expect run_command("mark ute utf16")
      == CommandResult { exit_code: 2, stderr: "assess: the actions aren't UTF-8 text\n" }
    expect run_command("mark ute x")
      == CommandResult { exit_code: 2, stderr: "assess: x: no such file or folder\n" }
  })
}

test "an action can't send the terminal a command" with scenarios {
  with_tool(() => {
    expect not run_command("mark ute", input: "\u{1b}[2J\n").stdout.contains("\u{1b}")
  })
}

test "a reader that goes away ends the tool with 141" with scenarios {
  with_tool(() => {
    process = start_command("check ute")
    process.close_output()
    expect process.wait_for_exit(1m) == 141
  })
}

const cab_check = `
  procedure "Cab check"
  pass 50%
  step belt critical step mirrors step horn step start marks 2 step lights step sign
  do { belt, mirrors, horn, start, lights, sign }
  `

const two_wheels = wheel_check(wheels: "front, rear", redo: "isolate")

const forgiving = "mark --ignore-double-taps"

test "double taps are listed, and aren't mistakes" with scenarios {
  with_tool(() => {
    write_file("procedure", two_wheels)
    input =
      "isolate\njack.front\njack.front\ncheck.front\n\n# in gloves\ncheck.front\ncheck.front\n"
        + "lower.front\njack.rear\ncheck.rear\nlower.rear\nremove_tag\n"
    stdout = lines([
      "Wheel check",
      "",
      "No mistakes.",
      "",
      "Double taps: action 3 (jack.front), action 5 (check.front), action 6 (check.front)",
      "Score: 10 of 10 (100%), pass mark 70%",
      "PASS",
    ])
    expect run_command("mark procedure --ignore-double-taps", input: input)
      == CommandResult { stdout }
  })
}

test "without the option, a double tap is an extra" with scenarios {
  with_tool(() => {
    stdout = lines([
      "Cab check",
      "",
      "extra      start: action 5 wasn't called for",
      "",
      "Score: 5 of 7 (71%), pass mark 50%",
      "PASS",
    ])
    expect run_on("mark", cab_check, "belt mirrors horn start start lights sign")
      == CommandResult { stdout }
  })
}

test "a double tap keeps its number" with scenarios {
  with_tool(() => {
    early = lines([
      "Cab check",
      "",
      "premature  start: action 4, ahead of horn",
      "missed     lights: due before action 7 (sign)",
      "",
      "Double taps: action 2 (belt), action 5 (start)",
      "Score: 4 of 7 (57%), pass mark 50%",
      "PASS",
    ])
    expect run_on(forgiving, cab_check, "belt belt mirrors start start horn sign")
      == CommandResult { stdout: early }

    late = lines([
      "Cab check",
      "",
      "late       mirrors: action 7, due before action 3 (horn)",
      "missed     sign: due by the end",
      "",
      "Double taps: action 2 (belt), action 4 (horn), action 8 (mirrors)",
      "Score: 5 of 7 (71%), pass mark 50%",
      "PASS",
    ])
    expect run_on(forgiving, cab_check, "belt belt horn horn start lights mirrors mirrors")
      == CommandResult { stdout: late }
  })
}

test "an unknown action is never a double tap, and separates a run" with scenarios {
  with_tool(() => {
    stdout = lines([
      "Cab check",
      "",
      "unknown    wave: action 3 isn't in the procedure",
      "unknown    wave: action 4 isn't in the procedure",
      "extra      mirrors: action 5 wasn't called for",
      "",
      "Score: 6 of 8 (75%), pass mark 50%",
      "PASS",
    ])
    expect run_on(forgiving, cab_check, "belt mirrors wave wave mirrors horn start lights sign")
      == CommandResult { stdout }
  })
}

test "a double tap doesn't stand in for a critical step" with scenarios {
  with_tool(() => {
    actions =
      "isolate jack.rear check.rear lower.rear check.front check.front lower.front remove_tag"
    stdout = lines([
      "Wheel check",
      "",
      `missed     jack.front "Jack it up" [critical]: due before action 5 (check.front)`,
      "",
      "Double taps: action 6 (check.front)",
      "Score: 9 of 10 (90%), pass mark 70%",
      "FAIL: critical step missed or out of turn: jack.front",
    ])
    expect run_on(forgiving, two_wheels, actions) == CommandResult { exit_code: 1, stdout }
  })
}

test "an event separates a run" with scenarios {
  with_tool(() => {
    actions = "isolate jack.front check.front siren check.front shelter isolate isolate "
      + "lower.front jack.rear check.rear lower.rear remove_tag"
    stdout = lines([
      "Wheel check",
      "",
      "premature  check.front: action 5, ahead of shelter, isolate",
      "",
      "Double taps: action 8 (isolate)",
      "Score: 9 of 11 (81%), pass mark 70%",
      "FAIL: critical steps missed or out of turn: shelter, isolate",
    ])
    expect run_on(forgiving, two_wheels, actions) == CommandResult { exit_code: 1, stdout }
  })
}

test "neither an event nor the same step for another thing is a double tap" with scenarios {
  with_tool(() => {
    actions = "isolate siren siren shelter isolate jack.front jack.rear check.front lower.front "
      + "check.rear lower.rear remove_tag"
    expect run_on(forgiving, two_wheels, actions) == run_on("mark", two_wheels, actions)
  })
}

test "follow remarks on a double tap, and shows the next moves again" with scenarios {
  with_tool(() => {
    stdout = lines([
      "   next: belt",
      "1. belt: ok",
      "   next: mirrors",
      "2. belt: double tap",
      "   next: mirrors",
      "3. mirrors: ok",
      "   next: horn",
      "4. horn: ok",
      "   next: start",
      "5. start: ok",
      "   next: lights",
      "6. lights: ok",
      "   next: sign",
      "7. sign: ok",
      "   next: (finish)",
      "8. sign: double tap",
      "   next: (finish)",
      "",
      "Cab check",
      "",
      "No mistakes.",
      "",
      "Double taps: action 2 (belt), action 8 (sign)",
      "Score: 7 of 7 (100%), pass mark 50%",
      "PASS",
    ])
    actions = "belt belt mirrors horn start lights sign sign"
    expect run_on("follow --ignore-double-taps", cab_check, actions) == CommandResult { stdout }

    left = "   next: mirrors\n   left: mirrors, horn, start, lights, sign\n"
    expect run_on("follow --remaining --ignore-double-taps", cab_check, "belt belt").stdout
      .contains("1. belt: ok\n{left}2. belt: double tap\n{left}")
    expect run_on("follow", cab_check, "belt belt").stdout.contains("2. belt: not called for\n")
  })
}

test "follow takes a repeat that's called for as work, until there's no room" with scenarios {
  with_tool(() => {
    source = `procedure "Tyres" step tyre step sign do { repeat 2 { tyre } sign }`
    expect run_on("follow --ignore-double-taps", source, "tyre tyre sign")
      == run_on("follow", source, "tyre tyre sign")
    expect run_on("follow --ignore-double-taps", source, "tyre tyre tyre sign").stdout
      .contains("2. tyre: ok\n   next: sign\n3. tyre: double tap\n   next: sign\n4. sign: ok\n")
  })
}

test "a double tap that looked like the next round costs nothing" with scenarios {
  with_tool(() => {
    actions = "chock_wheels isolate check_tyre check_nuts check_nuts "
      + "check_tyre check_nuts ".repeat(3)
      + "pull_dipstick read_oil check_coolant check_hoses {start_up} {cab_tests}"
    stdout = lines([
      "Haul truck pre-start inspection",
      "",
      "No mistakes.",
      "",
      "Double taps: action 5 (check_nuts)",
      "Score: 23 of 23 (100%), pass mark 75%",
      "PASS",
    ])
    expect run_on(forgiving, haul_truck, actions) == CommandResult { stdout }

    // The advice can't tell at first, but catches up.
    followed = run_on("follow --ignore-double-taps", haul_truck, actions).stdout
    expect followed.contains("5. check_nuts: ok\n") and followed.contains("11. check_nuts: ok\n")
    expect followed.ends_with(stdout)
  })
}

const fan_belt = `
  procedure "Belt"
  pass 70%
  step isolate marks 10
  step remove_guard step belt step pulley step tension step bearing
  step refit_guard critical marks 3
  step log_job
  step remove_tag marks 10
  do {
    isolate
    optional { remove_guard, belt, pulley, tension, bearing, refit_guard, log_job }
    remove_tag
  }
  `

test "a guard that was refitted passes, though the checks before it were skipped" with scenarios {
  with_tool(() => {
    stdout = lines([
      "Belt",
      "",
      "extra      remove_guard: action 2 wasn't called for",
      "premature  refit_guard [critical]: action 3, ahead of belt, pulley, tension, bearing",
      "premature  log_job: action 4, ahead of belt, pulley, tension, bearing",
      "",
      "Score: 20 of 25 (80%), pass mark 70%",
      "PASS",
    ])
    expect run_on("mark", fan_belt, "isolate remove_guard refit_guard log_job remove_tag")
      == CommandResult { stdout }
  })
}

test "a repeat is work if it shows a missed critical step" with scenarios {
  with_tool(() => {
    source = `procedure "Jacks" pass 50% step jack step lower critical do { repeat 1 or more { jack, lower } }`
    stdout = lines([
      "Jacks",
      "",
      "missed     lower [critical]: due before action 2 (jack)",
      "",
      "Score: 1 of 2 (50%), pass mark 50%",
      "FAIL: critical step missed or out of turn: lower",
    ])
    expect run_on(forgiving, source, "jack jack lower") == CommandResult { exit_code: 1, stdout }
  })
}

test "a repeat is work if it leaves fewer steps missed" with scenarios {
  with_tool(() => {
    actions = "chock_wheels isolate {"check_tyre check_nuts ".repeat(2)}check_tyre check_tyre "
      + "check_nuts pull_dipstick read_oil check_coolant {start_up} {cab_tests}"
    expect run_on(forgiving, haul_truck, actions) == report_of(
      truck_sheet,
      [
        `missed     check_nuts "Check its wheel nuts": due before action 8 (check_tyre)`,
        `missed     check_hoses "Look for hydraulic leaks": due before action 13 (remove_tag)`,
      ],
      "19 of 23 (82%)",
    )
  })
}

test "going back to a wheel after the siren owes its redo, whatever came between" with scenarios {
  with_tool(() => {
    start = "isolate jack.front check.front {rear_wheel} siren shelter isolate"
    end = "lower.front jack.middle check.middle lower.middle remove_tag"
    expect run_on("mark", wheel_check(), "{start} {end}") == report_of(
      wheel_sheet,
      [
        `missed     jack.front "Jack it up" [critical]: due before action 10 (lower.front)`,
        "missed     check.front: due before action 10 (lower.front)",
        "late       lower.front: action 10, due before action 4 (jack.rear)",
      ],
      "11 of 15 (73%)",
      "jack.front",
    )

    redone = "{start} jack.front check.front {end}"
    marked = report_of(
      wheel_sheet,
      ["late       lower.front: action 12, due before action 4 (jack.rear)"],
      "14 of 15 (93%)",
    )
    expect run_on("mark", wheel_check(), redone) == marked
    expect run_on("follow", wheel_check(), redone).stdout.ends_with(marked.stdout)
  })
}

const tyres = `
  procedure "Tyres"
  list wheel { front, middle, rear }
  step check for wheel marks 3
  step sound for wheel step damaged for wheel
  step photo step measure step report critical
  do { for each wheel { check, one of { sound, in order { damaged, photo, measure, report } } } }
  `

test "one tyre's report doesn't do for another's" with scenarios {
  with_tool(() => {
    front = "check.front damaged.front"
    middle = "check.middle damaged.middle photo measure report"
    rear = "check.rear sound.rear"
    stdout = lines([
      "Tyres",
      "",
      "extra      damaged.front: action 2 wasn't called for",
      "missed     report [critical]: called for by action 2 (damaged.front)",
      "missed     sound.front: due before action 3 (check.middle)",
      "",
      "Score: 13 of 16 (81%), pass mark 80%",
      "FAIL: critical step missed or out of turn: report",
    ])
    expect run_on("mark", tyres, "{front} {middle} {rear}")
      == CommandResult { exit_code: 1, stdout }
    expect run_on("mark", tyres, "{middle} {front} {rear}").stdout.ends_with("turn: report\n")
  })
}

const covers = `
  procedure "Covers"
  pass 70%
  step fan step stop_fan step open_fan step pump step stop_pump step open_pump
  step inspect step clean step refit critical
  do {
    fan, optional { stop_fan, open_fan, inspect, clean, refit }
    pump, optional { stop_pump, open_pump, inspect, clean, refit }
  }
  `

test "refitting one cover doesn't do for another" with scenarios {
  with_tool(() => {
    stdout = lines([
      "Covers",
      "",
      "premature  open_fan: action 2, ahead of stop_fan",
      "missed     refit [critical]: called for by action 2 (open_fan)",
      "",
      "Score: 6 of 8 (75%), pass mark 70%",
      "FAIL: critical step missed or out of turn: refit",
    ])
    expect run_on("mark", covers, "fan open_fan pump stop_pump open_pump inspect clean refit")
      == CommandResult { exit_code: 1, stdout }
  })
}

test "a hitch that was checked isn't missed, whichever check came first" with scenarios {
  with_tool(() => {
    source = `
      procedure "Trailer"
      step truck marks 20 step hitch critical step lights step chains step tyres step load
      do { truck, optional { any order { hitch, lights, chains, tyres, load } } }
      `
    stdout = lines([
      "Trailer",
      "",
      "extra      hitch [critical]: action 2 wasn't called for",
      "extra      lights: action 3 wasn't called for",
      "",
      "Score: 20 of 22 (90%), pass mark 80%",
      "PASS",
    ])
    expect run_on("mark", source, "truck hitch lights") == CommandResult { stdout }
    expect run_on("mark", source, "truck lights hitch").stdout
      .ends_with("(90%), pass mark 80%\nPASS\n")
  })
}
