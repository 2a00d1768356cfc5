// These tests run the real main on a simulated machine. Those on the rules of marking are in
// command/, by subject.
import server/scenarios { CommandResult, run_command, start_command, write_file }
import ./command/reports { lines }
import ./command/samples { haul_truck }

const ute = """
  procedure "Ute"
  pass 60%
  step chock "Chock the wheels" critical
  step oil "Check the oil" marks 2
  step tyres
  step start "Start the engine"
  step sign
  do \{ chock, any order \{ oil, tyres }, start, sign }
  """

pub fn with_tool(scene: fn()) {
  files = [("ute", ute), ("broken", "procedure \"B\"\ndo \{ oil }")]
  scenarios.run(main, autostart: false, files: files.map(x => (x.0, x.1.bytes)), scene)
}

// Runs the command on the procedure, with actions that are separated by spaces.
pub fn run_on(command: Str, source: Str, actions: Str) -> CommandResult {
  write_file("procedure", source)
  run_command("{command} procedure", input: actions.replace(" ", "\n"))
}

test "check sums up a procedure, or says where it's wrong" with scenarios {
  with_tool(() => {
    expect run_command("check ute")
      == CommandResult { stdout: "ok: 5 steps, 1 critical, pass mark 60%\n" }
    expect run_command("check broken")
      == CommandResult { exit_code: 2, stderr: "assess: broken:2:6: oil isn't a declared step\n" }
    expect run_command("check x")
      == CommandResult { exit_code: 2, stderr: "assess: x: no such file or folder\n" }
    expect run_command("--help").stdout.contains("usage")
  })
}

test "mark passes an allowed order, whatever its blank lines and comments" with scenarios {
  with_tool(() => {
    write_file("log", "# Sam, Tuesday\r\nchock\r\n\r\n  tyres  # all four\r\noil\r\nstart\r\nsign")
    stdout = lines(["Ute", "", "No mistakes.", "", "Score: 6 of 6 (100%), pass mark 60%", "PASS"])
    expect run_command("mark ute log") == CommandResult { stdout }
  })
}

test "mark reports each mistake, and fails a low score" with scenarios {
  with_tool(() => {
    stdout = lines([
      "Ute",
      "",
      `extra      chock "Chock the wheels" [critical]: action 2 wasn't called for`,
      "unknown    smoke: action 3 isn't in the procedure",
      `missed     oil "Check the oil": due before action 4 (start)`,
      "late       tyres: action 6, due before action 4 (start)",
      "",
      "Score: 2 of 7 (28%), pass mark 60%",
      "FAIL: below the pass mark",
    ])
    expect run_command("mark ute", input: "chock\nchock\nsmoke\nstart\nsign\ntyres\n")
      == CommandResult { exit_code: 1, stdout }
  })
}

test "mark fails a good score that jumped a critical step" with scenarios {
  with_tool(() => {
    stdout = lines([
      "Ute",
      "",
      "premature  tyres: action 1, ahead of chock",
      "missed     sign: due by the end",
      "",
      "Score: 4 of 6 (66%), pass mark 60%",
      "FAIL: critical step missed or out of turn: chock",
    ])
    expect run_command("mark ute", input: "tyres\nchock\noil\nstart\n")
      == CommandResult { exit_code: 1, stdout }
  })
}

test "follow advises after each action, and ends as mark does" with scenarios {
  with_tool(() => {
    input = "chock\ntyres\nstart\nsmoke\nchock\nsign\n"
    advice = lines([
      "   next: chock",
      "1. chock: ok",
      "   next: oil, tyres",
      "2. tyres: ok",
      "   next: oil",
      "3. start: premature, ahead of oil",
      "   next: oil, sign",
      "4. smoke: not in the procedure",
      "   next: oil, sign",
      "5. chock: not called for",
      "   next: oil, sign",
      "6. sign: ok",
      "   next: (finish)",
      "",
    ])
    marked = run_command("mark ute", input: input)
    expect run_command("follow ute", input: input)
      == CommandResult { ..marked, stdout: advice + marked.stdout }
    expect run_command("follow ute --remaining", input: "chock\noil\n").stdout
      .contains("   left: tyres, start, sign\n")
  })
}

test "after a premature step, follow shows the work both with it and without it" with scenarios {
  with_tool(() => {
    source = `
      procedure "Cab"
      pass 50%
      step belt step seat step mirrors step wipers step radio step horn step start step sign
      do { belt, seat, mirrors, wipers, radio, horn, start, sign }
      `
    stdout = lines([
      "   next: belt",
      "   left: belt, seat, mirrors, wipers, radio, horn, start, sign",
      "1. start: premature, ahead of belt, seat, mirrors, wipers, radio and 1 more",
      "   next: belt, sign",
      "   left: belt, seat, mirrors, wipers, radio, horn, start, sign",
      "     or: sign",
      "2. belt: ok",
      "   next: seat",
      "   left: seat, mirrors, wipers, radio, horn, start, sign",
      "3. seat: ok",
      "   next: mirrors",
      "   left: mirrors, wipers, radio, horn, start, sign",
      "4. mirrors: ok",
      "   next: wipers",
      "   left: wipers, radio, horn, start, sign",
      "5. wipers: ok",
      "   next: radio",
      "   left: radio, horn, start, sign",
      "6. radio: ok",
      "   next: horn",
      "   left: horn, start, sign",
      "7. horn: ok",
      "   next: start, sign",
      "   left: start, sign",
      "     or: sign",
      "",
      "Cab",
      "",
      "premature  start: action 1, ahead of belt, seat, mirrors, wipers, radio and 1 more",
      "missed     sign: due by the end",
      "",
      "Score: 6 of 8 (75%), pass mark 50%",
      "PASS",
    ])
    expect run_on("follow --remaining", source, "start belt seat mirrors wipers radio horn")
      == CommandResult { stdout }
  })
}

const readme: Str = embed "../README.md"
const sam: Str = embed "../examples/sam.actions"

test "the example in README.md runs as it's shown" with scenarios {
  with_tool(() => {
    write_file("examples/haul-truck.procedure", haul_truck)
    write_file("examples/sam.actions", sam)
    command = "mark examples/haul-truck.procedure examples/sam.actions"
    marked = run_command(command)
    shown = readme.replace("\n    ", "\n")
    expect shown.contains("out/assess {command}\n") and shown.contains(":\n\n{marked.stdout}\n")
    expect marked.exit_code == 1
  })
}

test "actions that can't be read get no verdict" with scenarios {
  with_tool(() => {
    write_file("utf16", [0xff, 0xfe, 'a', 0])
    expect run_command("mark ute utf16")
      == CommandResult { exit_code: 2, stderr: "assess: the actions aren't UTF-8 text\n" }
    expect run_command("mark ute x")
      == CommandResult { exit_code: 2, stderr: "assess: x: no such file or folder\n" }
  })
}

test "an action can't send the terminal a command" with scenarios {
  with_tool(() => {
    expect not run_command("mark ute", input: "\u{1b}[2J\n").stdout.contains("\u{1b}")
  })
}

test "a reader that goes away ends the tool with 141" with scenarios {
  with_tool(() => {
    process = start_command("check ute")
    process.close_output()
    expect process.wait_for_exit(1m) == 141
  })
}
