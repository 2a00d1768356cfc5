// These tests run the real main on a simulated machine.
import server/scenarios { CommandResult, run_command, start_command }

const ute = """
  procedure "Ute"
  pass 60%
  step chock "Chock the wheels" critical
  step oil "Check the oil" marks 2
  step tyres
  step start "Start the engine"
  step sign
  do \{ chock, any order \{ oil, tyres }, start, sign }
  """

fn with_tool(scene: fn()) {
  files = [("ute", ute), ("broken", "procedure \"B\"\ndo \{ oil }")]
  scenarios.run(main, autostart: false, files: files.map(x => (x.0, x.1.bytes)), scene)
}

test "check sums up a procedure, or says where it's wrong" with scenarios {
  with_tool(() => {
    expect run_command("check ute")
      == CommandResult { stdout: "ok: 5 steps, 1 critical, pass mark 60%\n" }
    expect run_command("check broken")
      == CommandResult { exit_code: 2, stderr: "assess: broken:2:6: oil isn't a declared step\n" }
    expect run_command("check x")
      == CommandResult { exit_code: 2, stderr: "assess: x: no such file or folder\n" }
    expect run_command("--help").stdout.contains("usage")
  })
}

test "a reader that goes away ends the tool with 141" with scenarios {
  with_tool(() => {
    process = start_command("check ute")
    process.close_output()
    expect process.wait_for_exit(1m) == 141
  })
}
