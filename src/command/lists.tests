// The command on procedures with lists, and on things that an event finds unfinished.
import server/scenarios { CommandResult }
import ../main { run_on, with_tool }
import ./reports { Sheet, full_marks, lines, report_of }
import ./samples { front_wheel, rear_wheel, wheel_check, wheel_sheet }

test "follow and check count a block's copies" with scenarios {
  with_tool(() => {
    source = `
      procedure "Spot check"
      list side { left, right }
      list wheel { front, rear, spare }
      step mirror for side step lamp for side step pressure marks 2 for wheel step list
      do {
        for each side in order { any order { lamp, mirror } }
        for one wheel { pressure }
        list
      }
      `
    advice = lines([
      "   next: mirror.left, lamp.left",
      "1. lamp.left: ok",
      "   next: mirror.left",
      "2. mirror.left: ok",
      "   next: mirror.right, lamp.right",
      "3. mirror.right: ok",
      "   next: lamp.right",
      "4. lamp.right: ok",
      "   next: pressure.front, pressure.rear, pressure.spare",
      "5. pressure.spare: ok",
      "   next: list",
      "6. list: ok",
      "   next: (finish)",
      "",
    ])
    actions = "lamp.left mirror.left mirror.right lamp.right pressure.spare list"
    expect run_on("follow", source, actions)
      == CommandResult { stdout: advice + full_marks(Sheet { title: "Spot check" }, 7).stdout }
    expect run_on("follow --remaining", source, actions).stdout
      .contains(`left: one of { pressure.front, pressure.rear, pressure.spare }, list`)
    expect run_on("check", source, "").stdout == "ok: 8 steps, 0 critical, pass mark 80%\n"
  })
}

test "one tyre doesn't earn another's marks" with scenarios {
  with_tool(() => {
    source = `
      procedure "Walk round"
      list wheel { front_left, rear_left, rear_right, front_right }
      step chock critical step tyre "Check the tyre" for wheel marks 2 step sign
      do { chock, for each wheel { tyre }, sign }
      `
    stdout = lines([
      "Walk round",
      "",
      `extra      tyre.front_right "Check the tyre": action 3 wasn't called for`,
      "unknown    tyre: action 4 doesn't say which wheel",
      "unknown    tyre.spare: action 5 isn't in the procedure",
      `missed     tyre.rear_left "Check the tyre": due before action 7 (sign)`,
      `missed     tyre.rear_right "Check the tyre": due before action 7 (sign)`,
      "",
      "Score: 4 of 12 (33%), pass mark 80%",
      "FAIL: below the pass mark",
    ])
    actions = "chock tyre.front_right tyre.front_right tyre tyre.spare tyre.front_left sign"
    expect run_on("mark", source, actions) == CommandResult { exit_code: 1, stdout }
  })
}

test "an action that doesn't say which thing is never guessed at" with scenarios {
  with_tool(() => {
    source = `procedure "Spare" list wheel { rear } step tyre for wheel do { tyre.rear }`
    stdout = lines([
      "   next: tyre.rear",
      "1. tyre: doesn't say which wheel",
      "   next: tyre.rear",
      "2. tyre.spare: not in the procedure",
      "   next: tyre.rear",
      "",
      "Spare",
      "",
      "unknown    tyre: action 1 doesn't say which wheel",
      "unknown    tyre.spare: action 2 isn't in the procedure",
      "missed     tyre.rear: due by the end",
      "",
      "Score: 0 of 3 (0%), pass mark 80%",
      "FAIL: below the pass mark",
    ])
    expect run_on("follow", source, "tyre tyre.spare") == CommandResult { exit_code: 1, stdout }
  })
}

test "jacking one wheel doesn't stand in for jacking another" with scenarios {
  with_tool(() => {
    actions = "isolate {rear_wheel} jack.rear check.middle lower.middle {front_wheel} remove_tag"
    expect run_on("mark", wheel_check(), actions) == report_of(
      wheel_sheet,
      [
        `extra      jack.rear "Jack it up" [critical]: action 5 wasn't called for`,
        `missed     jack.middle "Jack it up" [critical]: due before action 6 (check.middle)`,
      ],
      "12 of 14 (85%)",
      "jack.middle",
    )
  })
}

test "follow advises redoing just the unfinished wheels" with scenarios {
  with_tool(() => {
    moves: List<(Text, Text)> = [
      ("isolate", "jack.front, jack.middle, jack.rear"),
      ("jack.front", "jack.middle, jack.rear, check.front"),
      ("check.front", "jack.middle, jack.rear, lower.front"),
      ("lower.front", "jack.middle, jack.rear"),
      ("jack.rear", "jack.middle, check.rear"),
      ("check.rear", "jack.middle, lower.rear"),
      ("jack.middle", "check.middle, lower.rear"),
      ("siren", "shelter"),
      ("shelter", "isolate"),
      ("isolate", "jack.middle, jack.rear"),
      ("jack.rear", "check.rear"),
      ("check.rear", "jack.middle"),
      ("jack.middle", "check.middle, lower.rear"),
      ("check.middle", "lower.middle, lower.rear"),
      ("lower.rear", "lower.middle"),
      ("lower.middle", "remove_tag"),
      ("remove_tag", "(finish)"),
    ]

    var advice = "   next: isolate\n"
    for at, (action, next) in moves {
      remark = if action == "siren" { "interruption" } else { "ok" }
      advice.add("{at + 1}. {action}: {remark}\n   next: {next}\n")
    }

    (source, actions) = (wheel_check("interleaved"), moves.map(move => move.0[..]).join(" "))
    expect run_on("follow", source, actions)
      == CommandResult { stdout: "{advice}\n{full_marks(wheel_sheet, 15).stdout}" }
    expect run_on("follow --remaining", source, actions).stdout
      .contains(`shelter, isolate, any order { jack.middle, in order { jack.rear, check.rear } }`)
  })
}

test "a wheel that was interrupted owes its redo, unless the trainee moves on" with scenarios {
  with_tool(() => {
    start = "isolate {front_wheel} jack.middle check.middle siren shelter isolate"
    expect run_on("mark", wheel_check(), "{start} lower.middle {rear_wheel} remove_tag")
      == report_of(
        wheel_sheet,
        [
          `missed     jack.middle "Jack it up" [critical]: due before action 10 (lower.middle)`,
          "missed     check.middle: due before action 10 (lower.middle)",
        ],
        "12 of 15 (80%)",
        "jack.middle",
      )
    expect run_on("mark", wheel_check(), "{start} {rear_wheel} remove_tag") == report_of(
      wheel_sheet,
      ["missed     lower.middle: due before action 7 (siren)"],
      "14 of 15 (93%)",
    )
  })
}

test "follow advises the redo of a wheel that's left, but reports as mark does" with scenarios {
  with_tool(() => {
    actions = "isolate {front_wheel} jack.middle check.middle siren shelter isolate {rear_wheel}"
    marked = report_of(
      wheel_sheet,
      [
        "missed     lower.middle: due before action 7 (siren)",
        "missed     remove_tag: due by the end",
      ],
      "13 of 15 (86%)",
    )
    expect run_on("mark", wheel_check(), actions) == marked

    followed = run_on("follow", wheel_check(), actions)
    expect followed.stdout.contains("9. isolate: ok\n   next: jack.middle\n")
    expect followed.stdout.ends_with(marked.stdout) and followed.exit_code == 0
  })
}

test "going back to a wheel after the siren owes its redo, whatever came between" with scenarios {
  with_tool(() => {
    start = "isolate jack.front check.front {rear_wheel} siren shelter isolate"
    end = "lower.front jack.middle check.middle lower.middle remove_tag"
    expect run_on("mark", wheel_check(), "{start} {end}") == report_of(
      wheel_sheet,
      [
        `missed     jack.front "Jack it up" [critical]: due before action 10 (lower.front)`,
        "missed     check.front: due before action 10 (lower.front)",
        "late       lower.front: action 10, due before action 4 (jack.rear)",
      ],
      "11 of 15 (73%)",
      "jack.front",
    )

    redone = "{start} jack.front check.front {end}"
    marked = report_of(
      wheel_sheet,
      ["late       lower.front: action 12, due before action 4 (jack.rear)"],
      "14 of 15 (93%)",
    )
    expect run_on("mark", wheel_check(), redone) == marked
    expect run_on("follow", wheel_check(), redone).stdout.ends_with(marked.stdout)
  })
}

const front_and_rear = wheel_check(wheels: "front, rear").replace(` "Jack it up"`, "")

test "check counts neither a redo nor a list among the steps" with scenarios {
  with_tool(() => {
    expect run_on("check", front_and_rear, "")
      == CommandResult { stdout: "ok: 9 steps, 4 critical, pass mark 70%\n" }
  })
}

test "a wheel that was left keeps its block under way after the last step" with scenarios {
  with_tool(() => {
    start = "isolate jack.front check.front {rear_wheel} remove_tag"
    expect run_on("mark", front_and_rear, "{start} siren shelter isolate lower.front") == report_of(
      wheel_sheet,
      [
        "missed     jack.front [critical]: due before action 11 (lower.front)",
        "missed     check.front: due before action 11 (lower.front)",
        "late       lower.front: action 11, due before action 4 (jack.rear)",
      ],
      "7 of 11 (63%)",
      "jack.front",
    )
  })
}

test "follow's remark may blame a redo that the report excuses" with scenarios {
  with_tool(() => {
    advice = lines([
      "   next: isolate",
      "1. isolate: ok",
      "   next: jack.front, jack.rear",
      "2. jack.rear: ok",
      "   next: check.rear",
      "3. check.rear: ok",
      "   next: lower.rear",
      "4. lower.rear: ok",
      "   next: jack.front",
      "5. jack.front: ok",
      "   next: check.front",
      "6. check.front: ok",
      "   next: lower.front",
      "7. siren: interruption",
      "   next: shelter",
      "8. shelter: ok",
      "   next: isolate",
      "9. isolate: ok",
      "   next: jack.front",
      "10. remove_tag: premature, ahead of jack.front, check.front, lower.front",
      "   next: jack.front, (finish)",
      "",
    ])
    marked = report_of(
      wheel_sheet,
      ["missed     lower.front: due before action 7 (siren)"],
      "10 of 11 (90%)",
    )
    actions = "isolate {rear_wheel} jack.front check.front siren shelter isolate remove_tag"
    expect run_on("follow", front_and_rear, actions)
      == CommandResult { stdout: advice + marked.stdout }
  })
}
