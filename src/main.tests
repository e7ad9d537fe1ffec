// These tests run the real main on a simulated machine.
import server/scenarios { CommandResult, run_command }
import ./samples { town_json }

fn with_tool(scene: fn()) {
  scenarios.run(
    main,
    autostart: false,
    files: [("town.json", town_json), ("bad.json", "[]")],
    scene,
  )
}

test "check says what's in a file" with scenarios {
  with_tool(() => {
    expect run_command("check town.json") == CommandResult {
      stdout: "30 desktops, 2 departments, 2 applications, 8 weeks from 2027-03-01\n",
    }
  })
}

test "play shows a run week by week" with scenarios {
  expected = """
    Careful: run 1 of seed 1

    Week of     On the new system         Moves  Rollbacks  Peak backlog  Hours lost  Notes
    2027-03-01  █████████···········  14     14          0             0          14
    2027-03-08  ████████████████████  30     16          0             0          16

    No faults were reported.

    Finish            2027-03-11
    Peak backlog      0
    Staff hours lost  30

    """
  with_tool(() => {
    expect run_command("play town.json --plan Careful") == CommandResult { stdout: expected }
  })
}

test "an unknown plan exits with 2, and lists the plans" with scenarios {
  with_tool(() => {
    expect run_command("play town.json --plan Slow") == CommandResult {
      exit_code: 2,
      stderr: "waves: there's no plan \"Slow\". The plans are \"Rush\", \"Careful\"\n",
    }
  })
}

test "a missing or invalid file exits with 2" with scenarios {
  with_tool(() => {
    expect run_command("check x")
      == CommandResult { exit_code: 2, stderr: "waves: x: no such file or folder\n" }
    expect run_command("check bad.json")
      == CommandResult { exit_code: 2, stderr: "waves: bad.json: must be an object\n" }
  })
}
