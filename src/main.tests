// These tests run the real main on a simulated machine.
import server/scenarios { CommandResult, run_command }
import ./samples { town_json }

fn with_tool(scene: fn()) {
  scenarios.run(
    main,
    autostart: false,
    files: [("town.json", town_json), ("bad.json", "[]")],
    scene,
  )
}

test "check says what's in a file" with scenarios {
  with_tool(() => {
    expect run_command("check town.json") == CommandResult {
      stdout: "30 desktops, 2 departments, 2 applications, 8 weeks from 2027-03-01\n",
    }
  })
}

test "a missing or invalid file exits with 2" with scenarios {
  with_tool(() => {
    expect run_command("check x")
      == CommandResult { exit_code: 2, stderr: "waves: x: no such file or folder\n" }
    expect run_command("check bad.json")
      == CommandResult { exit_code: 2, stderr: "waves: bad.json: must be an object\n" }
  })
}
