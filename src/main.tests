// These tests run the real main on a simulated machine.
import server/scenarios { CommandResult, run_command, write_file }

const river = """
  date,hour,height_m,salt_g_per_l
  2027-02-01,22,1.00,0.5
  2027-02-01,23,1.20,0.5
  """

fn with_tool(scene: fn()) {
  scenarios.run(main, autostart: false, files: [("river.csv", river)], scene)
}

test "the plan is printed" with scenarios {
  with_tool(() => {
    expect run_command("river.csv")
      == CommandResult { stdout: "Water plan from 2027-02-01 22:00 to 2027-02-02 00:00\n" }
  })
}

test "a mistake in a file exits with 1, and a missing file with 2" with scenarios {
  with_tool(() => {
    write_file("empty.csv", "date,hour,height_m,salt_g_per_l\n")
    expect run_command("empty.csv")
      == CommandResult { exit_code: 1, stderr: "water-turns: empty.csv: there are no readings\n" }
    expect run_command("x")
      == CommandResult { exit_code: 2, stderr: "water-turns: x: no such file or folder\n" }
  })
}
