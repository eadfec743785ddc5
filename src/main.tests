// These tests run the real main on a simulated machine.
import server/scenarios { CommandResult, run_command, write_file }

fn with_lab(story: fn()) { scenarios.run(main, autostart: false, story) }

fn refusal(message: Str) -> CommandResult {
  CommandResult { exit_code: 2, stderr: "demag: {message}\n" }
}

test "a file of plans is checked" with scenarios {
  with_lab(() => {
    expect run_command("plans.csv") == refusal(`"plans.csv": no such file or folder`)

    write_file("plans.csv", "specimen,steps\nA,200 100\n")
    expect run_command("plans.csv")
      == refusal("line 2: each step has to be hotter than the one before")

    write_file("plans.csv", "specimen,steps\nA,100 200\n")
    expect run_command("plans.csv") == CommandResult { stdout: "1 plan\n" }
  })
}
