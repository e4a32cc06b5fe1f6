// These tests run the real main on a simulated machine.
import server/scenarios { CommandResult, run_command, write_file }

const parlor: Str = embed "../examples/parlor.design"

fn with_tool(scene: fn()) {
  scenarios.run(main, autostart: false, files: [("parlor", parlor)], scene)
}

fn refusal(exit_code: u8, message: Str) -> CommandResult {
  CommandResult { exit_code, stderr: "organ: {message}\n" }
}

test "tune prints a row for each pitch" with scenarios {
  with_tool(() => {
    ran = run_command("tune parlor")
    rows = ran.stdout.lines()
    expect ran.exit_code == 0 and rows.size == 98
    expect rows[0] == "note  driver  driven  wheel  target Hz  actual Hz   cents"
    expect rows[1] == "C1        85     104      2     32.703     32.692  -0.576"
    expect rows[46] == "A4        88      64     16    440.000    440.000   0.000"
    expect rows[97] == "worst error -0.707 cents at G#1, mean 0.293"
  })
}

test "a design that can't be used" with scenarios {
  with_tool(() => {
    write_file("bad", "gears 3\nshaft fast\n")
    expect run_command("tune bad")
      == refusal(1, "bad:2: expected 1 to 60000 whole turns a minute, but found \"fast\"")
    write_file("bad", "gears 3\n")
    expect run_command("tune bad") == refusal(1, "bad: no wheels are listed")
    expect run_command("tune x") == refusal(2, "\"x\": no such file or folder")
  })
}
