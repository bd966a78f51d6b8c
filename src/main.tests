// These tests run the real main on a simulated machine.
import server/scenarios { CommandResult, run_command }

fn with_tool(scene: fn()) { scenarios.run(main, autostart: false, scene) }

fn refusal(exit_code: u8, message: Str) -> CommandResult {
  CommandResult { exit_code, stderr: "fishrim: {message}\n" }
}

test "counts that aren't hyperbolic are refused, with the reason" with scenarios {
  with_tool(() => {
    flat = "they tile a flat plane and never shrink, so raise one of the counts"
    expect run_command("-p 4 -q 4") == refusal(2, "can't draw 4-sided tiles, 4 to a corner: {flat}")
    expect run_command("--sides 5 --meet 3").stderr.contains("sphere")
    expect run_command("--sides 2").stderr.contains("at least 3 sides")
    expect run_command("--meet 1001").stderr.contains("above 1,000")
    expect run_command("--sides 7 --meet 3").exit_code == 0
  })
}
