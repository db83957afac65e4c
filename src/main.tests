// These tests run the real main on a simulated machine.
import server/scenarios { CommandResult, run_command, write_file }
import ./samples

fn with_tool(scene: fn()) {
  scenarios.run(main, autostart: false, () => {
    write_file("riverside.json", samples.riverside_json)
    scene()
  })
}

fn refused(message: Str) -> CommandResult {
  CommandResult { exit_code: 2, stderr: "vouchers: {message}\n" }
}

test "a file that's missing or wrong is refused" with scenarios {
  with_tool(() => {
    expect run_command("riverside.json").exit_code == 0
    expect run_command("x") == refused(`"x": no such file or folder`)
    write_file("few.json", samples.riverside_json.replace("560", "400"))
    expect run_command("few.json")
      == refused("few.json: housed and searching add up to more than vouchers")
  })
}
