// These tests run the real main on a simulated machine.
import server/scenarios { CommandResult, run_command }
import ./samples

fn at_desk(scene: fn()) {
  codes = samples.codes_text()
  broken = codes.replace(`"C2"`, `"C1"`)
  scenarios.run(main, autostart: false, files: [("codes", codes), ("broken", broken)], scene)
}

test "a codes file that's missing or wrong stops the program" with scenarios {
  at_desk(() => {
    expect run_command("absent")
      == CommandResult { exit_code: 2, stderr: "intake: \"absent\": no such file or folder\n" }
    expect run_command("broken") == CommandResult {
      exit_code: 2,
      stderr: "intake: the codes file: code C1: it's listed twice\n",
    }
  })
}
