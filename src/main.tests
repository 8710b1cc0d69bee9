// These tests run the real main on a simulated machine.
import server/scenarios { CommandResult, run_command }

fn with_files(files: [(Str, [u8])], scene: fn()) {
  scenarios.run(main, autostart: false, files: files, scene)
}

fn refused(message: Str) -> CommandResult {
  CommandResult { exit_code: 2, stderr: "blindcheck: {message}\n" }
}

test "a policy that's missing or wrong is refused" with scenarios {
  with_files([("twice.json", `{"forbidden": ["a"], "decisions": ["a"]}`)], () => {
    expect run_command("-p none.json") == refused("none.json: no such file or folder")
    expect run_command("-p twice.json") == refused(`twice.json: "a" is listed twice`)
  })
}
