// These tests run the real main on a simulated machine.
import server/scenarios { CommandResult, run_command }

const flat_gray = "P3\n20 20\n255\n" + "128 128 128\n".repeat(400)

fn with_tool(scene: fn()) {
  files = [("in.ppm", flat_gray[..]), ("short.ppm", "P3 2 1 255 0 0 0")]
  scenarios.run(main, autostart: false, files: files.map(x => (x.0, x.1.bytes)), scene)
}

test "a file that's missing or invalid is reported" with scenarios {
  with_tool(() => {
    expect run_command("in.ppm") == CommandResult {}
    expect run_command("x")
      == CommandResult { exit_code: 2, stderr: "film-grain: \"x\": no such file or folder\n" }
    expect run_command("short.ppm") == CommandResult {
      exit_code: 1,
      stderr: "film-grain: short.ppm: it has too few pixels for its width and height\n",
    }
  })
}
