// These tests run the real main on a simulated machine.
import server/scenarios { CommandResult, check_all_or_nothing, read_file, run_command, write_file }

const flat_gray = "P3\n18 18\n255\n" + "128 128 128 128 128 128 128 128 128\n".repeat(108)

fn with_tool(scene: fn()) {
  scenarios.run(main, autostart: false, files: [("in.ppm", flat_gray.bytes)], scene)
}

fn refusal(exit_code: u8, message: Str) -> CommandResult {
  CommandResult { exit_code, stderr: "film-grain: {message}\n" }
}

test "saves a copy" with scenarios {
  with_tool(() => {
    expect run_command("in.ppm -o out.ppm") == CommandResult {}
    expect read_file("out.ppm") == flat_gray
  })
}

test "a photo that's missing or invalid is reported, and nothing is saved" with scenarios {
  with_tool(() => {
    write_file("short.ppm", "P3 2 1 255 0 0 0")
    expect run_command("x -o out.ppm") == refusal(2, "\"x\": no such file or folder")
    expect run_command("short.ppm -o out.ppm")
      == refusal(1, "short.ppm: it has too few pixels for its width and height")
    expect read_file("out.ppm") is none
  })
}

test "the original is never overwritten" with scenarios {
  with_tool(() => {
    expect run_command("in.ppm -o ./in.ppm") == refusal(2, "--out names the input photo")
    expect read_file("in.ppm") == flat_gray
  })
}

test "whatever fails, the output is the old file or the whole new one" with scenarios {
  with_tool(() => {
    write_file("out.ppm", "an earlier result")
    check_all_or_nothing("in.ppm -o out.ppm")
  })
}
