// These tests run the real main on a simulated machine.
import server/scenarios {
  CommandResult, check_all_or_nothing, read_file, read_file_bytes, run_command, write_file,
}
import ./samples

const flat_gray = "P3\n18 18\n255\n" + "128 128 128 128 128 128 128 128 128\n".repeat(108)

fn with_tool(scene: fn()) {
  scenarios.run(main, autostart: false, files: [("in.ppm", flat_gray.bytes)], scene)
}

fn refusal(exit_code: u8, message: Str) -> CommandResult {
  CommandResult { exit_code, stderr: "film-grain: {message}\n" }
}

fn success(side: Int) -> CommandResult {
  CommandResult {
    stdout: "largest shift in a region's mean: 0.000 levels ({side}x{side} regions)\n",
  }
}

test "adds grain, and prints the largest shift" with scenarios {
  with_tool(() => {
    expect run_command("in.ppm -o out.ppm") == success(16)
    saved = read_file("out.ppm") else panic("nothing was saved")
    expect saved.starts_with("P3\n18 18\n255\n") and saved != flat_gray

    expect run_command("in.ppm -o out.ppm --strength 0") == success(16)
    expect read_file("out.ppm") == flat_gray
  })
}

test "every option reaches the grain, and a raw photo stays raw" with scenarios {
  photo = samples.speckled(30, 26, 1000, 1)
  film = Film {
    size: 3.0,
    strength: 12.5,
    curve: Curve { shadows: 10.0, midtones: 50.0, highlights: 90.0 },
    seed: 7,
  }

  with_tool(() => {
    write_file("raw.ppm", ppm.encode(:raw, photo))
    expect run_command("raw.ppm -o out.ppm --size 3 --strength 12.5 --curve 10,50,90 --seed 7")
      == success(24)
    expect read_file_bytes("out.ppm") == ppm.encode(:raw, grain.add(photo, film))
  })
}

test "the defaults are those in README.md" with scenarios {
  ramp = samples.painted(32, 8, 65535, (x, _) => [u16(2000 * x); 3])
  with_tool(() => {
    write_file("ramp.ppm", ppm.encode(:raw, ramp))
    expect run_command("ramp.ppm -o default.ppm") == success(16)
    expect run_command("ramp.ppm -o named.ppm --size 2 --strength 4 --curve 60,100,40 --seed 0")
      == success(16)
    expect read_file_bytes("default.ppm") == read_file_bytes("named.ppm")
  })
}

// No run has a shift, so this is the only test in which the line can show one.
test "the printed shift is measured from the two photos" {
  before = samples.painted(4, 2, 255, (_, _) => [100; 3])
  after = samples.painted(4, 2, 255, (x, y) => if (x, y) == (3, 1) { [95; 3] } else { [100; 3] })
  expect shift_line(before, after, 2)
    == "largest shift in a region's mean: 1.250 levels (2x2 regions)"
}

test "an option that's out of range is refused by name" with scenarios {
  (option, value) = each(
    ("--size", "0.5"),
    ("--size", "inf"),
    ("--strength", "-1"),
    ("--strength", "101"),
    ("--strength", "NaN"),
    ("--curve", "1,2"),
    ("--seed", "-1"),
  )
  with_tool(() => {
    outcome = run_command("in.ppm -o out.ppm {option} {value}")
    expect outcome.exit_code == 2 and outcome.stderr.contains(option)
    expect read_file("out.ppm") is none
  })
}

test "a photo that can't be saved is reported, and no shift is printed" with scenarios {
  with_tool(() => {
    expect run_command("in.ppm -o no/out.ppm")
      == refusal(2, "\"no/out.ppm\": no such file or folder")
  })
}

test "a photo that's missing or invalid is reported, and nothing is saved" with scenarios {
  with_tool(() => {
    write_file("short.ppm", "P3 2 1 255 0 0 0")
    expect run_command("x -o out.ppm") == refusal(2, "\"x\": no such file or folder")
    expect run_command("short.ppm -o out.ppm")
      == refusal(1, "short.ppm: it has too few pixels for its width and height")
    expect read_file("out.ppm") is none
  })
}

test "the original is never overwritten" with scenarios {
  with_tool(() => {
    expect run_command("in.ppm -o ./in.ppm") == refusal(2, "--out names the input photo")
    expect read_file("in.ppm") == flat_gray
  })
}

test "whatever fails, the output is the old file or the whole new one" with scenarios {
  with_tool(() => {
    write_file("out.ppm", "an earlier result")
    check_all_or_nothing("in.ppm -o out.ppm")
  })
}
