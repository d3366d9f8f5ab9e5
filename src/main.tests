// These tests run the real main on a simulated machine.
import server/scenarios {
  CommandResult, check_all_or_nothing, main_host, read_file, read_file_bytes, run_command,
  write_file,
}
import ./curve { Curve }
import ./grain { Film }
import ./image { Image, MaxValue }
import ./samples

const flat_gray = "P3\n18 18\n255\n" + "128 128 128 128 128 128 128 128 128\n".repeat(108)

const small_photo =
  "P3\n3 2\n255\n120 110 100 130 120 110 140 130 120\n90 90 90 128 128 128 200 190 180\n"

const feathered_mask =
  "P3\n3 2\n65535\n0 0 0 32768 32768 32768 65535 65535 65535\n0 0 0 65535 0 0 65535 65535 65535\n"

const hidden_name = ".out.ppm.b88b573d3106ee02.saving~"

// Every test starts with these files.
fn with_tool(scene: fn()) {
  scenarios.run(main, autostart: false, files: [("in.ppm", flat_gray.bytes)], () => {
    write_file("small.ppm", small_photo)
    write_file("feathered.ppm", feathered_mask)
    write_file("short.ppm", "P3 2 1 255 0 0 0")
    write_raw("checkers.ppm", samples.checkered(125, [(38, 2), (70, 5), (100, 1)]))
    scene()
  })
}

fn write_raw(path: Str, photo: Image) { write_file(path, ppm.encode(:raw, photo)) }

fn all_files() -> Map<Text, List<u8>> { main_host().edit_disk(disk => copy disk.files) }

fn saved_photo(path: Str) -> Image {
  ppm.decode(read_file_bytes(path) else panic("nothing was saved")).image
}

fn success(side: Int) -> CommandResult {
  CommandResult {
    stdout: "largest shift in a region's mean: 0.000 levels ({side}x{side} regions)\n",
  }
}

fn matched(settings: Str, side: Int) -> CommandResult {
  CommandResult { stdout: "matched: {settings}\n{success(side).stdout}" }
}

fn refusal(exit_code: u8, message: Str) -> CommandResult {
  CommandResult { exit_code, stderr: "film-grain: {message}\n" }
}

fn rename_first(name: Str) -> CommandResult {
  refusal(2, "{name}: it's the hidden file of an unfinished save, so rename that file first")
}

// The run has to end this way, and leave every file as it was.
fn expect_refused(arguments: Str, wanted: CommandResult) {
  before = all_files()
  expect run_command(arguments) == wanted
  expect all_files() == before
}

// ## Adding grain

test "adds grain, and prints the largest shift" with scenarios {
  with_tool(() => {
    expect run_command("in.ppm -o out.ppm") == success(16)
    saved = read_file("out.ppm") else panic("nothing was saved")
    expect saved.starts_with("P3\n18 18\n255\n") and saved != flat_gray

    expect run_command("in.ppm -o out.ppm --strength 0") == success(16)
    expect read_file("out.ppm") == flat_gray
  })
}

test "every option reaches the grain, and a raw photo stays raw" with scenarios {
  photo = samples.speckled(30, 26, 1000, 1)
  film = Film {
    size: 3.0,
    strength: 12.5,
    curve: Curve { shadows: 10.0, midtones: 50.0, highlights: 90.0 },
    seed: 7,
  }

  with_tool(() => {
    write_raw("raw.ppm", photo)
    expect run_command("raw.ppm -o out.ppm --size 3 --strength 12.5 --curve 10,50,90 --seed 7")
      == success(24)
    expect read_file_bytes("out.ppm") == ppm.encode(:raw, grain.add(photo, film))
  })
}

test "the defaults are those in README.md" with scenarios {
  ramp = samples.painted(32, 8, 65535, (x, _) => [u16(2000 * x); 3])
  with_tool(() => {
    write_raw("ramp.ppm", ramp)
    expect run_command("ramp.ppm -o default.ppm") == success(16)
    expect run_command("ramp.ppm -o named.ppm --size 2 --strength 4 --curve 60,100,40 --seed 0")
      == success(16)
    expect read_file_bytes("default.ppm") == read_file_bytes("named.ppm")
  })
}

const nine_tones = "P3\n3 3\n65535\n9000 8000 7000 20000 18000 16000 32768 32768 32768\n"
  + "40000 36000 30000 52000 50000 48000 65000 64000 63000\n"
  + "0 0 0 30000 20000 10000 65535 65535 65535\n"

// The owner's seeds have to keep their patterns, so these levels may never change.
test "a seed keeps its exact pattern" with scenarios {
  (options, wanted) = each(
    (
      "",
      "P3\n3 3\n65535\n6413 5363 4315 19687 17598 15512 33743 33693 33646\n"
        + "39543 35453 29367 50106 47944 45790 65295 64826 64332\n"
        + "0 0 0 33981 23891 13806 65535 65535 65535\n",
    ),
    (
      " --size 1.5 --strength 9 --curve 100,70,20 --seed 7 --mask mask.ppm",
      "P3\n3 3\n65535\n9000 8000 7000 18422 16442 14454 35128 35149 35163\n"
        + "40965 37004 31028 52142 50210 48254 64910 63748 62590\n"
        + "0 0 0 28201 18215 8279 65535 65535 65535\n",
    ),
  )
  with_tool(() => {
    write_file("photo.ppm", nine_tones)
    write_file("mask.ppm", "P3\n3 3\n4\n0 0 0 2 2 2 4 4 4\n4 4 4 4 4 4 4 4 4\n4 4 4 4 1 0 4 4 4\n")
    expect run_command("photo.ppm -o out.ppm{options}").exit_code == 0
    expect read_file("out.ppm") == wanted
  })
}

test "comments aren't copied to the new file" with scenarios {
  with_tool(() => {
    write_file(
      "photo.ppm",
      "P3 # a print\n4#wide\n1 65535\n65534 65520 65535 # the border\n"
        + "65407 65406 0 257 514 771 32896 32896 32896",
    )
    expect run_command("photo.ppm -o out.ppm --strength 0 --max-value 255").exit_code == 0
    expect read_file("out.ppm") == "P3\n4 1\n255\n254 254 255 254 254 0 1 2 3\n128 128 128\n"
  })
}

// ## --mask

test "only the pixels that the mask covers get grain" with scenarios {
  with_tool(() => {
    expect run_command("small.ppm -o done.ppm --mask feathered.ppm --size 3") == success(24)
    (before, after) = (saved_photo("small.ppm"), saved_photo("done.ppm"))
    expect after.rows.map(row => row[0]) == before.rows.map(row => row[0])
    expect after.rows != before.rows
  })
}

test "a mask that covers one pixel changes nothing" with scenarios {
  with_tool(() => {
    write_file("mask.ppm", "P3\n3 2\n1\n0 0 0 0 0 0 0 0 0\n0 0 0 1 1 1 0 0 0\n")
    expect run_command("small.ppm -o done.ppm --mask mask.ppm --strength 15") == success(16)
    expect read_file("done.ppm") == small_photo
  })
}

test "an all-white mask, in either form, gives the same file as none" with scenarios {
  white = ppm.encode(each(ppm.Form.all), samples.painted(18, 18, 300, (_, _) => [300; 3]))
  with_tool(() => {
    write_file("mask.ppm", white)
    expect run_command("in.ppm -o masked.ppm --mask mask.ppm") == success(16)
    expect run_command("in.ppm -o out.ppm") == success(16)
    expect read_file("masked.ppm") == read_file("out.ppm")
  })
}

test "the mask may be the photo itself" with scenarios {
  with_tool(() => {
    write_file("copy.ppm", flat_gray)
    expect run_command("in.ppm -o itself.ppm --mask in.ppm") == success(16)
    expect run_command("in.ppm -o out.ppm --mask copy.ppm") == success(16)
    expect read_file("itself.ppm") == read_file("out.ppm")
  })
}

test "a mask of another size is refused, with both sizes" with scenarios {
  (width, height) = each((2, 3), (3, 3), (4, 2), (3, 1))
  with_tool(() => {
    write_file("mask.ppm", ppm.encode(:plain, samples.painted(width, height, 1, (_, _) => [1; 3])))
    expect_refused(
      "small.ppm -o done.ppm --mask mask.ppm",
      refusal(1, "mask.ppm: the mask is {width}x{height}, but the photo is 3x2"),
    )
  })
}

// ## --match

test "an option that's given, even at its default, replaces just its own measurement"
    with scenarios {
  (given, printed, side) = each(
    ("--seed 1", "--size 1.0 --strength 4.00 --curve 40,100,20", 16),
    ("--size 2", "--strength 4.00 --curve 40,100,20", 16),
    ("--strength 4", "--size 1.0 --curve 40,100,20", 16),
    ("--curve 60,100,40", "--size 1.0 --strength 4.00", 16),
    ("--mask feathered.ppm --size 4 --strength 4", "--curve 40,100,20", 32),
    ("--size 3 --curve 1,2,3", "--strength 4.00", 24),
    ("--strength 9 --curve 60,100,40", "--size 1.0", 16),
  )
  with_tool(() => {
    expect run_command("small.ppm -o done.ppm --match checkers.ppm {given}")
      == matched(printed, side)
    expect run_command("small.ppm -o typed.ppm {printed} {given}") == success(side)
    expect read_file("done.ppm") == read_file("typed.ppm")
  })
}

test "a scan can match itself, past its detail, shading, color, clipping and edge" with scenarios {
  checkers = samples.checkered(125, [(70, 20), (50, 3), (70, 2), (100, 2), (38, 1), (38, 2)])
  mixed = samples.painted(162, 32, 125, (x, y) => {
    level = checkers.rows[y][x][1]
    match x / 32 {
      1 => [level + u16(x - 32); 3]
      3 => [105, level, 97]
      4 if (x, y) == (140, 9) => [level, level, 125]
      else => [level; 3]
    }
  })

  with_tool(() => {
    write_raw("scan.ppm", mixed)
    expect run_command("scan.ppm -o done.ppm --match scan.ppm --size 1")
      == matched("--strength 2.40 --curve 74,100,48", 16)
  })
}

test "typing the printed settings gives the very same file" with scenarios {
  size = each(1.3, 2.6, 5.9)
  ramp = samples.painted(96, 32, 65535, (x, _) => [u16(8000 + 500 * x); 3])
  grainy = grain.add(ramp, Film { size, strength: size, curve: curve.print_film, seed: 5 })
  with_tool(() => {
    write_raw("ramp.ppm", ramp)
    write_raw("scan.ppm", grainy)
    [settings, shift] = run_command("ramp.ppm -o done.ppm --match scan.ppm").stdout.lines()
      else panic("two lines are printed")
    expect run_command("ramp.ppm -o typed.ppm {settings.trim_prefix("matched: ")}")
      == CommandResult { stdout: "{shift}\n" }
    expect read_file_bytes("done.ppm") == read_file_bytes("typed.ppm")
  })
}

test "a scan with no grain is refused, even if the strength is given" with scenarios {
  (name, given) = (each("shaded.ppm", "in.ppm"), each("--seed 0", "--strength 4"))
  with_tool(() => {
    shaded = samples.painted(32, 32, 125, (x, y) => [u16(40 + x + y); 3])
    write_raw("shaded.ppm", shaded)
    expect_refused(
      "in.ppm -o out.ppm --match {name} {given}",
      refusal(1, "the scan has no grain to match"),
    )
  })
}

test "--match is refused if all three settings are given" with scenarios {
  with_tool(() => {
    outcome =
      run_command("in.ppm -o out.ppm --match checkers.ppm --size 2 --strength 4 --curve 60,100,40")
    expect outcome.exit_code == 2 and outcome.stdout == ""
    expect outcome.stderr.contains("--match has nothing to measure")
    expect read_file("out.ppm") is none
  })
}

test "a run that's refused prints no settings, though the scan has grain" with scenarios {
  with_tool(() => {
    expect_refused(
      "in.ppm -o out.ppm --match checkers.ppm --mask feathered.ppm",
      refusal(1, "feathered.ppm: the mask is 3x2, but the photo is 18x18"),
    )
    expect_refused(
      "in.ppm -o no/out.ppm --match checkers.ppm",
      refusal(2, "\"no/out.ppm\": no such file or folder"),
    )
  })
}

// ## --max-value

test "each channel is converted to the nearest level, and the file keeps its form" with scenarios {
  (photo, max_value, wanted) = each(
    (
      "P3\n3 2\n65535\n0 128 129 32767 32768 32896 1000 20000 50000\n"
        + "65535 65535 65535 60000 55000 48000 257 514 771\n",
      255,
      "P3\n3 2\n255\n0 0 1 127 128 128 4 78 195\n255 255 255 233 214 187 1 2 3\n",
    ),
    ("P3\n2 1\n100\n5 15 25 14 44 100\n", 10, "P3\n2 1\n10\n1 2 3 1 4 10\n"),
    ("P6\n2 1\n65535\nAABBCCa~b z~", 255, "P6\n2 1\n255\nABCabz"),
    ("P6\n1 1\n255\nABC", 256, "P6\n1 1\n256\n\0A\0B\0C"),
    ("P6\n1 1\n255\nABC", 65535, "P6\n1 1\n65535\nAABBCC"),
  )
  with_tool(() => {
    write_file("photo.ppm", photo)
    expect run_command("photo.ppm -o lab.ppm --max-value {max_value} --strength 0").exit_code == 0
    expect read_file("lab.ppm") == wanted
  })
}

test "grain is added first, in the photo's own levels" with scenarios {
  max_value: MaxValue = each(1, 255, 65535)
  with_tool(() => {
    write_raw("raw.ppm", samples.speckled(30, 26, 1000, 1))
    expect run_command("raw.ppm -o own.ppm") == success(16)
    expect run_command("raw.ppm -o lab.ppm --max-value {max_value}").exit_code == 0
    expect saved_photo("lab.ppm") == depth.convert(saved_photo("own.ppm"), max_value)
  })
}

test "where the mask is black, a pixel is only converted" with scenarios {
  with_tool(() => {
    write_file("photo.ppm", "P3\n3 1\n255\n120 110 100 1 128 200 0 64 255\n")
    write_file("mask.ppm", "P3\n3 1\n1\n0 0 0 0 0 0 0 0 0\n")
    outcome = run_command("photo.ppm -o lab.ppm --max-value 1023 --mask mask.ppm --strength 15")
    expect outcome.exit_code == 0
    expect read_file("lab.ppm") == "P3\n3 1\n1023\n481 441 401 4 514 802 0 257 1023\n"
  })
}

test "the shift is in the new file's levels" with scenarios {
  with_tool(() => {
    pixels = "501 501 501\n".repeat(16) + "304 403 502\n304 404 508\n"
    write_file("photo.ppm", "P3\n18 1\n1000\n{pixels}")
    expect run_command("photo.ppm -o lab.ppm --max-value 100 --strength 0") == CommandResult {
      stdout: "largest shift in a region's mean: 0.335 levels (16x16 regions)\n",
    }
  })
}

test "a highlight stays below the new maximum, and the shift counts what that costs"
    with scenarios {
  with_tool(() => {
    write_file("photo.ppm", "P3\n1 1\n65535\n65534 65534 65534\n")
    expect run_command("photo.ppm -o lab.ppm --max-value 255") == CommandResult {
      stdout: "largest shift in a region's mean: 0.996 levels (16x16 regions)\n",
    }

    expect read_file("lab.ppm") == "P3\n1 1\n255\n254 254 254\n"
  })
}

test "the photo's own maximum value changes nothing" with scenarios {
  with_tool(() => {
    write_file("photo.ppm", ppm.encode(:plain, samples.speckled(30, 26, 1000, 1)))
    expect run_command("photo.ppm -o own.ppm --max-value 1000 --size 3") == success(24)
    expect run_command("photo.ppm -o out.ppm --size 3") == success(24)
    expect read_file("own.ppm") == read_file("out.ppm")
  })
}

test "a scan is matched in its own levels, even if it's the photo" with scenarios {
  name = each("small.ppm", "checkers.ppm")
  with_tool(() => {
    outcome = run_command("{name} -o lab.ppm --match checkers.ppm --max-value 3")
    [settings, _] = outcome.stdout.lines() else panic("two lines are printed")
    expect settings == "matched: --size 1.0 --strength 4.00 --curve 40,100,20"
  })
}

// ## Wrong options, and files that can't be used

test "an option that's out of range is refused by name" with scenarios {
  (option, value) = each(
    ("--size", "0.5"),
    ("--size", "inf"),
    ("--strength", "-1"),
    ("--strength", "101"),
    ("--strength", "NaN"),
    ("--curve", "1,2"),
    ("--seed", "-1"),
    ("--max-value", "0"),
    ("--max-value", "65536"),
    ("--max-value", "-1"),
    ("--max-value", "255.5"),
    ("--max-value", "many"),
  )
  with_tool(() => {
    outcome = run_command("in.ppm -o out.ppm {option} {value}")
    expect outcome.exit_code == 2 and outcome.stderr.contains(option)
    expect read_file("out.ppm") is none
  })
}

test "a size that's too small, isn't a number or is missing is told what a size can be"
    with scenarios {
  with_tool(() => {
    expect_refused(
      "in.ppm -o out.ppm --size {each("0.5", "2,5", "nan")}",
      refusal(2, "--size: has to be a number of pixels, 1 or more (see --help)"),
    )
    expect_refused(
      "in.ppm -o out.ppm --size --seed 1",
      refusal(2, "--size needs a value after it: a number of pixels, 1 or more (see --help)"),
    )
  })
}

test "every size is either used, or refused with \"1 or more\"" with scenarios {
  joiner = each(" ", "=")
  with_tool(() => {
    for sign in ["", "-", "+"] {
      for start in ["0", "1", "2", ".", "inf", "nan", "x"] {
        for end in ["", ".5", ",5", "e-8", "e999", "px"] {
          size = "{sign}{start}{end}"
          outcome = run_command("small.ppm -o out.ppm --size{joiner}{size}")
          if size.to_float() is some(pixels) and pixels >= 1.0 {
            expect outcome.exit_code == 0
          } else {
            expect outcome.exit_code == 2 and outcome.stderr.contains("1 or more")
          }
        }
      }
    }
  })
}

test "a photo that's missing or invalid is reported, and nothing is saved" with scenarios {
  with_tool(() => {
    expect_refused("x -o out.ppm", refusal(2, "\"x\": no such file or folder"))
    expect_refused(
      "short.ppm -o out.ppm",
      refusal(1, "short.ppm: it has too few pixels for its width and height"),
    )
  })
}

test "a mask or a scan that's missing or invalid is named, and nothing is saved" with scenarios {
  option = each("--mask", "--match")
  with_tool(() => {
    expect_refused("in.ppm -o out.ppm {option} x", refusal(2, "\"x\": no such file or folder"))
    expect_refused(
      "in.ppm -o out.ppm {option} short.ppm",
      refusal(1, "short.ppm: it has too few pixels for its width and height"),
    )
  })
}

test "a photo that can't be saved is reported, and no shift is printed" with scenarios {
  with_tool(() => {
    expect_refused("in.ppm -o no/out.ppm", refusal(2, "\"no/out.ppm\": no such file or folder"))
  })
}

test "of several reasons to refuse, the first is given, and no file changes" with scenarios {
  (arguments, wanted) = each(
    (
      "in.ppm -o new.ppm --match in.ppm --size 2 --strength 4 --curve 60,100,40",
      refusal(
        2,
        "--match has nothing to measure if --size, --strength and --curve are all given (see --help)",
      ),
    ),
    ("in.ppm -o in.ppm --match {hidden_name}", rename_first(hidden_name)),
    ("in.ppm -o in.ppm --mask in.ppm", refusal(2, "--out names the input photo")),
    ("in.ppm -o small.ppm --match small.ppm --mask small.ppm", refusal(2, "--out names the mask")),
    (
      "in.ppm -o new.ppm --mask long.ppm",
      refusal(1, "long.ppm: it has more data than its width and height call for"),
    ),
    (
      "in.ppm -o new.ppm --mask small.ppm --match long.ppm",
      refusal(1, "small.ppm: the mask is 3x2, but the photo is 18x18"),
    ),
  )
  with_tool(() => {
    write_file(hidden_name, small_photo)
    write_file("long.ppm", "P6\n1 1\n255\nabc\n")
    expect_refused(arguments, wanted)
  })
}

// ## No file is lost

test "the original is never overwritten" with scenarios {
  with_tool(() => {
    expect_refused("in.ppm -o ./in.ppm", refusal(2, "--out names the input photo"))
  })
}

test "the mask and the scan are never overwritten" with scenarios {
  (option, what) = each(("--mask", "mask"), ("--match", "scan"))
  with_tool(() => {
    write_file("mine.ppm", flat_gray)
    expect_refused("in.ppm -o ./mine.ppm {option} mine.ppm", refusal(2, "--out names the {what}"))
  })
}

test "whatever fails, the output is the old file or the whole new one" with scenarios {
  with_tool(() => {
    write_file("out.ppm", "an earlier result")
    check_all_or_nothing("in.ppm -o out.ppm")
  })
}

test "the hidden file of an unfinished save is refused, and kept" with scenarios {
  inputs = each(hidden_name, "in.ppm --mask {hidden_name}")
  with_tool(() => {
    write_file(hidden_name, flat_gray)
    expect_refused("{inputs} -o out.ppm", rename_first(hidden_name))
  })
}

// The name comes from the library itself, so this also notices if that changes.
test "whatever a save leaves behind is refused as an input, and kept" with scenarios {
  inputs = each("", "in.ppm --mask", "in.ppm --match")
  with_tool(() => {
    known = all_files()
    var left_behind = 0
    for changes in 0..8 {
      // The disk fails from some point on, so the save can't clean up either.
      main_host().edit_disk(disk => { disk.failing_changes = [changes, 0, 0, 0, 0] })
      _ = run_command("in.ppm -o out.ppm")
      main_host().edit_disk(disk => disk.failing_changes.clear())

      for name in all_files().keys().filter(name => not known.has(name) and name != "out.ppm") {
        expect_refused("{inputs} {name} -o out.ppm".trim(), rename_first(name))
        left_behind += 1
      }
    }

    expect left_behind > 0
  })
}
