import cli
import io
import ./depth
import ./grain
import ./image { Image }
import ./mask { Mask }
import ./options { Options }
import ./places { stderr, stdout }
import ./ppm
import ./ppm_format as format
import ./regions { Side }
import ./retouch
import ./scan { Measured }
import ./summary

type InvalidFile { file: cli.File, problem: ppm.Problem }
type WrongMaskSize { file: cli.File, mask: (Int, Int), photo: (Int, Int) }

// Only `run` changes a file, and it's called once, so its claims cover the whole program.
claim never uses files except [files.read, run]
claim before run(_) { run never called }

// These are the rules about the new photo, of the bytes in the two files.
spec fn keeps_rules(read: [u8], saved: [u8], before: Image, after: Image, side: Side) -> Bool {
  format.contents(read).is_valid()
    and format.contents(read).is_photo(before)
    and format.contents(saved).is_valid()
    and format.contents(saved).is_photo(after)
    and format.contents(saved).magic == format.contents(read).magic
    and depth.is_unclipped(before, after)
    and depth.keeps_means(before, after, side)
    and if after.max_value == before.max_value { retouch.keeps_totals(before, after, side) }
}

// The mask is the picture in the file that --mask names, which may be the photo.
spec fn is_mask_asked_for(mask: Mask, options: Options, photo: Image) -> Bool {
  if options.mask is some(file) {
    mask is :painted(painting)
      and ((painting == photo and io.is_same_file(file.path(), options.input.path()) returned true)
        or any io.read(path, _) returned read {
          path == file.path() and format.contents(read).is_photo(painting)
        })
  } else {
    mask is :everywhere
  }
}

// The caller passes the path too, since the limits can't tell which option `file` came from.
fn read_ppm(file: cli.File, path: Path) -> ppm.File {
  ppm.decode(io.read(path)) catch ppm.Problem(problem) { fail InvalidFile { file, problem } }
}

// A file that's the photo itself isn't read again, since a pipe can only be read once.
fn read_image(file: cli.File, path: Path, input: Path, photo: Image) -> Image {
  if io.is_same_file(path, input) { photo } else { read_ppm(file, path).image }
}

fn read_mask(options: Options, photo: Image) -> Mask {
  file = options.mask else return :everywhere
  painting = read_image(file, file.path(), options.input.path(), photo)
  if (painting.width, painting.height) != (photo.width, photo.height) {
    fail WrongMaskSize {
      file,
      mask: (painting.width, painting.height),
      photo: (photo.width, photo.height),
    }
  }

  :painted(painting)
}

// A scan that's the mask itself isn't read again either.
fn measure_scan(options: Options, photo: Image, mask: Mask) -> Measured? {
  file = try options.scan
  if options.mask is some(mask_file)
      and mask is :painted(painting)
      and io.is_same_file(file.path(), mask_file.path()) {
    return scan.measure(painting)
  }

  scan.measure(read_image(file, file.path(), options.input.path(), photo))
}

fn run(options: Options) {
  claim never uses files except [files.read, io.save]
  claim io.save.calls.size <= 1

  claim before io.save(path, _, _) { places.may_save_to(path, options) }

  // A save removes the hidden file that an earlier one left, so it never reads such a file.
  claim before io.read(path, _) { places.is_unfinished_save(path) returned false }

  // A pipe can only be read once, so it never reads a file that it has read under any name.
  claim before io.read(path, _) {
    every io.read(earlier, _) returned _ { io.is_same_file(path, earlier) returned false }
  }

  // What's saved is the input's photo with grain, at the maximum value that's asked for, and it
  // keeps the rules. At the photo's own maximum value, converting changes nothing.
  claim before io.save(_, saved, _) {
    any io.read(path, _) returned read {
      path == options.input.path() and any grain.add(before, film) returned grainy {
        any depth.convert(_, _) returned after {
          after.max_value == (options.max_value else before.max_value)
            and depth.is_converted(grainy, after)
            and (after.max_value != before.max_value or after == grainy)
            and keeps_rules(read, saved, before, after, film.region_side())
        }
      }
    }
  }

  // It gets no grain wherever the picture in the mask's file is black, and is only converted.
  claim before io.save(_, _, _) {
    any grain.add(before, _, mask) returned _ {
      any depth.convert(_, _) returned after {
        is_mask_asked_for(mask, options, before)
          and depth.only_converts_uncovered(before, after, mask)
      }
    }
  }

  // The summary is printed after the save, to a stream that doesn't lead to the new photo.
  claim grain.add.calls.size <= 1
  claim depth.convert.calls.size <= 1
  claim never uses Stdout except [Console.print]
  claim before Console.print(lines) { summary.may_print(lines, stdout, options) }
  claim before io.print_error(lines) { summary.may_print(lines, stderr, options) }
  claim if succeeds { summary.is_printed_where_possible(options) }

  destination = places.check(options)
  original = read_ppm(options.input, options.input.path())
  mask = read_mask(options, original.image)
  film = options.film(measure_scan(options, original.image, mask))
  grainy = grain.add(original.image, film, mask)
  spec unconverted = grainy
  converted = depth.convert(grainy, options.max_value else original.image.max_value)
  proof depth.keeps_rules(original.image, unconverted, converted, film.region_side(), mask)
  io.save(options.out.path(), ppm.encode(original.form, converted))
  summary.print(summary.text(options, film, original.image, converted), destination)
}

fn main() -> u8 {
  run(options.read()) catch e {
    return match e {
      cli.Error(refusal) => cli.report(refusal)
      InvalidFile { file, problem } => io.report(1, "film-grain: {file}: {problem.message}")
      WrongMaskSize { file, mask, photo } => io.report(
        1,
        "film-grain: {file}: the mask is {mask.0}x{mask.1}, but the photo is {photo.0}x{photo.1}",
      )
      scan.NoGrain(_) => io.report(1, "film-grain: the scan has no grain to match")
      places.WouldOverwrite { role } => io.report(2, "film-grain: --out names {role.what}")
      places.OpenDescriptor(_) => io.report(
        2,
        "film-grain: --out names an open descriptor that isn't standard output or standard error",
      )
      places.UnfinishedSave { file } => io.report(
        2,
        "film-grain: {file}: it's the hidden file of an unfinished save, so rename that file first",
      )
      io.Error(reason) => io.report(2, "film-grain: {reason}")
    }
  }

  0
}
