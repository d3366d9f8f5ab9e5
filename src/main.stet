import cli
import io
import ./depth
import ./grain
import ./inputs { Inputs }
import ./options { Options }
import ./places { stderr, stdout }
import ./ppm
import ./rules
import ./scan
import ./summary

// Only `run` changes a file, and it's called once, so its claims cover the whole program.
claim never uses files except [files.read, run]
claim before run(_) { run never called }

fn run(options: Options) {
  claim never uses files except [files.read, io.save]
  claim before io.read(path, _) { inputs.may_read(path) }

  claim io.save.calls.size <= 1
  claim before io.save(path, _, _) { places.may_save_to(path, options) }
  claim before io.save(_, saved, _) { is_new_photo(saved, options) }
  claim before io.save(_, _, _) { follows_mask(options) }

  // The summary is printed after the save, to a stream that doesn't lead to the new photo.
  claim grain.add.calls.size <= 1
  claim depth.convert.calls.size <= 1
  claim never uses Stdout except [Console.print]
  claim before Console.print(lines) { summary.may_print(lines, stdout, options) }
  claim before io.print_error(lines) { summary.may_print(lines, stderr, options) }
  claim if succeeds { summary.is_printed_where_possible(options) }

  destination = places.check(options)
  Inputs { form, photo, mask, measured } = inputs.read(options)
  film = options.film(measured)
  grainy = grain.add(photo, film, mask)
  spec unconverted = grainy
  converted = depth.convert(grainy, options.max_value else photo.max_value)
  proof rules.survive_converting(photo, unconverted, converted, film.region_side(), mask)
  io.save(options.out.path(), ppm.encode(form, converted))
  summary.print(summary.text(options, film, photo, converted), destination)
}

// What's saved is the input's photo with grain, at the maximum value that's asked for, and it keeps
// the rules. At the photo's own maximum value, converting changes nothing.
spec fn is_new_photo(saved: [u8], options: Options) -> Bool {
  any io.read(path, _) returned read {
    path == options.input.path() and any grain.add(before, film) returned grainy {
      any depth.convert(_, _) returned after {
        after.max_value == (options.max_value else before.max_value)
          and depth.is_converted(grainy, after)
          and (after.max_value != before.max_value or after == grainy)
          and rules.are_kept(read, saved, before, after, film.region_side())
      }
    }
  }
}

// The new photo gets no grain wherever the picture in the mask's file is black.
spec fn follows_mask(options: Options) -> Bool {
  any grain.add(before, _, mask) returned _ {
    any depth.convert(_, _) returned after {
      inputs.is_mask_asked_for(mask, options, before)
        and rules.only_converts_uncovered(before, after, mask)
    }
  }
}

fn main() -> u8 {
  run(options.read()) catch e {
    return match e {
      cli.Error(refusal) => cli.report(refusal)
      inputs.InvalidFile { file, problem } => io.report(1, "film-grain: {file}: {problem.message}")
      inputs.WrongMaskSize { file, mask, photo } => io.report(
        1,
        "film-grain: {file}: the mask is {mask.0}x{mask.1}, but the photo is {photo.0}x{photo.1}",
      )
      scan.NoGrain(_) => io.report(1, "film-grain: the scan has no grain to match")
      places.WouldOverwrite { role } => io.report(2, "film-grain: --out names {role.what}")
      places.OpenDescriptor(_) => io.report(
        2,
        "film-grain: --out names an open descriptor that isn't standard output or standard error",
      )
      places.UnfinishedSave { file } => io.report(
        2,
        "film-grain: {file}: it's the hidden file of an unfinished save, so rename that file first",
      )
      io.Error(reason) => io.report(2, "film-grain: {reason}")
    }
  }

  0
}
