import cli
import io
import ./curve { Curve, Percent }
import ./grain { Film, GrainSize }
import ./ppm
import ./regions

// Adds film grain to a PPM photo, without changing any region's brightness or clipping highlights.
data Options {
  input: cli.File,          // the photo to read
  out: cli.File,            // where to save the new photo
  size: GrainSize = 2.0,    // the width of a clump of grain
  strength: Percent = 4.0,  // the grain's standard deviation, out of full brightness
  // the percentage of that strength in shadows, midtones and highlights
  curve: Curve = curve.print_film,
  seed: u64 = 0,  // another number gives another pattern
}

Options is cli.Cli {
  input as "INPUT",
  out as "-o --out FILE",
  size as "--size PIXELS",
  strength as "--strength PERCENT",
  curve as "--curve S,M,H"
}

type WouldOverwriteInput {}

fn run(options: Options) {
  input = options.input.path()
  output = options.out.path()
  if io.is_same_file(input, output) { fail WouldOverwriteInput {} }

  original = ppm.decode(io.read(input))
  film = Film {
    size: options.size,
    strength: options.strength,
    curve: options.curve,
    seed: options.seed,
  }

  grainy = grain.add(original.image, film)
  io.save(output, ppm.encode(original.form, grainy))

  side = film.region_side()
  shift = regions.largest_shift(original.image, grainy, side)
  Console.print(
    "largest shift in a region's mean: {shift.to_fixed(3)} levels ({side}x{side} regions)"
  )
}

fn main() -> u8 {
  options = cli.read<Options>("film-grain") catch e { return cli.report(e) }
  run(options) catch e {
    return match e {
      ppm.Problem(problem) => io.report(1, "film-grain: {options.input}: {problem.message}")
      WouldOverwriteInput(_) => io.report(2, "film-grain: --out names the input photo")
      io.Error(reason) => io.report(2, "film-grain: {reason}")
    }
  }

  0
}
