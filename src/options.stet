// The command line.
import cli
import ./curve { Curve, Percent }
import ./grain { Film, GrainSize }
import ./image { MaxValue }
import ./scan { Measured }

// Adds film grain to a PPM photo, without changing any region's brightness or clipping highlights.
pub data Options {
  input: cli.File,     // the photo to read
  out: cli.File,       // where to save the new photo
  size: GrainSize?,    // the width of a clump of grain (2 by default)
  strength: Percent?,  // the grain's standard deviation, out of full brightness (4 by default)
  // the percentage of that strength in shadows, midtones and highlights (60,100,40 by default)
  curve: Curve?,
  seed: u64 = 0,  // another number gives another pattern
  mask: cli.File?,  // a PPM of the photo's size: white where grain goes, and black where it doesn't
  scan: cli.File?,  // a PPM whose grain gives the size, strength and curve, unless they're given
  max_value: MaxValue?,  // the new file's maximum value, which is the photo's by default
}
  where scan is none or size is none or strength is none or curve is none,
    "--match has nothing to measure if --size, --strength and --curve are all given"

Options is cli.Cli {
  input as "INPUT",
  out as "-o --out FILE",
  size as "--size PIXELS",
  strength as "--strength PERCENT",
  curve as "--curve S,M,H",
  mask as "--mask FILE",
  scan as "--match FILE",
  max_value as "--max-value N"
}

// What a file that's read is for.
pub table Role | what: LogLine {
  photo        | "the input photo"
  mask         | "the mask"
  scan         | "the scan"
}

pub fn Options.file(self, role: Role) -> cli.File? {
  match role {
    :photo => @input
    :mask => @mask
    :scan => @scan
  }
}

pub fn read() -> Options {
  cli.read<Options>("film-grain") catch e { fail reworded(e) }
}

// Says what a size can be. The library's own words suggest values that no size can have: 0.5, 1e-8,
// or one with a dash.
fn reworded(take refusal: cli.Error) -> cli.Error {
  if "{refusal.name}" != "--size" { return refusal }
  wanted: LogLine = "a number of pixels, 1 or more"
  match refusal.reason {
    :invalid | :bad_float => cli.invalid("film-grain", "--size: has to be {wanted}")
    :value_starts_with_dash => cli.invalid("film-grain", "--size needs a value after it: {wanted}")
    else => refusal
  }
}

// An option that's given comes before what's measured, and that comes before the default.
pub fn Options.film(self, measured: Measured?) -> Film {
  Film {
    size: @size else measured?.size else 2.0,
    strength: @strength else measured?.strength else 4.0,
    curve: @curve else measured?.curve else curve.print_film,
    seed: @seed,
  }
}
