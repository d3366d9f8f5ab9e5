import cli
import io
import ./ppm

// Copies a PPM photo.
data Options {
  input: cli.File,  // the photo to read
  out: cli.File,    // where to save the new photo
}

Options is cli.Cli { input as "INPUT", out as "-o --out FILE" }

type WouldOverwriteInput {}

fn run(options: Options) {
  input = options.input.path()
  output = options.out.path()
  if io.is_same_file(input, output) { fail WouldOverwriteInput {} }

  original = ppm.decode(io.read(input))
  io.save(output, ppm.encode(original.form, original.image))
}

fn main() -> u8 {
  options = cli.read<Options>("film-grain") catch e { return cli.report(e) }
  run(options) catch e {
    return match e {
      ppm.Problem(problem) => io.report(1, "film-grain: {options.input}: {problem.message}")
      WouldOverwriteInput(_) => io.report(2, "film-grain: --out names the input photo")
      io.Error(reason) => io.report(2, "film-grain: {reason}")
    }
  }

  0
}
