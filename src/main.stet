import cli
import io
import ./ppm

// Checks a PPM photo.
data Options { input: cli.File }

Options is cli.Cli { input as "INPUT" }

fn main() -> u8 {
  options = cli.read<Options>("film-grain") catch e { return cli.report(e) }
  input = options.input.path()
  bytes = io.read(input) catch e { return io.report(2, "film-grain: {e}") }
  _ = ppm.decode(bytes) catch problem {
    return io.report(1, "film-grain: {options.input}: {problem.message}")
  }

  0
}
