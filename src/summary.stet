// The lines that are printed once the new photo is saved.
import io
import ./depth
import ./grain { Film }
import ./image { Image }
import ./options { Options }
import ./places { Destination, stderr, stdout }
import ./regions { Side }

// The save is done, and the stream doesn't lead to the new photo. The lines are about the photos
// that were read and saved, and their film.
pub spec fn may_print(lines: Str, stream: Path, options: Options) -> Bool {
  io.save returned _
    and io.is_same_file(options.out.path(), stream) returned false
    and any grain.add(before, film) returned _ {
      any depth.convert(_, _) returned after { lines == text(options, film, before, after) }
    }
}

// The lines went to standard output, or else to standard error, unless both lead to the new photo.
pub spec fn is_printed_where_possible(options: Options) -> Bool {
  Console.print called
    or (io.is_same_file(options.out.path(), stdout) returned true
      and (io.print_error called or io.is_same_file(options.out.path(), stderr) returned true))
}

pub fn print(lines: Str, out: Destination) {
  if not out.is_stdout { Console.print(lines) } else if not out.is_stderr { io.print_error(lines) }
}

pub fn text(options: Options, film: Film, before: Image, after: Image) -> Text {
  require before.width == after.width, before.height == after.height
  claim never panics

  shift = shift_line(before, after, film.region_side())
  if options.scan is none { shift } else { "{matched_line(options, film)}\n{shift}" }
}

// The settings that weren't given, as they'd be typed.
fn matched_line(options: Options, film: Film) -> Text {
  var line = "matched:"
  if options.size is none { line.add(" --size {film.size.to_fixed(1)}") }
  if options.strength is none { line.add(" --strength {film.strength.to_fixed(2)}") }
  if options.curve is none { line.add(" --curve {film.curve}") }
  line
}

fn shift_line(before: Image, after: Image, side: Side) -> Text {
  require before.width == after.width, before.height == after.height
  claim never panics

  shift = regions.largest_shift(before, after, side)
  "largest shift in a region's mean: {shift.to_fixed(3)} levels ({side}x{side} regions)"
}
