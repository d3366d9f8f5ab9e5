// Reads and writes PPM files, in both the plain (P3) and the raw (P6) form.
must not panic

part proofs/ppm

import ./image { Image, Length, MaxValue, Pixel }
import ./ppm_format as format

pub table Form | magic: Str {
  plain        | "P3"
  raw          | "P6"
}

pub data File { form: Form, image: Image }

pub table Problem | message: LogLine {
  not_ppm         | "it isn't a PPM file, which starts with P3 or P6 and then whitespace"
  bad_width       | "the width has to be a whole number above 0"
  bad_height      | "the height has to be a whole number above 0"
  bad_max_value   | "the maximum value has to be a whole number from 1 to 65535"
  too_few_pixels  | "it has too few pixels for its width and height"
  too_many_pixels | "it has more data than its width and height call for"
  bad_sample      | "a channel isn't a whole number from 0 to the maximum value"
}

// These include the vertical tab, which `is_space` leaves out.
const whitespace = ascii_set_where(c => c == ' ' or 9 <= c <= 13)
const line_ends = ascii_set("\r\n")
const word_ends = ascii_set_where(c => c == ' ' or 9 <= c <= 13 or c == '#')

// The part of a file that hasn't been read yet.
type Reader { rest: [u8] }

// Skips one whitespace byte, or one comment with its line end. Returns false if neither is next.
fn Reader.skip_separator(edit self) -> Bool {
  claim @rest == format.after_separator(old @rest)
  claim result == ((old @rest).first() is some(byte) and format.is_separator(byte))

  first = @rest.first() else return false
  if first == '#' {
    @rest = if @rest.find_in(line_ends) is some(end) {
      @rest[end + 1..]
    } else {
      @rest[@rest.size..]
    }
  } else if whitespace.has(first) {
    @rest = @rest[1..]
  } else {
    return false
  }

  true
}

fn Reader.skip_separators(edit self) {
  claim @rest == format.after_separators(old @rest)

  while @skip_separator() {}
}

// Reads up to the next separator.
fn Reader.word(edit self) -> [u8] {
  claim result == format.first_word(old @rest) and @rest == format.after_word(old @rest)

  end = @rest.find_in(word_ends) else @rest.size
  word = @rest[..end]
  @rest = @rest[end..]
  word
}

// Returns none if the next word is missing, or is anything but decimal digits that fit in an Int.
fn Reader.number(edit self) -> Int? {
  claim @rest == format.after_number(old @rest)
  claim (result is not none) == (0 <= format.next_number(old @rest) <= Int.max_value())
  claim if result is some(number) { number == format.next_number(old @rest) }

  @skip_separators()
  @word().parse_digits(10)
}

// One that's too large for a Size is read as the largest. No file has that many pixels either.
fn Reader.length(edit self) -> Length? {
  @skip_separators()
  Length.of(try @word().parse_size_clamped())
}

fn Reader.max_value(edit self) -> MaxValue? { MaxValue.of(try @number()) }

fn is_two_bytes_wide(max_value: MaxValue) -> Bool { max_value > 255 }

// The levels that haven't been read yet.
spec fn Reader.levels(self, form: Form, max_value: Int) -> List<Int> {
  format.levels(form is :plain, max_value, @rest)
}

inline fn Reader.sample(edit self, form: Form, max_value: MaxValue) -> u16 {
  spec levels = (old self).levels(form, max_value)
  claim succeeds == (levels.size > 0 and 0 <= levels[0] <= max_value)
  claim if succeeds { result <= max_value }
  claim if succeeds { levels == [Int(result)] + @levels(form, max_value) }

  var level = 0
  if form is :plain {
    @skip_separators()
    if @rest.is_empty() { fail Problem.too_few_pixels }
    level = @number() else fail Problem.bad_sample
  } else if is_two_bytes_wide(max_value) {
    level = @rest.be16(0) else fail Problem.too_few_pixels
    @rest = @rest[2..]
  } else {
    level = @rest.first() else fail Problem.too_few_pixels
    @rest = @rest[1..]
  }

  if not (0 <= level <= max_value) { fail Problem.bad_sample }
  u16(level)
}

fn Reader.row(edit self, form: Form, width: Length, max_value: MaxValue) -> List<Pixel> {
  spec levels = (old self).levels(form, max_value)
  claim if succeeds { image.is_well_formed_row(width, max_value, result) }
  claim if succeeds {
    levels == format.row_levels(result) + @levels(form, max_value)
  }

  claim if levels.size >= 3 * width and format.are_in_range(levels, max_value) { succeeds }
  claim succeeds or fails Problem.too_few_pixels or fails Problem.bad_sample

  // The row grows as it's read, so a header that lies about the width can't use up memory.
  var row = List<Pixel>()
  row.reserve(min(width, @rest.size))
  for _ in 0..width {
    invariant levels == format.row_levels(row) + @levels(form, max_value)

    red = @sample(form, max_value)
    green = @sample(form, max_value)
    blue = @sample(form, max_value)
    row.push([red, green, blue])
  }

  row
}

pub fn decode(bytes: [u8]) -> File {
  spec contents = format.contents(bytes)

  // Every valid file is read, and no other.
  claim succeeds == contents.is_valid()

  // A header's number is only blamed if it's wrong.
  claim if fails Problem.bad_width { contents.width < 1 }
  claim if fails Problem.bad_height { contents.height < 1 }
  claim if fails Problem.bad_max_value { not (1 <= contents.max_value <= 65535) }

  // The photo has the file's size, maximum value and pixels.
  claim if succeeds { contents.is_photo(result.image) }
  claim if succeeds { contents.magic == result.form.magic.bytes }
  claim never panics
  claim terminates

  var reader = Reader { rest: bytes }
  magic = reader.word()
  form = Form.all.first_where(each_form => each_form.magic.bytes == magic) else fail Problem.not_ppm
  width = reader.length() else fail Problem.bad_width
  height = reader.length() else fail Problem.bad_height
  max_value = reader.max_value() else fail Problem.bad_max_value

  // Only one separator ends the header, since a raw pixel may look like another.
  _ = reader.skip_separator()

  var rows = List<List<Pixel>>()
  for _ in 0..height {
    invariant contents.levels == format.all_levels(rows) + reader.levels(form, max_value)

    proof valid_file_has_next_row(contents, rows, reader.levels(form, max_value))

    rows.push(reader.row(form, width, max_value))
  }

  proof levels_are_valid(width, max_value, rows)
  if form is :plain { reader.skip_separators() }
  if not reader.rest.is_empty() { fail Problem.too_many_pixels }

  File { form, image: Image(width, height, max_value, rows) }
}

// The plain form allows 70 characters on a line, and a pixel takes up to 18.
const pixels_per_line = 3

fn add_plain_row(edit bytes: List<u8>, row: [Pixel]) {
  claim bytes == old bytes + plain_row(row, row.size)

  for at, pixel in row {
    bytes.extend("{pixel[0]} {pixel[1]} {pixel[2]}")
    ends_line = (at + 1) % pixels_per_line == 0 or at + 1 == row.size
    bytes.push(if ends_line { '\n' } else { ' ' })
  }
}

fn add_raw_row(edit bytes: List<u8>, row: [Pixel], max_value: MaxValue) {
  proved require image.is_well_formed_row(row.size, max_value, row)
  claim bytes == old bytes + raw_row(row, max_value)

  for pixel in row {
    for level in pixel {
      if is_two_bytes_wide(max_value) { bytes.put_be16(level) } else { bytes.push(u8(level)) }
    }
  }
}

pub fn encode(form: Form, photo: Image) -> List<u8> {
  // The bytes are a valid file in this form, with the photo's size, maximum value and pixels.
  claim format.contents(result).is_valid() and format.contents(result).is_photo(photo)
  claim format.contents(result).magic == form.magic.bytes
  claim never panics

  var bytes = "{form.magic}\n{photo.width} {photo.height}\n{photo.max_value}\n".into_bytes()
  for y, row in photo.rows {
    invariant bytes == header(form, photo) + raster(form, photo.max_value, photo.rows[..y])

    match form {
      :plain => add_plain_row(edit bytes, row)
      :raw => add_raw_row(edit bytes, row, photo.max_value)
    }
  }

  proof file_reads_back(form, photo)
  bytes
}

// Nothing is lost in a file. This doesn't mention the format, so it holds even if that has a slip.
pub proof fn reads_back(form: Form, photo: Image) {
  claim decode(encode(form, photo)) == File { form, image: photo }

  spec file = decode(encode(form, photo))
  same_levels_make_same_rows(photo.width, photo.max_value, file.image.rows, photo.rows)
}
