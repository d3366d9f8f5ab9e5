// Shows that the reader and the writer keep to the format.
part of ppm

// ## Levels

proof fn row_is_in_range(row: [Pixel], max_value: Int) {
  require image.is_well_formed_row(row.size, max_value, row)
  decreases row.size
  claim format.are_in_range(format.row_levels(row), max_value)

  if row.size > 0 { row_is_in_range(row[..row.size - 1], max_value) }
}

proof fn levels_are_valid(width: Int, max_value: Int, rows: [List<Pixel>]) {
  require image.is_well_formed(width, rows.size, max_value, rows)
  decreases rows.size
  claim format.all_levels(rows).size == 3 * width * rows.size
  claim format.are_in_range(format.all_levels(rows), max_value)

  if rows.last() is some(last) {
    levels_are_valid(width, max_value, rows[..rows.size - 1])
    row_is_in_range(last, max_value)
  }
}

proof fn valid_file_has_next_row(contents: format.Contents, rows: [List<Pixel>], unread: [Int]) {
  require image.is_well_formed(contents.width, rows.size, contents.max_value, rows)
  require contents.levels == format.all_levels(rows) + unread, rows.size < contents.height
  claim if contents.is_valid() {
    unread.size >= 3 * contents.width and format.are_in_range(unread, contents.max_value)
  }

  levels_are_valid(contents.width, contents.max_value, rows)
}

proof fn same_levels_make_same_row(a: [Pixel], b: [Pixel]) {
  require format.row_levels(a) == format.row_levels(b)
  decreases a.size
  claim a == b

  if a.size > 0 {
    spec last = a.size - 1
    same_levels_make_same_row(a[..last], b[..last])
  }
}

proof fn same_levels_make_same_rows(
  width: Int,
  max_value: Int,
  a: [List<Pixel>],
  b: [List<Pixel>],
) {
  require image.is_well_formed(width, a.size, max_value, a)
  require image.is_well_formed(width, a.size, max_value, b)
  require format.all_levels(a) == format.all_levels(b)
  decreases a.size
  claim a == b

  if a.size > 0 {
    spec last = a.size - 1
    prove format.all_levels(a) == format.all_levels(a[..last]) + format.row_levels(a[last])
    same_levels_make_same_row(a[last], b[last])
    same_levels_make_same_rows(width, max_value, a[..last], b[..last])
  }
}

// ## What's written

spec fn header(form: Form, photo: Image) -> List<u8> {
  form.magic.bytes
    + ['\n']
    + signed_decimal(photo.width)
    + [' ']
    + signed_decimal(photo.height)
    + ['\n']
    + signed_decimal(photo.max_value)
    + ['\n']
}

spec fn plain_pixel(pixel: Pixel, gap: u8) -> List<u8> {
  signed_decimal(pixel[0])
    + [' ']
    + signed_decimal(pixel[1])
    + [' ']
    + signed_decimal(pixel[2])
    + [gap]
}

// What follows the first `count` pixels of a plain row.
spec fn gap_after(count: Int, width: Int) -> u8 {
  if count % pixels_per_line == 0 or count == width { '\n' } else { ' ' }
}

// `pixels` is the start of a row that's `width` long.
spec fn plain_row(pixels: [Pixel], width: Int) -> List<u8> {
  last = pixels.last() else return []
  plain_row(pixels[..pixels.size - 1], width) + plain_pixel(last, gap_after(pixels.size, width))
}

spec fn raw_level(level: u16, max_value: Int) -> List<u8> {
  if max_value > 255 { [u8(level / 256), u8(level % 256)] } else { [u8(level % 256)] }
}

spec fn raw_pixel(pixel: Pixel, max_value: Int) -> List<u8> {
  raw_level(pixel[0], max_value) + raw_level(pixel[1], max_value) + raw_level(pixel[2], max_value)
}

spec fn raw_row(pixels: [Pixel], max_value: Int) -> List<u8> {
  pixels.flat_map(pixel => raw_pixel(pixel, max_value))
}

spec fn row_bytes(form: Form, max_value: Int, row: [Pixel]) -> List<u8> {
  if form is :plain { plain_row(row, row.size) } else { raw_row(row, max_value) }
}

spec fn raster(form: Form, max_value: Int, rows: [List<Pixel>]) -> List<u8> {
  rows.flat_map(row => row_bytes(form, max_value, row))
}

// ## Reading it back
// Each lemma is about some bytes with any others after them.

proof fn word_reads_back(word: [u8], gap: u8, rest: [u8]) {
  require format.is_whitespace(gap), every byte in word { not format.is_separator(byte) }
  claim format.first_word(word + [gap] + rest) == word
  claim format.after_word(word + [gap] + rest) == [gap] + rest
}

proof fn gap_is_skipped(gap: u8, rest: [u8]) {
  require format.is_whitespace(gap)
  claim format.after_separators([gap] + rest) == format.after_separators(rest)
}

proof fn decimal_reads_back(number: Int, gap: u8, rest: [u8]) {
  require 0 <= number <= Int.max_value(), format.is_whitespace(gap)

  spec bytes = signed_decimal(number) + [gap] + rest
  claim format.after_separators(bytes) == bytes
  claim format.next_number(bytes) == number and format.after_number(bytes) == [gap] + rest
}

proof fn plain_level_reads_back(level: u16, gap: u8, max_value: Int, rest: [u8]) {
  require format.is_whitespace(gap)
  claim format.levels(true, max_value, signed_decimal(level) + [gap] + rest)
    == [Int(level)] + format.levels(true, max_value, rest)

  gap_is_skipped(gap, rest)
}

proof fn plain_pixel_reads_back(pixel: Pixel, gap: u8, max_value: Int, rest: [u8]) {
  require format.is_whitespace(gap)
  claim format.levels(true, max_value, plain_pixel(pixel, gap) + rest)
    == format.pixel_levels(pixel) + format.levels(true, max_value, rest)

  spec from_blue = signed_decimal(pixel[2]) + [gap] + rest
  spec from_green = signed_decimal(pixel[1]) + [' '] + from_blue

  // Red is a number with a space after it.
  plain_level_reads_back(pixel[0], ' ', max_value, from_green)

  // So is green.
  plain_level_reads_back(pixel[1], ' ', max_value, from_blue)

  // Blue ends with the pixel's own gap.
  plain_level_reads_back(pixel[2], gap, max_value, rest)
}

proof fn plain_row_reads_back(pixels: [Pixel], width: Int, max_value: Int, rest: [u8]) {
  decreases pixels.size
  claim format.levels(true, max_value, plain_row(pixels, width) + rest)
    == format.row_levels(pixels) + format.levels(true, max_value, rest)

  if pixels.last() is some(last) {
    spec gap = gap_after(pixels.size, width)
    plain_pixel_reads_back(last, gap, max_value, rest)
    plain_row_reads_back(pixels[..pixels.size - 1], width, max_value, plain_pixel(last, gap) + rest)
  }
}

proof fn raw_pixel_reads_back(pixel: Pixel, max_value: Int, rest: [u8]) {
  require every channel in 0..3 { pixel[channel] <= max_value }
  claim format.levels(false, max_value, raw_pixel(pixel, max_value) + rest)
    == format.pixel_levels(pixel) + format.levels(false, max_value, rest)
}

proof fn raw_row_reads_back(pixels: [Pixel], max_value: Int, rest: [u8]) {
  require image.is_well_formed_row(pixels.size, max_value, pixels)
  decreases pixels.size
  claim format.levels(false, max_value, raw_row(pixels, max_value) + rest)
    == format.row_levels(pixels) + format.levels(false, max_value, rest)

  if pixels.last() is some(last) {
    raw_pixel_reads_back(last, max_value, rest)
    raw_row_reads_back(pixels[..pixels.size - 1], max_value, raw_pixel(last, max_value) + rest)
  }
}

proof fn raster_reads_back(
  form: Form,
  width: Int,
  max_value: Int,
  rows: [List<Pixel>],
  rest: [u8],
) {
  require image.is_well_formed(width, rows.size, max_value, rows)
  decreases rows.size
  claim format.levels(form is :plain, max_value, raster(form, max_value, rows) + rest)
    == format.all_levels(rows) + format.levels(form is :plain, max_value, rest)

  if rows.last() is some(last) {
    plain_row_reads_back(last, last.size, max_value, rest)
    raw_row_reads_back(last, max_value, rest)
    raster_reads_back(
      form,
      width,
      max_value,
      rows[..rows.size - 1],
      row_bytes(form, max_value, last) + rest,
    )
  }
}

proof fn header_reads_back(form: Form, photo: Image, rest: [u8]) {
  spec contents = format.contents(header(form, photo) + rest)
  claim contents.magic == form.magic.bytes
  claim contents.width == photo.width and contents.height == photo.height
  claim contents.max_value == photo.max_value
  claim contents.levels == format.levels(form is :plain, photo.max_value, rest)

  spec from_max_value = signed_decimal(photo.max_value) + ['\n'] + rest
  spec from_height = signed_decimal(photo.height) + ['\n'] + from_max_value
  spec from_width = signed_decimal(photo.width) + [' '] + from_height
  prove header(form, photo) + rest == form.magic.bytes + ['\n'] + from_width
  word_reads_back(form.magic.bytes, '\n', from_width)
  gap_is_skipped('\n', from_width)
  decimal_reads_back(photo.width, ' ', from_height)
  gap_is_skipped(' ', from_height)
  decimal_reads_back(photo.height, '\n', from_max_value)
  gap_is_skipped('\n', from_max_value)
  decimal_reads_back(photo.max_value, '\n', rest)
}

proof fn file_reads_back(form: Form, photo: Image) {
  spec contents = format.contents(header(form, photo) + raster(form, photo.max_value, photo.rows))
  claim contents.is_valid() and contents.is_photo(photo) and contents.magic == form.magic.bytes

  header_reads_back(form, photo, raster(form, photo.max_value, photo.rows))
  raster_reads_back(form, photo.width, photo.max_value, photo.rows, [])
  levels_are_valid(photo.width, photo.max_value, photo.rows)
}
