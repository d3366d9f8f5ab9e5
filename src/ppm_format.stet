// Says what a PPM file is, for the claims on the reader and the writer. It's never run, and shares
// no code with them.
import ./image { Image, Pixel }

// ## Separators and words

// A space, tab, line feed, vertical tab, form feed or carriage return.
pub spec fn is_whitespace(byte: u8) -> Bool { byte is ' ' | '\t' | '\n' | 0x0b | 0x0c | '\r' }

pub spec fn is_separator(byte: u8) -> Bool { is_whitespace(byte) or byte == '#' }

pub spec fn after_line(bytes: [u8]) -> [u8] {
  claim result.size <= max(bytes.size - 1, 0)

  first = bytes.first() else return []
  if first is '\n' | '\r' { bytes[1..] } else { after_line(bytes[1..]) }
}

// A separator is one whitespace byte, or a comment from # through the end of its line.
pub spec fn after_separator(bytes: [u8]) -> [u8] {
  first = bytes.first() else return bytes
  if first == '#' { after_line(bytes) } else if is_whitespace(first) { bytes[1..] } else { bytes }
}

pub spec fn after_separators(bytes: [u8]) -> [u8] {
  decreases bytes.size
  claim result.size <= bytes.size
  claim result.is_empty() or not is_separator(result[0])

  first = bytes.first() else return bytes
  if is_separator(first) { after_separators(after_separator(bytes)) } else { bytes }
}

// A word runs up to a separator, or to the end of the file.
pub spec fn word_size(bytes: [u8]) -> Int { bytes.find_where(is_separator) else bytes.size }

pub spec fn first_word(bytes: [u8]) -> [u8] { bytes[..word_size(bytes)] }

pub spec fn after_word(bytes: [u8]) -> [u8] { bytes[word_size(bytes)..] }

// ## Numbers

// Stands for anything that isn't a number. It's out of range wherever one is needed.
pub const malformed = -1

// A number is a word of decimal digits, however many.
pub spec fn next_number(bytes: [u8]) -> Int {
  word = first_word(after_separators(bytes))
  if word.size > 0 and every byte in word { '0' <= byte <= '9' } {
    value_of_digits(word, 10)
  } else {
    malformed
  }
}

pub spec fn after_number(bytes: [u8]) -> [u8] { after_word(after_separators(bytes)) }

// All the levels in what follows the header. A plain level is a number. A raw one is a byte, or two
// with the high byte first if the maximum value is above 255.
pub spec fn levels(is_plain: Bool, max_value: Int, raster: [u8]) -> List<Int> {
  decreases raster.size
  claim result.size <= raster.size

  if is_plain {
    if after_separators(raster).is_empty() { return [] }
    [next_number(raster)] + levels(is_plain, max_value, after_number(raster))
  } else if raster.is_empty() {
    []
  } else if max_value <= 255 {
    [Int(raster[0])] + levels(is_plain, max_value, raster[1..])
  } else if raster.size == 1 {
    [malformed]
  } else {
    [256 * Int(raster[0]) + raster[1]] + levels(is_plain, max_value, raster[2..])
  }
}

// ## A whole file

// What a file says, whether or not it's valid.
pub spec data Contents {
  magic: List<u8>,
  width: Int,
  height: Int,
  max_value: Int,
  levels: List<Int>,
}

// The header is a word and three numbers, and exactly one separator ends it.
pub spec fn contents(file: [u8]) -> Contents {
  magic = first_word(file)
  at_width = after_word(file)
  at_height = after_number(at_width)
  at_max_value = after_number(at_height)
  raster = after_separator(after_number(at_max_value))
  max_value = next_number(at_max_value)
  Contents {
    magic,
    width: next_number(at_width),
    height: next_number(at_height),
    max_value,
    levels: levels(magic == "P3".bytes, max_value, raster),
  }
}

pub spec fn are_in_range(levels: [Int], max_value: Int) -> Bool {
  every level in levels { 0 <= level <= max_value }
}

pub spec fn Contents.is_valid(self) -> Bool {
  (@magic == "P3".bytes or @magic == "P6".bytes)
    and @width >= 1
    and @height >= 1
    and 1 <= @max_value <= 65535
    and @levels.size == 3 * @width * @height
    and are_in_range(@levels, @max_value)
}

pub spec fn pixel_levels(pixel: Pixel) -> List<Int> {
  [Int(pixel[0]), Int(pixel[1]), Int(pixel[2])]
}

pub spec fn row_levels(row: [Pixel]) -> List<Int> {
  claim result.size == 3 * row.size

  last = row.last() else return []
  row_levels(row[..row.size - 1]) + pixel_levels(last)
}

// The levels go from the top row down, from left to right, and then by red, green and blue.
pub spec fn all_levels(rows: [List<Pixel>]) -> List<Int> { rows.flat_map(row => row_levels(row)) }

pub spec fn Contents.is_photo(self, photo: Image) -> Bool {
  @width == photo.width
    and @height == photo.height
    and @max_value == photo.max_value
    and @levels == all_levels(photo.rows)
}
