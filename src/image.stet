// A photo in memory.

// The level of a channel at full brightness.
pub type MaxValue = Int where 1 <= it <= 65535

pub type Length = Size where it >= 1

// The levels of the red, green and blue channels.
pub type Pixel = [u16; 3]

// An index into a pixel.
pub type Channel = Int where 0 <= it <= 2

pub type Image {
  pub readonly width: Length,
  pub readonly height: Length,
  pub readonly max_value: MaxValue,
  pub readonly rows: List<List<Pixel>>,
}
  claim is_well_formed(@width, @height, @max_value, @rows)

// There's exactly one pixel for each position, and no channel is above the maximum value.
pub spec fn is_well_formed(width: Int, height: Int, max_value: Int, rows: [List<Pixel>]) -> Bool {
  rows.size == height and every row in rows { is_well_formed_row(width, max_value, row) }
}

pub spec fn is_well_formed_row(width: Int, max_value: Int, row: [Pixel]) -> Bool {
  row.size == width and every pixel in row {
    every channel in 0..3 { pixel[channel] <= max_value }
  }
}

pub fn Image.new(
  width: Length,
  height: Length,
  max_value: MaxValue,
  take rows: List<List<Pixel>>,
) -> Image {
  proved require is_well_formed(width, height, max_value, rows)

  Image { width, height, max_value, rows }
}
