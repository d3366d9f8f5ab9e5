// Cuts a photo into squares, and measures their brightness.
import ./color
import ./image { Channel, Image }

// The side of a whole region, in pixels.
pub type Side = Int where 1 <= it <= max_side

pub const max_side = 256

pub data Region { left: Size, top: Size, width: Side, height: Side }

pub fn columns(photo: Image, side: Side) -> Int { photo.width.ceil_div(side) }

pub fn rows(photo: Image, side: Side) -> Int { photo.height.ceil_div(side) }

// Regions are on a grid from the top left corner, and those at the far edges are cut short.
pub fn at(photo: Image, side: Side, column: Int, row: Int) -> Region {
  require 0 <= column < columns(photo, side), 0 <= row < rows(photo, side)

  left = column * side
  top = row * side
  Region { left, top, width: min(side, photo.width - left), height: min(side, photo.height - top) }
}

// Each pixel is in exactly one region.
pub proof fn regions_cover_the_photo(
  photo: Image,
  side: Side,
  x: Int,
  y: Int,
  column: Int,
  row: Int,
) {
  require 0 <= x < photo.width, 0 <= y < photo.height
  require 0 <= column < columns(photo, side), 0 <= row < rows(photo, side)

  claim x / side < columns(photo, side) and y / side < rows(photo, side)
  claim at(photo, side, column, row).has(x, y) == (column == x / side and row == y / side)
}

spec fn Region.has(self, x: Int, y: Int) -> Bool {
  @left <= x < @left + @width and @top <= y < @top + @height
}

pub spec fn Region.is_inside(self, photo: Image) -> Bool {
  @left + @width <= photo.width and @top + @height <= photo.height
}

// The pixels within `radius` of one pixel, across and down.
pub fn around(photo: Image, x: Int, y: Int, radius: Int) -> Region {
  require 0 <= x < photo.width, 0 <= y < photo.height, 0 <= radius < max_side / 2
  claim result.is_inside(photo)
  claim every other_y in 0..photo.height {
    every other_x in 0..photo.width {
      result.has(other_x, other_y)
        == ((other_x - x).abs() <= radius and (other_y - y).abs() <= radius)
    }
  }

  left = max(x - radius, 0)
  top = max(y - radius, 0)
  Region {
    left,
    top,
    width: min(x + radius + 1, photo.width) - left,
    height: min(y + radius + 1, photo.height) - top,
  }
}

// One channel of a region's pixels, row by row.
pub fn Region.levels(self, photo: Image, channel: Channel) -> List<u16> {
  require @left + @width <= photo.width, @top + @height <= photo.height

  // The rule about totals is stated with this list, so it has to have each pixel exactly once.
  claim result.size == @width * @height
  claim every down in 0..@height {
    every across in 0..@width {
      result[down * @width + across] == photo.rows[@top + down][@left + across][channel]
    }
  }

  List.filled_by(@width * @height, i => photo.rows[@top + i / @width][@left + i % @width][channel])
}

pub fn Region.mean_brightness_in_levels(self, photo: Image) -> F64 {
  var total = color.gray(0.0)
  for row in photo.rows[@top..@top + @height] {
    for pixel in row[@left..@left + @width] { total += color.of(pixel) }
  }

  total.brightness_in_levels() / F64(@width * @height)
}

// The largest change in any region's mean brightness, in the levels of `after`.
pub fn largest_shift(before: Image, after: Image, side: Side) -> F64 {
  require before.width == after.width, before.height == after.height

  scale = F64(after.max_value) / F64(before.max_value)
  var largest = 0.0
  for row in 0..rows(before, side) {
    for column in 0..columns(before, side) {
      region = at(before, side, column, row)
      shift =
        region.mean_brightness_in_levels(after) - region.mean_brightness_in_levels(before) * scale
      largest = max(largest, shift.abs())
    }
  }

  largest
}
