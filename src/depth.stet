// Converts a photo to another maximum value.
import parallel
import ./image { Image, MaxValue }

// The exact value, was * to / from, is at most half a level below `level` and less than half above
// it. The exception is a highlight that this would clip.
spec fn is_converted_level(was: Int, level: Int, from: Int, to: Int) -> Bool {
  if was < from and 2 * was * to >= (2 * to - 1) * from {
    level == to - 1
  } else {
    (2 * level - 1) * from <= 2 * was * to < (2 * level + 1) * from
  }
}

pub spec fn is_converted_pixel(before: Image, after: Image, x: Int, y: Int) -> Bool {
  every channel in 0..3 {
    is_converted_level(
      before.rows[y][x][channel],
      after.rows[y][x][channel],
      before.max_value,
      after.max_value,
    )
  }
}

pub spec fn is_converted(before: Image, after: Image) -> Bool {
  after.width == before.width and after.height == before.height and every y in 0..before.height {
    every x in 0..before.width { is_converted_pixel(before, after, x, y) }
  }
}

// The nearest level, with a half going up. But a level that was below the maximum stays below it,
// since rounding it up to the new one would clip a highlight.
fn converted_level(level: u16, from: MaxValue, to: MaxValue) -> u16 {
  require level <= from
  claim is_converted_level(level, result, from, to) and result <= to

  nearest = (2 * Int(level) * to + from) / (2 * from)
  u16(if level < from { min(nearest, to - 1) } else { nearest })
}

pub fn convert(take photo: Image, max_value: MaxValue) -> Image {
  claim result.max_value == max_value and is_converted(photo, result)
  claim if max_value == photo.max_value { result == photo }

  if max_value == photo.max_value { return photo }

  rows = parallel.filled_by(photo.height, y => photo.rows[y].map(pixel => {
    [
      converted_level(pixel[0], photo.max_value, max_value),
      converted_level(pixel[1], photo.max_value, max_value),
      converted_level(pixel[2], photo.max_value, max_value),
    ]
  }))

  Image(photo.width, photo.height, max_value, rows)
}
