// Converts a photo to another maximum value.
import parallel
import ./image { Image, MaxValue }

// The nearest level, with a half going up. But a level that was below the maximum stays below it,
// since rounding it up to the new one would clip a highlight.
fn converted_level(level: u16, from: MaxValue, to: MaxValue) -> u16 {
  require level <= from

  nearest = (2 * Int(level) * to + from) / (2 * from)
  u16(if level < from { min(nearest, to - 1) } else { nearest })
}

pub fn convert(take photo: Image, max_value: MaxValue) -> Image {
  if max_value == photo.max_value { return photo }

  rows = parallel.filled_by(photo.height, y => photo.rows[y].map(pixel => {
    [
      converted_level(pixel[0], photo.max_value, max_value),
      converted_level(pixel[1], photo.max_value, max_value),
      converted_level(pixel[2], photo.max_value, max_value),
    ]
  }))

  Image(photo.width, photo.height, max_value, rows)
}
