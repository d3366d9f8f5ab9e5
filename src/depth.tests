import ./samples { SmallLength }

fn converted(levels: [u16], from: MaxValue, to: MaxValue) -> List<u16> {
  grays = samples.painted(levels.size, 1, from, (x, _) => [levels[x]; 3])
  convert(grays, to).rows[0].map(pixel => pixel[1])
}

test "a level goes to the nearest new one, and a half goes up" {
  expect converted([0, 4, 5, 14, 15, 25, 100], 100, 10) == [0, 0, 1, 1, 2, 3, 10]
  expect converted([0, 1, 128, 254, 255], 255, 1023) == [0, 4, 514, 1019, 1023]
  expect converted([0, 1, 2], 2, 65535) == [0, 32768, 65535]
}

test "a highlight isn't rounded up to the new maximum" {
  expect converted([65406, 65407, 65534, 65535], 65535, 255) == [254, 254, 254, 255]
  expect converted([94, 95, 99, 100], 100, 10) == [9, 9, 9, 10]
  expect converted([0, 127, 128, 254, 255], 255, 1) == [0, 0, 0, 0, 1]
}

test "8 bits come back the same from 16" {
  levels = List.filled_by(256, level => u16(level))
  expect converted(converted(levels, 255, 65535), 65535, 255) == levels
}

fn plain_level(level: Int, from: Int, to: Int) -> Int {
  rounded = level.mul_div(to, from, :half_up) else panic("it fits")
  if rounded == to and level != from { to - 1 } else { rounded }
}

test "every channel matches a plain model" (
  width: SmallLength,
  height: SmallLength,
  from: MaxValue,
  to: MaxValue,
  seed: u64,
) {
  before = samples.speckled(width, height, from, seed)
  after = convert(before, to)
  expect (after.width, after.height, after.max_value) == (width, height, to)
  for y, row in before.rows {
    for x, pixel in row {
      for channel, level in pixel {
        expect after.rows[y][x][channel] == plain_level(level, from, to)
      }
    }
  }
}
