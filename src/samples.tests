// Photos for tests.
import random
import ./image { Image, Length, MaxValue, Pixel }

pub type SmallLength = Int where 1 <= it <= 40

pub fn painted(
  width: Length,
  height: Length,
  max_value: MaxValue,
  paint: fn(Int, Int) -> Pixel,
) -> Image {
  rows = List.filled_by(height, y => List.filled_by(width, x => paint(x, y)))
  Image(width, height, max_value, rows)
}

// Half of the levels are at or next to an end of the range, where the rules are hardest to keep.
fn harsh_level(edit rng: random.Rng, max_value: MaxValue) -> u16 {
  ends = [0, 1, max_value - 1, max_value]
  u16(if rng.below(2) == 0 { ends[rng.below(4)] } else { rng.below(max_value + 1) })
}

pub fn speckled(width: Length, height: Length, max_value: MaxValue, seed: u64) -> Image {
  var rng = random.new(seed)
  painted(width, height, max_value, (_, _) => {
    [
      harsh_level(edit rng, max_value),
      harsh_level(edit rng, max_value),
      harsh_level(edit rng, max_value),
    ]
  })
}

fn any_level(edit rng: random.Rng, max_value: MaxValue) -> u16 { u16(rng.below(max_value + 1)) }

// Half of these are one pixel long, and half start at the photo's edge, which is a region's too.
fn harsh_span(edit rng: random.Rng, length: Length) -> (Int, Int) {
  start = if rng.below(2) == 0 { 0 } else { rng.below(length) }
  (start, start + 1 + if rng.below(2) == 0 { 0 } else { rng.below(length - start) })
}

// A few specks, lines and blocks on black or white, so that much of a region gets no grain.
pub fn marked(width: Length, height: Length, max_value: MaxValue, seed: u64) -> Image {
  var rng = random.new(seed)
  var rows = List.filled(height, List.filled(width, [u16(rng.below(2) * max_value); 3]))
  for _ in 0..4 {
    (left, right) = harsh_span(edit rng, width)
    (top, bottom) = harsh_span(edit rng, height)
    paint = [
      any_level(edit rng, max_value),
      any_level(edit rng, max_value),
      any_level(edit rng, max_value),
    ]
    for y in top..bottom {
      for x in left..right { rows[y][x] = paint }
    }
  }

  Image(width, height, max_value, rows)
}

// A row of 32x32 squares. Each is a gray level, with pixels that alternate a step below and above
// it, so that its deviation is that step.
pub fn checkered(max_value: MaxValue, squares: [(Int, Int)]) -> Image {
  painted(32 * squares.size, 32, max_value, (x, y) => {
    (level, step) = squares[x / 32]
    [u16(if (x + y) % 2 == 0 { level - step } else { level + step }); 3]
  })
}
