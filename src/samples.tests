// Photos for tests.
import random
import ./image { Image, Length, MaxValue, Pixel }

pub type SmallLength = Int where 1 <= it <= 40

pub fn painted(
  width: Length,
  height: Length,
  max_value: MaxValue,
  paint: fn(Int, Int) -> Pixel,
) -> Image {
  rows = List.filled_by(height, y => List.filled_by(width, x => paint(x, y)))
  Image(width, height, max_value, rows)
}

// Half of the levels are at or next to an end of the range, where the rules are hardest to keep.
fn harsh_level(edit rng: random.Rng, max_value: MaxValue) -> u16 {
  ends = [0, 1, max_value - 1, max_value]
  u16(if rng.below(2) == 0 { ends[rng.below(4)] } else { rng.below(max_value + 1) })
}

pub fn speckled(width: Length, height: Length, max_value: MaxValue, seed: u64) -> Image {
  var rng = random.new(seed)
  painted(width, height, max_value, (_, _) => {
    [
      harsh_level(edit rng, max_value),
      harsh_level(edit rng, max_value),
      harsh_level(edit rng, max_value),
    ]
  })
}
