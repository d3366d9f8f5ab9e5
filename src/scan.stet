// Measures the grain that a scan already has.
import parallel
import sorted
import ./color
import ./curve { Curve, Percent }
import ./grain { GrainSize }
import ./image { Image, Pixel }

// What was measured, rounded as it's printed.
pub data Measured { size: GrainSize, strength: Percent, curve: Curve }

pub type NoGrain {}

// The scan is measured in squares of this side.
const side = 32
const area = side * side

type Tone = shadows | midtones | highlights

// The deviation is in parts of a level. A square with no deviation has no reach.
data Square { tone: Tone, deviation: F64, reach: F64? }

// How far a column or a row is from the middle of its square, in half pixels.
fn from_middle(offset: Int) -> Int { 2 * offset - (side - 1) }

// The sum of from_middle squared, over all of a square's pixels.
const spread = area * (side * side - 1) / 3

// What's left of a square's brightness, row by row, once the best-fitting plane is subtracted.
// From the middle, the plane's height and its two slopes can each be fitted alone.
fn without_plane(brightness: [Int]) -> List<F64> {
  var total = 0, tilt_across = 0, tilt_down = 0
  for at, value in brightness {
    total += value
    tilt_across += value * from_middle(at % side)
    tilt_down += value * from_middle(at / side)
  }

  List.filled_by(area, at => {
    tilt = tilt_across * from_middle(at % side) + tilt_down * from_middle(at / side)
    F64(brightness[at]) - F64(total) / F64(area) - F64(tilt) / F64(spread)
  })
}

// The mean product of the values that are this far apart in a square, across and down.
fn covariance(residue: [F64], distance: Int) -> F64 {
  var total = 0.0
  for line in 0..side {
    for near in 0..side - distance {
      far = near + distance
      total += residue[line * side + near] * residue[line * side + far]
      total += residue[near * side + line] * residue[far * side + line]
    }
  }

  total / F64(2 * side * (side - distance))
}

// The distance at which the correlation of two pixels first falls to 1/2. It's interpolated between
// whole pixels, and is at most as far as a square can show.
fn reach(residue: [F64], variance: F64) -> F64 {
  var nearer = 1.0
  for distance in 1..side {
    correlation = covariance(residue, distance) / variance
    if correlation <= 0.5 {
      return F64(distance) - (0.5 - correlation) / (nearer - correlation)
    }

    nearer = correlation
  }

  F64(side - 1)
}

// This line was fitted to the program's own grain at sizes 1 to 8, and changes with Film.noise.
fn size_for(reach: F64) -> F64 { max(3.5 * reach - 0.6, 1.0) }

// This compares whole numbers, so a square at exactly 1/3 or 2/3 is in the midtones.
fn tone_of(brightness: [Int], max_value: Int) -> Tone {
  thirds = 3 * brightness.sum()
  white = area * color.parts_per_level * max_value
  if thirds < white { :shadows } else if thirds > 2 * white { :highlights } else { :midtones }
}

// Returns none if any channel is at 0 or the maximum, where grain is cut off.
fn square_at(scan: Image, left: Int, top: Int) -> Square? {
  pixels: List<Pixel> = scan.rows[top..top + side].flat_map(row => row[left..left + side])
  if pixels.any(pixel => pixel.any(level => level == 0 or level == scan.max_value)) { return none }

  brightness = pixels.map(color.brightness_in_parts)
  residue = without_plane(brightness)
  variance = residue.sum(value => value * value) / F64(area)
  Square {
    tone: tone_of(brightness, scan.max_value),
    deviation: variance.sqrt(),
    reach: if variance > 0.0 { reach(residue, variance) } else { none },
  }
}

fn whole_squares(scan: Image) -> List<Square> {
  columns = scan.width / side
  parallel
    .filled_by(columns * (scan.height / side), at => {
      square_at(scan, at % columns * side, at / columns * side)
    })
    .filter_map(square => square)
}

// Returns none if there are no values.
fn median(values: [F64]) -> F64? { sorted.quantiles(values, [0.5]).map(found => found[0]) }

// Rounds a count of a setting's last printed digit, with a half going up. Summing a square in
// floats can leave an exact half up to 3e-10 short, so a miss of a little more than that counts as
// a half.
fn round_half_up(count: F64) -> F64 { (count + 5e-10).round() }

// README.md allows no miss of a billionth.
expect round_half_up(4999.5 - 3e-10) == 5000.0 and round_half_up(4999.5 - 1e-9) == 4999.0

pub fn measure(scan: Image) -> Measured {
  squares = whole_squares(scan)
  medians = Tone.all.map(tone => {
    median(squares.filter(square => square.tone == tone).map(square => square.deviation))
  })

  found = medians.filter_map(deviation => deviation)
  largest = found.max() else fail NoGrain {}

  // A level has 10,000 parts, and the maximum value is 10,000 hundredths of a percent.
  hundredths = round_half_up(largest / F64(scan.max_value))
  if hundredths == 0.0 { fail NoGrain {} }

  mean = found.sum() / F64(found.size)
  shares = medians.map(deviation => round_half_up(100.0 * (deviation else mean) / largest))
  usual_reach = median(squares.filter_map(square => square.reach)) else panic("a square has grain")
  Measured {
    size: round_half_up(size_for(usual_reach) * 10.0) / 10.0,
    strength: hundredths / 100.0,
    curve: Curve { shadows: shares[0], midtones: shares[1], highlights: shares[2] },
  }
}
