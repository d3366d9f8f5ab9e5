import random
import ./grain { Film }
import ./image { MaxValue }
import ./samples

// The strength and the curve, as text.
fn levels_of(scan: Image) -> Text {
  measured = measure(scan)
  "{measured.strength} {measured.curve}"
}

test "the strength is the largest deviation, and the curve is each as a percentage of it" {
  expect levels_of(samples.checkered(125, [(38, 2), (70, 5), (100, 1)])) == "4 40,100,20"
  expect levels_of(samples.checkered(65535, [(60000, 999), (9000, 1500), (30000, 7)]))
    == "2.29 100,0,67"
}

test "a range takes the median of its squares" {
  expect levels_of(samples.checkered(100, [(50, 30), (50, 1), (50, 2)])) == "2 100,100,100"
  expect levels_of(samples.checkered(100, [(50, 30), (50, 1), (50, 5), (50, 2)]))
    == "3.5 100,100,100"
}

test "a range with no squares takes the mean of the others" {
  expect levels_of(samples.checkered(100, [(20, 4), (80, 1)])) == "4 100,63,25"
  expect levels_of(samples.checkered(100, [(20, 0), (50, 3)])) == "3 0,100,50"
}

test "a square at exactly 1/3 or 2/3 is in the midtones" {
  third = each(85, 7, 100, 21845)
  for level in [third, 2 * third] {
    measured =
      measure(samples.checkered(3 * third, [(third - 1, 1), (level, 4), (2 * third + 1, 2)]))
    expect "{measured.curve}" == "25,100,50"
  }
}

test "only the last step rounds, and halves go up" {
  expect levels_of(samples.checkered(20000, [(3000, 1), (10000, 200), (17000, 201)]))
    == "1.01 0,100,100"
  expect levels_of(samples.checkered(20000, [(3000, 1), (10000, 8), (17000, 3)]))
    == "0.04 13,100,38"
  expect levels_of(samples.checkered(20000, [(10000, 1)])) == "0.01 100,100,100"
}

test "halves go up in heavy 16-bit grain too, and what's just under them goes down" {
  expect levels_of(samples.checkered(65535, [(12000, 5577), (32000, 6600)])) == "10.07 85,100,92"

  halfway = samples.checkered(40000, [(20000, 9622)])
  expect levels_of(halfway) == "24.06 100,100,100"

  just_under = samples.painted(32, 32, 40000, (x, y) => {
    if (x, y) == (1, 0) { [10378, 10378, 10379] } else { halfway.rows[y][x] }
  })

  expect levels_of(just_under) == "24.05 100,100,100"
}

test "one channel of one pixel at 0 or the maximum leaves its square out" {
  scan = samples.checkered(100, [(50, 2), (50, 10)])
  (end, channel, spot) = (each(0, 100), each(0..3), each((32, 0), (63, 31)))
  clipped = samples.painted(64, 32, 100, (x, y) => {
    var pixel = scan.rows[y][x]
    if (x, y) == spot { pixel[channel] = u16(end) }
    pixel
  })

  expect levels_of(clipped) == "2 100,100,100"
}

test "a scan has no grain if no square is left, or its strength rounds to 0.00" {
  expect measure(
    samples.painted(31, 64, 255, (x, y) => [u16(100 + (x + y) % 2); 3])
  ) fails NoGrain {}
  expect measure(
    samples.painted(64, 31, 255, (x, y) => [u16(100 + (x + y) % 2); 3])
  ) fails NoGrain {}
  expect measure(samples.checkered(255, [(5, 5), (250, 5)])) fails NoGrain {}
  expect measure(samples.checkered(255, [(128, 0)])) fails NoGrain {}
  expect measure(samples.checkered(20001, [(10000, 1)])) fails NoGrain {}
}

test "shading isn't grain" {
  expect measure(
    samples.painted(64, 64, 999, (x, y) => [u16(400 + 7 * x - 3 * y); 3])
  ) fails NoGrain {}
}

// ## The size

fn grainy_gray(size: GrainSize, seed: u64, max_value: MaxValue = 255) -> Image {
  gray = samples.painted(256, 256, max_value, (_, _) => [u16((max_value + 1) / 2); 3])
  grain.add(gray, Film { size, strength: 4.0, curve: curve.print_film, seed })
}

test "this program's grain measures within half a pixel or 15%, at sizes 1 to 8" {
  halves = each(2..=16)
  size = F64(halves) / 2.0
  measured = measure(grainy_gray(size, u64(halves), each(255, 65535)))
  expect (measured.size - size).abs() <= max(0.5, 0.15 * size)
}

test "shading, smooth patches and a few edges hardly change the size" {
  grainy = grainy_gray(3.0, 0, 65535)
  scan = samples.painted(256, 256, 65535, (x, y) => {
    shade = 40 * x - 30 * y + if y >= 240 { 12000 } else { 0 }
    [u16(shade + if x < 160 { 10000 } else { Int(grainy.rows[y][x][1]) }); 3]
  })

  expect (measure(scan).size - measure(grainy).size).abs() < 0.15
}

test "the size follows README.md's rule, across and down alike" {
  // The correlation is 1 along these stripes. Across them it's -1/31 at 1 pixel. Those average
  // 15/31, so the reach is 31/32.
  is_upright = each(true, false)
  stripes = samples.painted(32, 32, 255, (x, y) => {
    [u16([100, 110, 110, 100][(if is_upright { x } else { y }) % 4]); 3]
  })

  expect measure(stripes).size == 2.8
}

test "the size is at least 1" {
  expect measure(samples.checkered(255, [(128, 9)])).size == 1.0
}

// ## Halves, in whole numbers

// The nearest whole number to a fraction, with a half going up.
fn nearest(numerator: Int, denominator: Int) -> F64 {
  F64((2 * numerator + denominator) / (2 * denominator))
}

// An odd multiple of `unit`, from `unit` up to `most`.
fn odd_multiple(edit rng: random.Rng, unit: Int, most: Int) -> Int {
  unit * (2 * rng.below((most / unit + 1) / 2) + 1)
}

test "a strength at or next to a half is rounded as its exact fraction is" (seed: u64) {
  // With these, the strength is an odd number of half hundredths.
  var rng = random.new(seed)
  units = [32, 160, 800, 4000, 20000][rng.below(5)]
  unit = 1 + rng.below(65535 / units)
  max_value = units * unit
  halfway = odd_multiple(edit rng, unit, max_value / 2 - 2)
  for step in max(halfway - 1, 2)..=halfway + 1 {
    measured = measure(samples.checkered(max_value, [(max_value / 2, step)]))
    expect measured.strength == nearest(10000 * step, max_value) / 100.0
  }
}

test "a share at or next to a half is rounded as its exact fraction is" (seed: u64) {
  // The highlights have no squares, so theirs is the mean of the other two.
  var rng = random.new(seed)
  unit = 1 + rng.below(100)
  largest = 200 * unit
  halfway = (1 + rng.below(2)) * odd_multiple(edit rng, unit, largest / 2)
  for step in halfway - 1..=halfway + 1 {
    measured = measure(samples.checkered(65535, [(21000, step), (32000, largest)]))
    expect measured.curve.shadows == nearest(100 * step, largest)
    expect measured.curve.highlights == nearest(50 * (step + largest), largest)
  }
}

test "a size that's exactly halfway goes up, between any two colors" (seed: u64) {
  // The correlation at 1 pixel is -1/31 across and 1/31 down. So the reach is 1/2, and the size is
  // exactly 1.15.
  var rng = random.new(seed)
  colors: List<Pixel> = List.filled_by(2, at => {
    [u16(1 + rng.below(65534)), u16(1 + 45000 * at + rng.below(20000)), u16(1 + rng.below(65534))]
  })

  plaid = samples.painted(32, 32, 65535, (x, y) => colors[((x + 1) / 2 + y / 2) % 2])
  expect measure(plaid).size == 1.2
}

// ## A plain model, from README.md's steps

// Fits the plane by improving one of its terms at a time, until it settles.
fn plain_deviation(brightness: [F64]) -> F64 {
  var left = copy brightness
  terms = [
    List.filled(1024, 1.0),
    List.filled_by(1024, at => F64(at % 32) / 31.0 - 0.45),
    List.filled_by(1024, at => F64(at / 32) / 31.0 - 0.45),
  ]
  for _ in 0..12 {
    for term in terms {
      var overlap = 0.0
      for at, value in left { overlap += value * term[at] }
      amount = overlap / term.sum(value => value * value)
      for at, value in term { left[at] -= amount * value }
    }
  }

  (left.sum(value => value * value) / 1024.0).sqrt()
}

// The unrounded deviation of each range, as a percentage, or nothing if no square is left.
fn plain_deviations(scan: Image) -> List<F64> {
  full = F64(scan.max_value)
  var squares = Map<(Int, Int), List<Pixel>>()
  for y, row in scan.rows {
    for x, pixel in row { squares.get_or_insert((x / 32, y / 32), []).push(pixel) }
  }

  var ranges = List.filled(3, List<F64>())
  for _, pixels in squares {
    if pixels.size < 1024 or pixels.any(pixel => pixel.has(0) or pixel.has(u16(scan.max_value))) {
      continue
    }

    brightness = pixels.map(pixel => color.of(pixel).brightness_in_levels() / full)
    mean = brightness.sum() / 1024.0
    range = if mean < 1.0 / 3.0 - 1e-13 { 0 } else if mean > 2.0 / 3.0 + 1e-13 { 2 } else { 1 }
    ranges[range].push(100.0 * plain_deviation(brightness))
  }

  medians = ranges.map(range => {
    ordered = range.sorted_by(deviation => deviation)
    if ordered.is_empty() {
      -1.0
    } else {
      (ordered[(range.size - 1) / 2] + ordered[range.size / 2]) / 2.0
    }
  })

  found = medians.filter(deviation => deviation >= 0.0)
  if found.is_empty() { return [] }
  medians.map(deviation => if deviation < 0.0 { found.sum() / F64(found.size) } else { deviation })
}

// Each square has its own tone, shading and colored noise, and some reach the ends of the range.
fn patchwork(width: Int, height: Int, max_value: MaxValue, seed: u64) -> Image {
  var rng = random.new(seed)
  looks = List.filled_by(16, _ => [rng.float(), rng.float() - 0.5, rng.float() - 0.5, rng.float()])
  samples.painted(width, height, max_value, (x, y) => {
    [tone, across, down, noise] = looks[y / 32 * 4 + x / 32]
    shade = tone + (across * F64(x % 32) + down * F64(y % 32)) / 200.0
    var pixel: Pixel = [0; 3]
    for edit level in pixel {
      share = shade + noise * (rng.float() - 0.5) / 5.0
      level = u16((share * F64(max_value + 1)).to_int_clamped(0, max_value))
    }

    pixel
  })
}

test "the strength and the curve match a plain model, and all are rounded as printed" (
  max_value: MaxValue,
  seed: u64,
) {
  var rng = random.new(~seed)
  scan = patchwork(20 + rng.below(109), 20 + rng.below(109), max_value, seed)
  wanted = plain_deviations(scan)
  strength = wanted.max() else 0.0
  measured = measure(scan) catch NoGrain {} {
    expect strength < 0.005 + 1e-9
    return
  }

  expect measured.size.to_fixed(1).to_float() == measured.size
  expect measured.strength.to_fixed(2).to_float() == measured.strength
  expect measured.strength > 0.0 and (measured.strength - strength).abs() < 0.005 + 1e-9
  for range, share in [measured.curve.shadows, measured.curve.midtones, measured.curve.highlights] {
    expect share == share.round() and (share - 100.0 * wanted[range] / strength).abs() < 0.5 + 1e-6
  }
}
