import ./image { Channel, MaxValue, Pixel }
import ./samples { SmallLength }

const even_curve = Curve { shadows: 100.0, midtones: 100.0, highlights: 100.0 }
const usual = Film { size: 2.0, strength: 4.0, curve: even_curve, seed: 0 }

fn flat(level: u16, max_value: MaxValue = 255) -> Image {
  samples.painted(96, 96, max_value, (_, _) => [level; 3])
}

// The root mean square of how far the pixels are from `level` in one channel.
fn spread(pixels: [Pixel], channel: Channel, level: u16) -> F64 {
  (F64(pixels.sum(pixel => (Int(pixel[channel]) - level).pow(2))) / F64(pixels.size)).sqrt()
}

// The spread of what's been added to a flat photo's green channel, in levels.
fn added_deviation(level: u16, film: Film, max_value: MaxValue = 255) -> F64 {
  spread(add(flat(level, max_value), film).rows.flat_map(row => row), 1, level)
}

// Grain is random, so a deviation that's measured may be this share above or below the one wanted.
const tolerance = 0.07

// Where no grain is wanted, there has to be none at all.
fn expect_near(measured: F64, wanted: F64) {
  if wanted == 0.0 {
    expect measured == 0.0
  } else {
    expect 1.0 - tolerance < measured / wanted < 1.0 + tolerance
  }
}

// The mean difference between the pixels in these columns and those to their left, in levels.
fn roughness(photo: Image, columns: [Int]) -> F64 {
  total = photo.rows.sum(row => columns.sum(x => (Int(row[x][1]) - row[x - 1][1]).abs()))
  F64(total) / F64(photo.height * columns.size)
}

fn transposed(photo: Image) -> Image {
  samples.painted(photo.height, photo.width, photo.max_value, (x, y) => photo.rows[x][y])
}

// Grain on a flat, mid-gray photo.
fn swatch(size: GrainSize) -> Image {
  add(samples.painted(160, 160, 65535, (_, _) => [32768; 3]), Film { ..usual, size })
}

// How alike a swatch's grain is at pixels this far apart: 1 if the same, and 0 if unrelated.
fn likeness(grainy: Image, across: Int, down: Int) -> F64 {
  var products = 0, squares = 0
  for y in 0..grainy.height - down {
    for x in max(-across, 0)..grainy.width - max(across, 0) {
      here = Int(grainy.rows[y][x][1]) - 32768
      products += here * (Int(grainy.rows[y + down][x + across][1]) - 32768)
      squares += here * here
    }
  }

  F64(products) / F64(squares)
}

// Checks the spec's rules in its own words, without the code's regions or its luminance.
fn expect_rules(before: Image, after: Image, side: Int) {
  expect (after.width, after.height, after.max_value)
    == (before.width, before.height, before.max_value)
  var shifts = Map<(Int, Int), Int>()
  for y, row in after.rows {
    for x, pixel in row {
      for channel, weight in [2126, 7152, 722] {
        was = before.rows[y][x][channel]
        expect pixel[channel] < before.max_value or pixel[channel] == was
        shifts.get_or_insert((x / side, y / side), 0) += weight * (Int(pixel[channel]) - was)
      }
    }
  }

  expect shifts.all((_, shift) => shift == 0)
}

// The standard deviation that the options ask for at one pixel, in levels, before any fading.
fn asked_deviation(photo: Image, film: Film, x: Int, y: Int) -> F64 {
  around = photo.rows[max(y - 2, 0)..min(y + 3, photo.height)].flat_map(
    row => row[max(x - 2, 0)..min(x + 3, photo.width)]
  )
  full = F64(photo.max_value)
  luminance = around.sum(pixel => color.of(pixel).brightness_in_levels()) / F64(around.size) / full
  full * film.strength / 100.0 * film.curve.share_at(luminance)
}

// No channel moves more than 3.25 times the deviation that's asked for at its pixel, to the nearest
// level. `coverage` gives the share of that deviation that each pixel gets.
fn expect_limited(before: Image, after: Image, film: Film, coverage: fn(Int, Int) -> F64) {
  for y, row in after.rows {
    for x, pixel in row {
      limit = (3.25 * coverage(x, y) * asked_deviation(before, film, x, y) + 1e-6).round()
      for channel, was in before.rows[y][x] {
        expect (F64(pixel[channel]) - F64(was)).abs() <= limit
      }
    }
  }
}

test "the rules hold for any photo and any film" (
  width: SmallLength,
  height: SmallLength,
  max_value: MaxValue,
  film: Film,
) {
  photo = samples.speckled(width, height, max_value, film.seed)
  expect_rules(photo, add(photo, film), film.region_side())
}

test "the rules hold at the extremes" {
  photo = samples.speckled(33, 17, each(1, 2, 3, 255, 256, 65535), 1)
  film = Film { ..usual, size: each(1.0, 2.1, 40.0, F64.max_value()), strength: 100.0 }
  expect_rules(photo, add(photo, film), film.region_side())
}

test "a region is 8 grains wide, from 16 to 256 pixels" {
  sizes: List<GrainSize> = [1.0, 2.0, 2.1, 32.0, 1000.0]
  expect sizes.map(size => Int(Film { ..usual, size }.region_side())) == [16, 16, 17, 256, 256]
}

test "the strength is the grain's standard deviation, at any size and depth" {
  film = Film { ..usual, size: each(1.0, 2.0, 4.0), strength: each(2.0, 10.0) }
  max_value: MaxValue = each(255, 65535)
  percent = 100.0 * added_deviation(u16(max_value / 2), film, max_value) / F64(max_value)
  expect_near(percent, film.strength)
}

test "the curve sets the grain of each tone" {
  film = Film { ..usual, curve: Curve { shadows: 25.0, midtones: 50.0, highlights: 100.0 } }
  (level, share) = each((40, 0.25), (128, 0.5), (215, 1.0))
  expect_near(added_deviation(u16(level), film), 0.04 * 255.0 * share)
}

test "the shadows, midtones and highlights of one photo each get their own grain" {
  film = Film { ..usual, curve: Curve { shadows: 25.0, midtones: 50.0, highlights: 100.0 } }
  tones: List<(u16, F64)> = [(10000, 0.25), (32768, 0.5), (55000, 1.0)]

  // Each row and each column of these tiles has all three tones.
  tiles = samples.painted(192, 192, 65535, (x, y) => [tones[(x / 64 + y / 64) % 3].0; 3])
  grainy = add(tiles, film)
  for row in 0..3 {
    for column in 0..3 {
      (level, share) = tones[(column + row) % 3]
      inside = grainy.rows[64 * row + 2..64 * row + 62].flat_map(
        pixels => pixels[64 * column + 2..64 * column + 62]
      )
      expect_near(spread(inside, 1, level), 0.04 * 65535.0 * share)
    }
  }
}

test "a color's tone is its luminance, and not the level of each channel" {
  film = Film { ..usual, curve: Curve { shadows: 0.0, midtones: 100.0, highlights: 100.0 } }
  blue = samples.painted(32, 32, 255, (_, _) => [26, 26, 230])
  expect add(blue, film).rows == blue.rows

  green = add(samples.painted(96, 96, 255, (_, _) => [30, 200, 30]), film)
  expect_near(spread(green.rows.flat_map(row => row), each(0, 2), 30), 0.04 * 255.0)
}

test "a bright spot in the shadows brings grain to exactly the 5x5 pixels around it" {
  // The spots are inside a region, where four regions meet, and in the photo's corners.
  (spot_x, spot_y) = each((7, 22), (16, 15), (0, 0), (39, 29))
  photo = samples.painted(40, 30, 65535, (x, y) => {
    if (x, y) == (spot_x, spot_y) { [60000; 3] } else { [10900; 3] }
  })

  curve = Curve { shadows: 0.0, midtones: 100.0, highlights: 100.0 }
  grainy = add(photo, Film { ..usual, strength: 100.0, curve })
  for y, row in grainy.rows {
    for x, pixel in row {
      expect (pixel != photo.rows[y][x]) == ((x - spot_x).abs() <= 2 and (y - spot_y).abs() <= 2)
    }
  }
}

test "grain follows the luminance around a pixel, and not the pixel's own" {
  checkers =
    samples.painted(32, 32, 255, (x, y) => if (x + y) % 2 == 0 { [30; 3] } else { [225; 3] })
  film = Film { ..usual, curve: Curve { shadows: 0.0, midtones: 100.0, highlights: 0.0 } }
  expect add(checkers, film).rows != checkers.rows
  expect added_deviation(each(30, 225), film) == 0.0
}

test "grain fades near 0 and the maximum, so it leaves no flat spots there" {
  level: u16 = each(500, 2000, 63534, 65034)
  pixels = add(flat(level, 65535), usual).rows.flat_map(row => row)
  room = min(level, 65534 - level)
  expect_near(spread(pixels, 1, level), 0.4 * F64(room))
  expect pixels.count(pixel => pixel[1] is 0 | 65534) < pixels.size / 100
}

test "a channel that's near an end fades without the others" {
  orange = add(samples.painted(96, 96, 65535, (_, _) => [65034, 32768, 1000]), usual)
  (channel, level, wanted) = each((0, 65034, 200.0), (1, 32768, 2621.0), (2, 1000, 400.0))
  expect_near(spread(orange.rows.flat_map(row => row), channel, u16(level)), wanted)
}

test "mid-gray gets no more grain than a strength of 20 gives" {
  strongest = added_deviation(32767, Film { ..usual, strength: 100.0 }, 65535)
  expect added_deviation(32767, Film { ..usual, strength: 20.0 }, 65535) == strongest
  expect added_deviation(32767, Film { ..usual, strength: 19.0 }, 65535) < strongest
}

test "larger grain varies more slowly" {
  columns = List.filled_by(95, x => x + 1)
  sizes: List<GrainSize> = [1.0, 3.0, 9.0]
  steps = sizes.map(size => roughness(add(flat(128), Film { ..usual, size }), columns))

  // At a size of 1, neighbors are already unrelated, so the first ratio can't be as large.
  expect steps[0] > 1.25 * steps[1] and steps[1] > 2.0 * steps[2]
}

test "a clump is round, and about as wide as the grain size" {
  size = each(2, 4, 6)
  grainy = swatch(F64(size))
  half = size / 2
  for (across, down) in [(1, 0), (0, 1)] {
    expect 0.24 < likeness(grainy, across * half, down * half) < 0.34
    expect likeness(grainy, across * size, down * size).abs() < 0.1
  }

  for across in [half, -half] { expect 0.1 < likeness(grainy, across, half) < 0.22 }
}

test "the grain doesn't repeat from one region to another" {
  grainy = swatch(2.0)
  for down in 0..=64 by 16 {
    for across in -64..=64 by 16 {
      if (across, down) != (0, 0) { expect likeness(grainy, across, down).abs() < 0.1 }
    }
  }
}

test "the edges of regions don't show, across or down, even when the correction is large" {
  wide = samples.painted(512, 64, 65535, (_, _) => [32768; 3])
  film = Film { ..usual, size: 200.0, seed: each(0, 1) }
  for grainy in [add(wide, film), transposed(add(transposed(wide), film))] {
    expect roughness(grainy, [256]) < 3.0 * roughness(grainy, [254, 255, 257, 258])
  }
}

test "a speck in a print's white border gets no more grain than the picture does" {
  // The picture's last row is the first of a region, and the speck is in that region's middle.
  scan = samples.painted(128, 256, 255, (x, y) => {
    if y <= 128 or (x, y) == (64, 192) { [128; 3] } else { [255; 3] }
  })

  grainy = add(scan, Film { ..usual, size: 16.0, seed: each(0, 1, 2, 3) })
  expect 95 <= grainy.rows[192][64][1] <= 161
}

test "no channel moves more than 3.25 times the deviation that's asked for at its pixel" (
  width: SmallLength,
  height: SmallLength,
  max_value: MaxValue,
  film: Film,
) {
  photo = samples.marked(width, height, max_value, film.seed)
  expect_limited(photo, add(photo, film), film, (_, _) => 1.0)
}

// The totals would hold without this, but balancing would then flatten the grain to keep them.
test "a region's grain adds up to 0 before it's rounded" (
  width: SmallLength,
  height: SmallLength,
  max_value: MaxValue,
  film: Film,
) {
  photo = samples.speckled(width, height, max_value, film.seed)
  grains = film.grains(photo, Region { left: 0, top: 0, width, height }, :everywhere)
  for channel in 0..3 {
    expect grains.sum(grain => grain.change.level(channel)).abs() < 0.001
  }
}

test "the faintest strength doesn't overflow the correction" {
  film = Film { ..usual, strength: 5e-324 }
  grains =
    film.grains(flat(700, 1451), Region { left: 0, top: 0, width: 2, height: 2 }, :everywhere)
  expect grains.all(grain => grain.change.green.abs() < 0.001)
}

test "a gray photo stays gray" {
  ramp = samples.painted(64, 20, 255, (x, _) => [u16(4 * x); 3])
  for row in add(ramp, usual).rows { expect row.all(pixel => pixel[0] == pixel[1] == pixel[2]) }
}

test "a strength of 0 changes nothing, and nor does grain on black or white" {
  expect added_deviation(128, Film { ..usual, strength: 0.0 }) == 0.0
  expect added_deviation(each(0, 255), Film { ..usual, strength: 100.0 }) == 0.0
}

test "the seed chooses the pattern" {
  expect add(flat(128), usual).rows == add(flat(128), usual).rows
  expect add(flat(128), usual).rows != add(flat(128), Film { ..usual, seed: 1 }).rows
}

// ## Masks

test "an all-white mask gives the same photo as none" (
  width: SmallLength,
  height: SmallLength,
  max_value: MaxValue,
  white: MaxValue,
  film: Film,
) {
  photo = samples.speckled(width, height, max_value, film.seed)
  painting = samples.painted(width, height, white, (_, _) => [u16(white); 3])
  expect add(photo, film, :painted(Frozen.of(painting))).rows == add(photo, film).rows
}

test "with any mask the rules hold, and no pixel moves more than its coverage allows" (
  width: SmallLength,
  height: SmallLength,
  max_value: MaxValue,
  white: MaxValue,
  film: Film,
) {
  photo = samples.speckled(width, height, max_value, film.seed)
  painting = samples.marked(width, height, white, film.seed +% 1)
  grainy = add(photo, film, :painted(Frozen.of(painting)))
  expect_rules(photo, grainy, film.region_side())
  expect_limited(photo, grainy, film, (x, y) => {
    color.of(painting.rows[y][x]).brightness_in_levels() / F64(white)
  })
}

test "coverage multiplies the deviation, even where the grain has already faded" {
  (level, full_deviation) = each((32768, 2621.0), (1000, 400.0))
  photo = flat(u16(level), 65535)

  // Each region has stripes of every coverage, from 0 to 1 in quarters.
  stripes = samples.painted(96, 96, 4, (x, _) => [u16(x % 5); 3])
  grainy = add(photo, usual, :painted(Frozen.of(stripes)))
  for quarters in 0..=4 {
    columns = List.filled_by(19, stripe => 5 * stripe + quarters)
    measured = spread(grainy.rows.flat_map(row => columns.map(x => row[x])), 1, u16(level))
    wanted = full_deviation * F64(quarters) / 4.0
    expect_near(measured, wanted)
  }
}

test "a region with one covered pixel stays unchanged" {
  dots =
    samples.painted(96, 96, 1, (x, y) => if x % 16 == 3 and y % 16 == 8 { [1; 3] } else { [0; 3] })
  photo = flat(32768, 65535)
  expect add(photo, Film { ..usual, strength: 20.0 }, :painted(Frozen.of(dots))).rows == photo.rows
}
