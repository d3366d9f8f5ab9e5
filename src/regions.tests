import ./samples { SmallLength }

fn shift_from_gray(paint: fn(Int, Int) -> image.Pixel) -> Text {
  before = samples.painted(5, 3, 255, (_, _) => [100; 3])
  largest_shift(before, samples.painted(5, 3, 255, paint), 2).to_fixed(4)
}

test "every pixel is in exactly one region" (
  width: SmallLength,
  height: SmallLength,
  side: SmallLength,
) {
  photo = samples.painted(width, height, 1, (_, _) => [0; 3])
  var visits = List.filled(width * height, 0)
  for row in 0..rows(photo, side) {
    for column in 0..columns(photo, side) {
      region = at(photo, side, column, row)
      for y in region.top..region.top + region.height {
        for x in region.left..region.left + region.width { visits[y * width + x] += 1 }
      }
    }
  }

  expect visits.all(count => count == 1)
}

// In ten-thousandths of a level.
fn plain_brightness(pixel: image.Pixel) -> Int {
  2126 * Int(pixel[0]) + 7152 * Int(pixel[1]) + 722 * Int(pixel[2])
}

// In the levels of `after`, and without the code's regions or its luminance.
fn plain_largest_shift(before: Image, after: Image, side: Int) -> F64 {
  var shifts = Map<(Int, Int), List<Int>>()
  for y, row in after.rows {
    for x, pixel in row {
      shift = plain_brightness(pixel) * before.max_value
        - plain_brightness(before.rows[y][x]) * after.max_value
      shifts.get_or_insert((x / side, y / side), []).push(shift)
    }
  }

  var largest = 0.0
  for _, shift in shifts {
    largest = max(largest, F64(shift.sum().abs()) / F64(shift.size))
  }

  largest / 10000.0 / F64(before.max_value)
}

test "the largest shift matches a plain model" (
  width: SmallLength,
  height: SmallLength,
  side: SmallLength,
  max_value: image.MaxValue,
  other_max_value: image.MaxValue,
  seed: u64,
) {
  before = samples.speckled(width, height, max_value, seed)
  after = samples.speckled(width, height, each(max_value, other_max_value), seed +% 1)
  wanted = plain_largest_shift(before, after, side)
  expect (largest_shift(before, after, side) - wanted).abs() < 1e-6
}

test "a shift is averaged over its own region, even one that's cut short" {
  expect shift_from_gray((x, y) => if (x, y) == (3, 1) { [110; 3] } else { [100; 3] }) == "2.5000"
  expect shift_from_gray((x, y) => if (x, y) == (4, 0) { [90; 3] } else { [100; 3] }) == "5.0000"
  expect shift_from_gray((x, y) => if (x, y) == (4, 2) { [90; 3] } else { [100; 3] }) == "10.0000"
}

test "changes cancel within a region, but not between regions" {
  expect shift_from_gray((x, _) => [u16([90, 110, 100, 100, 100][x]); 3]) == "0.0000"
  expect shift_from_gray((x, _) => [u16([100, 90, 110, 100, 100][x]); 3]) == "5.0000"
}

test "a shift is in the new photo's levels, and the old mean isn't rounded" {
  before = samples.painted(2, 2, 1000, (_, _) => [503; 3])
  expect largest_shift(before, samples.painted(2, 2, 100, (_, _) => [50; 3]), 2).to_fixed(4)
    == "0.3000"
}

test "each channel counts by its share of luminance" {
  expect shift_from_gray((_, _) => [101, 100, 100]) == "0.2126"
  expect shift_from_gray((_, _) => [100, 101, 100]) == "0.7152"
  expect shift_from_gray((_, _) => [100, 100, 101]) == "0.0722"
}
