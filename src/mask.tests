import ./image { MaxValue, Pixel }
import ./samples

fn coverage_of(pixel: Pixel, max_value: MaxValue) -> F64 {
  Mask.painted(Frozen.of(samples.painted(1, 1, max_value, (_, _) => pixel))).coverage(0, 0)
}

test "white covers exactly all and black none, at every maximum value" {
  for max_value in 1..=65535 {
    expect coverage_of([u16(max_value); 3], max_value) == 1.0
    expect coverage_of([0; 3], max_value) == 0.0
  }
}

test "coverage is brightness divided by the mask's own maximum value" {
  expect coverage_of([1; 3], 4) == 0.25
  expect coverage_of([65535, 0, 0], 65535) == 0.2126
  expect coverage_of([0, 255, 0], 255) == 0.7152
  expect coverage_of([0, 0, 1], 1) == 0.0722
}
