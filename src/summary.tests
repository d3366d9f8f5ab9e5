import ./samples

test "the printed shift is measured from the two photos" {
  before = samples.painted(4, 2, 255, (_, _) => [100; 3])
  after = samples.painted(4, 2, 255, (x, y) => if (x, y) == (3, 1) { [95; 3] } else { [100; 3] })
  expect shift_line(before, after, 2)
    == "largest shift in a region's mean: 1.250 levels (2x2 regions)"
}

test "every rounded size and strength reads back as the same number" {
  for units in 1..=10000 {
    (size, strength) = (F64(units) / 10.0, F64(units) / 100.0)
    expect size.to_fixed(1).to_float() == size and strength.to_fixed(2).to_float() == strength
  }
}
