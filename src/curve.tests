test "the curve passes through its points, and is flat beyond them" {
  shares = [0, 1, 2, 3, 4, 5, 6].map(sixths => print_film.share_at(F64(sixths) / 6.0).to_fixed(2))
  expect shares == ["0.60", "0.60", "0.80", "1.00", "0.70", "0.40", "0.40"]
}

test "the curve has no jumps, and stays from 0 to 1" (curve: Curve, level: u8) {
  share = curve.share_at(F64(level) / 256.0)
  expect 0.0 <= share <= 1.0
  expect (curve.share_at((F64(level) + 1.0) / 256.0) - share).abs() < 0.02
}

test "a curve is read from three percentages" {
  expect Curve.read("0, 12.5,100") == Curve { shadows: 0.0, midtones: 12.5, highlights: 100.0 }
  expect Curve.read("{print_film}") == print_film
  expect Curve.read(each("", "1,2", "1,2,3,4", "1,,3", "-1,2,3", "1,101,3", "1,2,NaN")) is none
}
