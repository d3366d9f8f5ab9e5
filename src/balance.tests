test "changes that already cancel are only rounded" {
  expect apply([100, 100, 100], [4.6, -2.2, -2.5], 255) == [105, 98, 97]
}

test "the heavier side is scaled down" {
  expect apply([100, 100, 100], [20.0, 10.0, -15.0], 255) == [110, 105, 85]
  expect apply([100, 100, 100], [-20.0, -10.0, 15.0], 255) == [90, 95, 115]
  expect apply([100, 100], [5.0, 9.0], 255) == [100, 100]
}

test "a rise stops short of the maximum, and a fall stops at 0" {
  expect apply([250, 100], [50.0, -50.0], 255) == [254, 96]
  expect apply([3, 100], [-50.0, 50.0], 255) == [0, 103]
  expect apply([65535, 65534, 0], [-9.0, 9.0, 9.0], 65535) == [65526, 65534, 9]
}

test "with a maximum of 1, nothing can change" { expect apply([0, 1], [1.0, -1.0], 1) == [0, 1] }

test "the rules hold for any changes at all" (wishes: List<(u16, F64)>, max_value: MaxValue) {
  levels = wishes.map(((level, _)) => u16(Int(level) % (max_value + 1)))
  balanced = apply(levels, wishes.map(((_, change)) => change), max_value)
  expect balanced.sum(level => Int(level)) == levels.sum(level => Int(level))
  for at, level in balanced { expect level < max_value or level == levels[at] }
}
