import ./samples { SmallLength }

test "each change lands on its own pixel and channel" {
  photo = samples.painted(3, 2, 255, (_, _) => [100; 3])
  step = Color { red: 1.0, green: 2.0, blue: 3.0 }
  changed = apply(photo, 2, :everywhere, region => {
    if region.left == 0 { [step, step * 2, step * 3, step * -6] } else { [step * 10, step * -10] }
  })

  expect changed.rows == [
    [[101, 102, 103], [102, 104, 106], [110, 120, 130]],
    [[103, 106, 109], [94, 88, 82], [90, 80, 70]],
  ]
}

test "with no changes, the photo is the same" (
  width: SmallLength,
  height: SmallLength,
  side: SmallLength,
  max_value: image.MaxValue,
  seed: u64,
) {
  photo = samples.speckled(width, height, max_value, seed)
  same = apply(
    photo,
    side,
    :everywhere,
    region => List.filled(region.width * region.height, color.gray(0.0)),
  )
  expect same.rows == photo.rows
}

test "where the mask is black, a change that's asked for is dropped" {
  photo = samples.painted(3, 1, 255, (_, _) => [100; 3])
  painting = samples.painted(3, 1, 65535, (x, _) => [0, 0, u16(x)])
  changed = apply(photo, 3, :painted(Frozen.of(painting)), _ => {
    [color.gray(5.0), color.gray(5.0), color.gray(-10.0)]
  })

  expect changed.rows == [[[100; 3], [105; 3], [95; 3]]]
}
