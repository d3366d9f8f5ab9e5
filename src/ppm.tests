import ./samples { SmallLength }

fn rows_of(bytes: [u8]) -> List<List<Pixel>> { decode(bytes).image.rows }

fn raw(header: Str, raster: [u8]) -> List<u8> { concat([header, raster]) }

test "reads the plain form" {
  file = decode("P3\n2 1\n15\n1 2 3\n4 5 15\n")
  expect file.form == :plain
  expect (file.image.width, file.image.height, file.image.max_value) == (2, 1, 15)
  expect file.image.rows == [[[1, 2, 3], [4, 5, 15]]]
}

test "a raw channel is one byte up to 255, and then two with the high byte first" {
  expect rows_of(raw("P6 1 2 255\n", [1, 2, 3, 4, 5, 255])) == [[[1, 2, 3]], [[4, 5, 255]]]
  expect rows_of(raw("P6 1 1 256\n", [1, 0, 0, 1, 0, 255])) == [[[256, 1, 255]]]
  expect rows_of(raw("P6 1 1 65535\n", [255, 255, 1, 2, 0, 0])) == [[[65535, 258, 0]]]
  expect rows_of(raw("P6 1 1 1\n", [1, 0, 1])) == [[[1, 0, 1]]]
}

test "any whitespace or comment separates the header's fields" {
  gap = each(" ", "\t", "\n", "\r", "\u{b}", "\u{c}", "#é 9\n", "#\r")
  expect rows_of("P6{gap}1{gap}{gap}1{gap}255{gap}abc") == [[[97, 98, 99]]]
  expect rows_of("P3{gap}1{gap}1{gap}9{gap}{gap}1{gap}2{gap}3{gap}") == [[[1, 2, 3]]]
}

test "raw pixels that look like whitespace or a comment are still pixels" {
  expect rows_of("P6 1 1 255\n\n#\n") == [[[10, 35, 10]]]
  expect rows_of("P6 1 1 255 # \t") == [[[35, 32, 9]]]
}

test "a number may have leading zeros, and a plain file needs no last line end" {
  expect rows_of("P3 01 0000000000000000000000001 0255 007 0 255") == [[[7, 0, 255]]]
}

test "other formats are refused" {
  start = each("", "P", "P2", "P5", "P7", "p3", " P3", "P33", "#\nP3", "\u{feff}P3")
  expect decode("{start} 1 1 255 0 0 0") fails :not_ppm
  expect decode("P31 1 255 0 0 0") fails :not_ppm
}

test "a header's numbers are plain digits, above 0" {
  bad = each("0", "-1", "+1", "1.0", "1x", "0x1", "1_0", "١", "18446744073709551617x")
  expect decode("P3 {bad} 1 255 0 0 0") fails :bad_width
  expect decode("P3 1 {bad} 255 0 0 0") fails :bad_height
  expect decode("P3 1 1 {bad} 0 0 0") fails :bad_max_value
}

test "a header has to be whole, with a maximum value of at most 65535" {
  expect decode("P6") fails :bad_width
  expect decode("P6 1 # 1 255") fails :bad_height
  expect decode("P6 1 1") fails :bad_max_value
  expect decode("P6 1 1 255abc") fails :bad_max_value
  expect decode("P3 1 1 65536 0 0 0") fails :bad_max_value
}

test "the number of channels has to match the width and height" {
  count = each(0..=24)
  bytes = each(
    raw("P3 3 2 255\n", "7 ".repeat(count)),
    raw("P6 3 2 255\n", "a".repeat(count)),
    raw("P6 3 2 65535\n", "ab".repeat(count)),
  )
  if count < 18 {
    expect decode(bytes) fails :too_few_pixels
  } else if count > 18 {
    expect decode(bytes) fails :too_many_pixels
  } else {
    expect rows_of(bytes).size == 2
  }
}

test "a raw file ends exactly at its last pixel" {
  expect decode("P6 1 1 65535\nabcde") fails :too_few_pixels
  expect decode("P6 1 1 255\nabc\n") fails :too_many_pixels
  expect decode("P6 1 1 255\nabcP6 1 1 255\nabc") fails :too_many_pixels
}

test "a huge size in a tiny file is refused at once" {
  expect decode("{each("P3", "P6")} 4294967296000 4294967296000 255\n1 2") fails :too_few_pixels
}

test "a width or a height is never too large to be a number" {
  form = each("P3", "P6")
  huge = each("999999999", "1000000000000000000", "18446744073709551617", "9".repeat(400))
  expect decode("{form} {huge} 1 255\n1 2") fails :too_few_pixels
  expect decode("{form} 1 {huge} 255\n1 2") fails :too_few_pixels
  expect decode("{form} {huge} {huge} 255\n1 2") fails :too_few_pixels
  expect decode("{form} {huge} 0 255\n1 2") fails :bad_height
  expect decode("{form} 1 1 {huge}\n1 2") fails :bad_max_value
}

test "a channel has to be a number from 0 to the maximum value" {
  expect decode("P3 1 1 15 0 {each("16", "65536", "-1", "x", "1.5")} 0") fails :bad_sample
  expect decode(raw("P6 1 1 15\n", [0, 16, 0])) fails :bad_sample
  expect decode(raw("P6 1 1 256\n", [0, 0, 0, 0, 1, 1])) fails :bad_sample
}

test "writes each form" {
  photo = decode("P3 4 1 300 1 2 3 4 5 6 7 8 9 10 11 300").image
  expect encode(:plain, photo) == "P3\n4 1\n300\n1 2 3 4 5 6 7 8 9\n10 11 300\n".bytes
  expect encode(:raw, decode("P3 1 1 255 97 98 99").image) == "P6\n1 1\n255\nabc".bytes
  expect encode(:raw, decode("P3 1 1 256 256 1 2").image)
    == raw("P6\n1 1\n256\n", [1, 0, 0, 1, 0, 2])
}

test "no plain line is longer than 70 characters" {
  white = samples.painted(20, 2, 65535, (_, _) => [65535; 3])
  expect encode(:plain, white).split('\n').all(line => line.size <= 70)
}

test "what's written reads back the same" (
  form: Form,
  width: SmallLength,
  height: SmallLength,
  max_value: MaxValue,
  seed: u64,
) {
  photo = samples.speckled(width, height, max_value, seed)
  file = decode(encode(form, photo))
  expect (file.form, file.image.max_value) == (form, max_value)
  expect file.image.rows == photo.rows
}
