import ./image { Channel, Pixel }

// A color, or a change to one, in levels that needn't be whole.
pub data Color { red: F64, green: F64, blue: F64 }

pub Color is vector

pub fn gray(level: F64) -> Color { Color { red: level, green: level, blue: level } }

pub fn of(pixel: Pixel) -> Color {
  Color { red: F64(pixel[0]), green: F64(pixel[1]), blue: F64(pixel[2]) }
}

pub fn Color.level(self, channel: Channel) -> F64 { [@red, @green, @blue][channel] }

pub fn Color.map(self, f: fn(F64) -> F64) -> Color {
  Color { red: f(@red), green: f(@green), blue: f(@blue) }
}

pub fn Color.clamp(self, low: Color, high: Color) -> Color {
  Color {
    red: @red.clamp(low.red, high.red),
    green: @green.clamp(low.green, high.green),
    blue: @blue.clamp(low.blue, high.blue),
  }
}

// This is what `*` does with two colors.
pub fn Color.times(self, other: Color) -> Color {
  Color { red: @red * other.red, green: @green * other.green, blue: @blue * other.blue }
}

// Brightness, or luminance, uses the weights of BT.709, which is the color space of PPM.
pub fn Color.brightness_in_levels(self) -> F64 { 0.2126 * @red + 0.7152 * @green + 0.0722 * @blue }

expect (gray(100.0).brightness_in_levels() - 100.0).abs() < 1e-9

pub const parts_per_level = 10_000

// The same quantity, in parts of a level. This is exact, where `brightness_in_levels` can put a
// gray just above or below its own level.
pub fn brightness_in_parts(pixel: Pixel) -> Int {
  2126 * Int(pixel[0]) + 7152 * Int(pixel[1]) + 722 * Int(pixel[2])
}
