// How the strength of grain varies with brightness.

pub type Percent = F64 where 0.0 <= it <= 100.0, "has to be from 0 to 100"

// The share of the full strength that each range of tones gets.
pub data Curve { shadows: Percent, midtones: Percent, highlights: Percent }

// Like a print from a negative, whose grain shows most in the midtones.
pub const print_film = Curve { shadows: 60.0, midtones: 100.0, highlights: 40.0 }

pub Curve is Shown {
  fn text(self) -> Text { "{@shadows},{@midtones},{@highlights}" }
}

pub Curve is FromText {
  misfit = "has to be three percentages from 0 to 100, such as 60,100,40"

  fn read(text: Str) -> Curve? {
    [shadows, midtones, highlights] = text.split(',').list() else return none
    Curve {
      shadows: try percent(shadows),
      midtones: try percent(midtones),
      highlights: try percent(highlights),
    }
  }
}

fn percent(text: Str) -> Percent? { Percent.of(try text.trim().to_float()) }

// The share of the full strength, from 0 to 1, at a brightness from 0 to 1. The three points sit in
// the middle of each third of the range. The curve eases between them, and is flat beyond them.
pub fn Curve.share_at(self, brightness: F64) -> F64 {
  outer = if brightness < 0.5 { @shadows } else { @highlights }
  distance = min((brightness - 0.5).abs() * 3.0, 1.0)
  eased = distance * distance * (3.0 - 2.0 * distance)
  (@midtones + (outer - @midtones) * eased) / 100.0
}
