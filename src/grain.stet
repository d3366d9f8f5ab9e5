// Works out the grain that a photo should get.
import extra/perlin
import ./color { Color }
import ./curve { Curve, Percent }
import ./image { Image }
import ./mask { Mask }
import ./regions { Region, Side }
import ./retouch
import ./rules

pub type GrainSize = F64 where it >= 1.0 and it.is_finite()

pub data Film {
  size: GrainSize,    // the width of a clump, in pixels
  strength: Percent,  // the standard deviation, as a share of the maximum value
  curve: Curve,
  seed: u64,
}

// A region holds several grains, or keeping its mean would cancel them.
pub fn Film.region_side(self) -> Side {
  claim 16 <= result <= 256

  (8.0 * @size).ceil().to_int_clamped(16, regions.max_side)
}

// The spacing of the coarsest octave, in grain sizes. This is what makes a clump as wide as the
// size: with the octaves below, two pixels stop being alike at about one size apart. Changing it
// would change every seed's pattern, and the line in `scan.size_for`.
const spacing_in_grains = 3.3

// This was measured, and changes with the octaves and the gain below.
const noise_deviation = 0.31

// Noise with a mean of 0 and a standard deviation of 1. One octave alone looks like a regular maze,
// so this mixes clumps that are larger and smaller than the grain size in equal parts.
fn Film.noise(self, x: Int, y: Int) -> F64 {
  clumps = perlin.Noise {
    grid_spacing: spacing_in_grains * @size,
    seed: @seed,
    octaves: 3,
    gain: 1.0,
  }

  clumps.sample(F64(x), F64(y)) / noise_deviation
}

// Brightness is averaged over this many pixels in each direction, so that grain follows the tone of
// an area and not the noise that a scan already has.
const brightness_radius = 2

// Few grains are more than this many standard deviations from the mean.
const peak_deviations = 2.5

// The standard deviation of the grain in each channel of a pixel. It fades out near black and near
// the maximum, where grain would be cut off on one side and leave flat spots.
fn Film.deviation(self, photo: Image, x: Int, y: Int) -> Color {
  full = F64(photo.max_value)
  local_level = regions.around(photo, x, y, brightness_radius).mean_brightness_in_levels(photo)
  wanted = full * @strength / 100.0 * @curve.share_at(local_level / full)
  color.of(photo.rows[y][x])
    .map(level => min(wanted, max(min(level, full - 1.0 - level), 0.0) / peak_deviations))
}

// Is largest in the middle of a span, and falls toward 0 at both ends.
fn taper(offset: Int, length: Int) -> F64 { (F64(offset) + 0.5) * (F64(length - offset) - 0.5) }

// What's wanted for one pixel, and the standard deviation that its grain should have.
data Grain { change: Color, deviation: Color }

// The grain for each pixel of a region, row by row, adding up to 0. The correction is
// tapered, since an even one would show as a step at the region's edge.
fn Film.grains(self, photo: Image, region: Region, mask: Mask) -> List<Grain> {
  var grains = List<Grain>(), weights = List<Color>()
  var excess = color.gray(0.0), total_weight = color.gray(0.0)
  for down in 0..region.height {
    for across in 0..region.width {
      (x, y) = (region.left + across, region.top + down)
      deviation = @deviation(photo, x, y) * mask.coverage(x, y)
      change = deviation * @noise(x, y)
      weight = deviation * taper(across, region.width) * taper(down, region.height)
      grains.push(Grain { change, deviation })
      weights.push(weight)
      excess += change
      total_weight += weight
    }
  }

  // A channel with next to no weight has no grain to correct, and dividing by it could overflow.
  correction = excess * total_weight.map(total => if total > 1e-9 { 1.0 / total } else { 0.0 })
  for at, weight in weights { grains[at].change -= correction * weight }
  grains
}

// The noise itself stays just inside this, since it's at most 1 / noise_deviation.
const max_deviations = 3.25

// Where few pixels have grain, one can be handed most of a region's correction. This stops it at
// what grain could do anyway, and leaves the rest to balancing, which only makes changes smaller.
fn Grain.limited_change(self) -> Color {
  @change.clamp(@deviation * -max_deviations, @deviation * max_deviations)
}

pub fn add(photo: Image, film: Film, mask: Mask = :everywhere) -> Image {
  require mask.fits(photo)
  claim rules.has_allowed_levels(photo, result)
  claim rules.keeps_totals(photo, result, film.region_side())
  claim rules.keeps_uncovered(photo, result, mask)

  retouch.apply(photo, film.region_side(), mask, region => {
    film.grains(photo, region, mask).map(grain => grain.limited_change())
  })
}
