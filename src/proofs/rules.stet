// Shows that converting a photo with grain keeps the rules, in the new levels.
part of rules

spec fn is_within_a_level(was: Int, level: Int, from: Int, to: Int) -> Bool {
  (level * from - was * to).abs() < from
}

proof fn near_levels_keep_mean(before: [u16], after: [u16], from: MaxValue, to: MaxValue) {
  require before.size == after.size, before.size >= 1
  require every at in 0..before.size { is_within_a_level(before[at], after[at], from, to) }
  claim keeps_mean(before, after, from, to)

  spec last = before.size - 1
  if last > 0 {
    near_levels_keep_mean(before[..last], after[..last], from, to)
  }
}

proof fn region_keeps_mean(before: Image, after: Image, region: Region, channel: Channel) {
  require depth.is_converted(before, after), region.is_inside(before)
  claim keeps_mean(
    region.levels(before, channel),
    region.levels(after, channel),
    before.max_value,
    after.max_value,
  )

  spec was = region.levels(before, channel)
  spec levels = region.levels(after, channel)

  near_levels_keep_mean(was, levels, before.max_value, after.max_value)
}

pub proof fn survive_converting(
  before: Image,
  grainy: Image,
  after: Image,
  side: Side,
  mask: Mask,
) {
  require mask.fits(before), has_allowed_levels(before, grainy)
  require keeps_totals(before, grainy, side), keeps_uncovered(before, grainy, mask)
  require depth.is_converted(grainy, after), after.max_value != grainy.max_value or after == grainy
  claim keeps_highlights(before, after)
  claim keeps_means(before, after, side)
  claim only_converts_uncovered(before, after, mask)

  prove every row in 0..regions.rows(before, side) {
    every column in 0..regions.columns(before, side) {
      every channel in 0..3 {
        keeps_mean(
          regions.at(before, side, column, row).levels(before, channel),
          regions.at(before, side, column, row).levels(after, channel),
          before.max_value,
          after.max_value,
        )
      }
    }
  } by {
    region_keeps_mean(grainy, after, regions.at(before, side, column, row), channel)
  }
}
