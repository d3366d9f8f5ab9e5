// Shows that what holds of each patch holds of the photo that's assembled from them.
part of retouch

proof fn pixel_has_allowed_level(
  photo: Image,
  side: Side,
  patches: [List<Patch>],
  x: Int,
  y: Int,
  channel: Channel,
) {
  require are_balanced(patches, photo, side), 0 <= x < photo.width, 0 <= y < photo.height
  claim balance.is_allowed_level(
    photo.rows[y][x][channel],
    pixel_at(photo, side, patches, x, y)[channel],
    photo.max_value,
  )
}

spec fn is_assembled(after: Image, photo: Image, side: Side, patches: [List<Patch>]) -> Bool {
  after.width == photo.width and after.height == photo.height and every y in 0..photo.height {
    every x in 0..photo.width { after.rows[y][x] == pixel_at(photo, side, patches, x, y) }
  }
}

proof fn level_reads_back(
  after: Image,
  photo: Image,
  side: Side,
  patches: [List<Patch>],
  column: Int,
  row: Int,
  channel: Channel,
  at: Int,
) {
  require are_balanced(patches, photo, side), is_assembled(after, photo, side, patches)
  require 0 <= column < regions.columns(photo, side), 0 <= row < regions.rows(photo, side)
  require 0 <= at < patches[row][column][channel].size
  claim regions.at(photo, side, column, row).levels(after, channel)[at]
    == patches[row][column][channel][at]

  spec region = regions.at(photo, side, column, row)
  spec x = region.left + at % region.width
  spec y = region.top + at / region.width
  prove is_balanced_patch(patches[row][column], photo, region)
  prove at < region.width * region.height
  prove at / region.width < region.height
  prove x / side == column and y / side == row
  prove after.rows[y][x] == pixel_at(photo, side, patches, x, y)
}

proof fn region_keeps_total(
  after: Image,
  photo: Image,
  side: Side,
  patches: [List<Patch>],
  column: Int,
  row: Int,
  channel: Channel,
) {
  require are_balanced(patches, photo, side), is_assembled(after, photo, side, patches)
  require 0 <= column < regions.columns(photo, side), 0 <= row < regions.rows(photo, side)
  claim regions.at(photo, side, column, row).levels(after, channel).sum()
    == regions.at(photo, side, column, row).levels(photo, channel).sum()

  spec region = regions.at(photo, side, column, row)
  spec levels = patches[row][column][channel]
  prove is_balanced_patch(patches[row][column], photo, region)
  prove every at in 0..levels.size { region.levels(after, channel)[at] == levels[at] } by {
    level_reads_back(after, photo, side, patches, column, row, channel, at)
  }

  prove region.levels(after, channel) == levels
}

proof fn black_pixel_is_kept(
  photo: Image,
  side: Side,
  patches: [List<Patch>],
  mask: Mask,
  x: Int,
  y: Int,
) {
  require mask.fits(photo), 0 <= x < photo.width, 0 <= y < photo.height
  require are_balanced(patches, photo, side), all_spare_black(patches, photo, side, mask)
  claim if mask.is_black(x, y) { pixel_at(photo, side, patches, x, y) == photo.rows[y][x] }

  spec region = regions.at(photo, side, x / side, y / side)
  spec at = (y - region.top) * region.width + (x - region.left)
  prove region.left + at % region.width == x and region.top + at / region.width == y
  prove is_balanced_patch(patches[y / side][x / side], photo, region)
  prove spares_black(patches[y / side][x / side], photo, region, mask)
}

proof fn uncovered_pixels_are_kept(
  after: Image,
  photo: Image,
  side: Side,
  patches: [List<Patch>],
  mask: Mask,
) {
  require mask.fits(photo), are_balanced(patches, photo, side)
  require all_spare_black(patches, photo, side, mask), is_assembled(after, photo, side, patches)
  claim rules.keeps_uncovered(photo, after, mask)

  prove every y in 0..photo.height {
    every x in 0..photo.width {
      if mask.is_black(x, y) { after.rows[y][x] == photo.rows[y][x] }
    }
  } by {
    black_pixel_is_kept(photo, side, patches, mask, x, y)
  }
}
