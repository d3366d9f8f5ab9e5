// Changes a whole photo, a region at a time.
part proofs/retouch

import parallel
import ./balance
import ./color { Color }
import ./image { Channel, Image, Pixel }
import ./mask { Mask }
import ./regions { Region, Side }
import ./rules

// The new levels of one region, for each channel.
type Patch = List<List<u16>>

spec fn is_balanced_patch(patch: Patch, photo: Image, region: Region) -> Bool {
  patch.size == 3 and every channel in 0..3 {
    balance.is_balanced(region.levels(photo, channel), patch[channel], photo.max_value)
  }
}

spec fn are_balanced(patches: [List<Patch>], photo: Image, side: Side) -> Bool {
  patches.size == regions.rows(photo, side) and every row in 0..patches.size {
    patches[row].size == regions.columns(photo, side) and every column in 0..patches[row].size {
      is_balanced_patch(patches[row][column], photo, regions.at(photo, side, column, row))
    }
  }
}

spec fn spares_black(patch: Patch, photo: Image, region: Region, mask: Mask) -> Bool {
  every channel in 0..3 {
    every at in 0..region.width * region.height {
      if mask.is_black(region.left + at % region.width, region.top + at / region.width) {
        patch[channel][at] == region.levels(photo, channel)[at]
      }
    }
  }
}

spec fn all_spare_black(patches: [List<Patch>], photo: Image, side: Side, mask: Mask) -> Bool {
  every row in 0..patches.size {
    every column in 0..patches[row].size {
      spares_black(patches[row][column], photo, regions.at(photo, side, column, row), mask)
    }
  }
}

// A pixel where the mask is black gets no change, whatever was asked for it.
fn balanced_patch(photo: Image, region: Region, mask: Mask, changes: [Color]) -> Patch {
  require mask.fits(photo), changes.size == region.width * region.height
  claim is_balanced_patch(result, photo, region)
  claim spares_black(result, photo, region, mask)

  is_black = List.filled_by(changes.size, at => {
    mask.is_black(region.left + at % region.width, region.top + at / region.width)
  })

  List.filled_by(3, channel => {
    balance.apply(
      region.levels(photo, channel),
      List.filled_by(changes.size, at => if is_black[at] {
        0.0
      } else {
        changes[at].level(channel)
      }),
      photo.max_value,
    )
  })
}

fn pixel_at(photo: Image, side: Side, patches: [List<Patch>], x: Int, y: Int) -> Pixel {
  region = regions.at(photo, side, x / side, y / side)
  patch = patches[y / side][x / side]
  at = (y - region.top) * region.width + (x - region.left)
  [patch[0][at], patch[1][at], patch[2][at]]
}

fn assemble(photo: Image, side: Side, patches: [List<Patch>]) -> Image {
  proved require are_balanced(patches, photo, side)
  claim rules.has_allowed_levels(photo, result)
  claim rules.keeps_totals(photo, result, side)
  claim is_assembled(result, photo, side, patches)

  rows = parallel.filled_by(
    photo.height,
    y => List.filled_by(photo.width, x => pixel_at(photo, side, patches, x, y)),
  )
  prove every y in 0..photo.height {
    every x in 0..photo.width {
      every channel in 0..3 {
        balance.is_allowed_level(photo.rows[y][x][channel], rows[y][x][channel], photo.max_value)
      }
    }
  } by {
    pixel_has_allowed_level(photo, side, patches, x, y, channel)
  }

  after = Image(photo.width, photo.height, photo.max_value, rows)
  prove every row in 0..regions.rows(photo, side) {
    every column in 0..regions.columns(photo, side) {
      every channel in 0..3 {
        regions.at(photo, side, column, row).levels(after, channel).sum()
          == regions.at(photo, side, column, row).levels(photo, channel).sum()
      }
    }
  } by {
    region_keeps_total(after, photo, side, patches, column, row, channel)
  }

  after
}

// `changes` gives the change that's wanted for each pixel of a region, row by row.
pub fn apply(
  photo: Image,
  side: Side,
  mask: Mask,
  changes: pure fn(Region) -> List<Color>,
) -> Image {
  require mask.fits(photo)
  claim rules.has_allowed_levels(photo, result)
  claim rules.keeps_totals(photo, result, side)
  claim rules.keeps_uncovered(photo, result, mask)

  patches = parallel.filled_by(regions.rows(photo, side), row => {
    List.filled_by(regions.columns(photo, side), column => {
      region = regions.at(photo, side, column, row)
      balanced_patch(photo, region, mask, changes(region))
    })
  })

  after = assemble(photo, side, patches)
  proof uncovered_pixels_are_kept(after, photo, side, patches, mask)
  after
}
