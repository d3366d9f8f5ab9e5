// The rules about the new photo. These only say what has to hold: `run` in main.stet claims the
// first group of the file that it saves, and `grain.add` claims the second.
part proofs/rules

import ./balance
import ./depth
import ./image { Channel, Image, MaxValue }
import ./mask { Mask }
import ./ppm_format as format
import ./regions { Region, Side }

// ## The saved photo, at any maximum value

// Both files are valid and of one form, they hold these photos, and the new one keeps the old one's
// highlights and means. The rule about the mask is `only_converts_uncovered`.
pub spec fn are_kept(read: [u8], saved: [u8], before: Image, after: Image, side: Side) -> Bool {
  format.contents(read).is_valid()
    and format.contents(read).is_photo(before)
    and format.contents(saved).is_valid()
    and format.contents(saved).is_photo(after)
    and format.contents(saved).magic == format.contents(read).magic
    and keeps_highlights(before, after)
    and keeps_means(before, after, side)
    and if after.max_value == before.max_value { keeps_totals(before, after, side) }
}

// The photo keeps its size, and a channel that was below the old maximum is below the new one.
pub spec fn keeps_highlights(before: Image, after: Image) -> Bool {
  after.width == before.width and after.height == before.height and every y in 0..before.height {
    every x in 0..before.width {
      every channel in 0..3 {
        if before.rows[y][x][channel] < before.max_value {
          after.rows[y][x][channel] < after.max_value
        }
      }
    }
  }
}

// The mean of `after` is less than one of its levels from the mean of `before`, scaled to them.
spec fn keeps_mean(before: [u16], after: [u16], from: Int, to: Int) -> Bool {
  (after.sum() * from - before.sum() * to).abs() < before.size * from
}

// Each region keeps its mean red, green and blue to within a level, and so its mean brightness.
pub spec fn keeps_means(before: Image, after: Image, side: Side) -> Bool {
  every row in 0..regions.rows(before, side) {
    every column in 0..regions.columns(before, side) {
      every channel in 0..3 {
        keeps_mean(
          regions.at(before, side, column, row).levels(before, channel),
          regions.at(before, side, column, row).levels(after, channel),
          before.max_value,
          after.max_value,
        )
      }
    }
  }
}

// Wherever the mask is black, the pixel is only converted, which at the same maximum value leaves
// it exactly as it was.
pub spec fn only_converts_uncovered(before: Image, after: Image, mask: Mask) -> Bool {
  :painted(painting) = mask else return true
  mask.fits(before) and mask.fits(after) and every y in 0..before.height {
    every x in 0..before.width {
      if painting.rows[y][x] == [0, 0, 0] {
        depth.is_converted_pixel(before, after, x, y)
          and (after.max_value != before.max_value or after.rows[y][x] == before.rows[y][x])
      }
    }
  }
}

// ## The photo with grain, before it's converted

// The photo keeps its size and its maximum value, and no channel is newly at that maximum.
pub spec fn has_allowed_levels(before: Image, after: Image) -> Bool {
  after.width == before.width
    and after.height == before.height
    and after.max_value == before.max_value
    and every y in 0..before.height {
      every x in 0..before.width {
        every channel in 0..3 {
          balance.is_allowed_level(
            before.rows[y][x][channel],
            after.rows[y][x][channel],
            before.max_value,
          )
        }
      }
    }
}

// Each region has the same total of red, of green and of blue, and so the same mean brightness.
pub spec fn keeps_totals(before: Image, after: Image, side: Side) -> Bool {
  every row in 0..regions.rows(before, side) {
    every column in 0..regions.columns(before, side) {
      every channel in 0..3 {
        regions.at(before, side, column, row).levels(after, channel).sum()
          == regions.at(before, side, column, row).levels(before, channel).sum()
      }
    }
  }
}

// Wherever the mask is black, the pixel is exactly as it was.
pub spec fn keeps_uncovered(before: Image, after: Image, mask: Mask) -> Bool {
  :painted(painting) = mask else return true
  every y in 0..before.height {
    every x in 0..before.width {
      if painting.rows[y][x] == [0, 0, 0] { after.rows[y][x] == before.rows[y][x] }
    }
  }
}
