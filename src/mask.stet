// Says where grain goes.
import ./color
import ./image { Image }

// The painting is shared, since it may be the photo itself.
pub type Mask = everywhere | painted(Frozen<Image>)

pub fn Mask.fits(self, photo: Image) -> Bool {
  match self {
    :everywhere => true
    :painted(painting) => painting.width == photo.width and painting.height == photo.height
  }
}

pub fn Mask.is_black(self, x: Int, y: Int) -> Bool {
  self is :painted(painting) and painting.rows[y][x] == [0, 0, 0]
}

// The share of its grain that a pixel gets. It's exactly 0 for black, and exactly 1 for white.
pub fn Mask.coverage(self, x: Int, y: Int) -> F64 {
  match self {
    :everywhere => 1.0
    :painted(painting) => {
      F64(color.brightness_in_parts(painting.rows[y][x]))
        / F64(color.parts_per_level * painting.max_value)
    }
  }
}
