// Reads the photo, the mask and the scan.
import cli
import io
import ./image { Image }
import ./mask { Mask }
import ./options { Options }
import ./places
import ./ppm
import ./ppm_format as format
import ./scan { Measured }

pub data Inputs { form: ppm.Form, photo: Frozen<Image>, mask: Mask, measured: Measured? }

pub data InvalidFile { file: cli.File, problem: ppm.Problem }
pub data WrongMaskSize { file: cli.File, mask: (Int, Int), photo: (Int, Int) }

// A save removes the hidden file that an earlier one left, so the path has been found not to be
// such a file. A pipe can only be read once, so nor is it a file that's been read under any name.
pub spec fn may_read(path: Path) -> Bool {
  places.is_unfinished_save(path) returned false
    and every io.read(earlier, _) returned _ { io.is_same_file(path, earlier) returned false }
}

// The mask is the picture in the file that --mask names, which may be the photo.
pub spec fn is_mask_asked_for(mask: Mask, options: Options, photo: Image) -> Bool {
  if options.mask is some(file) {
    mask is :painted(painting)
      and ((painting.value == photo
          and io.is_same_file(file.path(), options.input.path()) returned true)
        or any io.read(path, _) returned read {
          path == file.path() and format.contents(read).is_photo(painting.value)
        })
  } else {
    mask is :everywhere
  }
}

// A file that has been read.
data Picture { path: Path, form: ppm.Form, image: Frozen<Image> }

// Each file is read once, since a pipe can't be read again. A file that's among the `earlier` ones,
// under any name, shares that one's picture.
fn read_once(file: cli.File, edit earlier: List<Picture>) -> Picture {
  path = file.path()
  for at, picture in earlier {
    invariant every other in earlier[..at] { io.is_same_file(path, other.path) returned false }

    if io.is_same_file(path, picture.path) { return picture }
  }

  ppm.File { form, image } = ppm.decode(io.read(path)) catch ppm.Problem(problem) {
    fail InvalidFile { file, problem }
  }

  picture = Picture { path, form, image: Frozen.of(image) }
  earlier.push(picture)
  picture
}

fn as_mask(file: cli.File, take painting: Frozen<Image>, photo: Image) -> Mask {
  if (painting.width, painting.height) != (photo.width, photo.height) {
    fail WrongMaskSize {
      file,
      mask: (painting.width, painting.height),
      photo: (photo.width, photo.height),
    }
  }

  :painted(painting)
}

pub fn read(options: Options) -> Inputs {
  var pictures = List<Picture>()
  Picture { form, image: photo, .. } = read_once(options.input, edit pictures)
  mask: Mask = if options.mask is some(file) {
    as_mask(file, read_once(file, edit pictures).image, photo.value)
  } else {
    :everywhere
  }

  measured = options.scan.map(file => scan.measure(read_once(file, edit pictures).image.value))
  Inputs { form, photo, mask, measured }
}
