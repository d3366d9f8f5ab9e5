# Notes

## Open questions
- **Where does a comment end?** Netpbm's description lets a comment fall inside a number, while its
  programs treat a comment as the line end that closes it. This follows the programs: `3#note⏎2` is
  two numbers, and a comment straight after the maximum value is all that comes before the pixels.
- **Is a file of several images valid?** The format allows one, but the spec rejects any file whose
  pixel count doesn't match its width and height. It's refused, as is even a line end after a P6's
  last pixel.
- **How small is a region?** The spec doesn't say. It's a square 8 grains wide, but no less than 16
  pixels and no more than 256, on a grid from the top left corner. A square that's off that grid isn't
  corrected, and at the defaults can shift by 2 levels of 255.
- **May a plain file end without whitespace?** It's accepted, so a file that was cut short inside its
  very last number is read with that one channel wrong. Refusing it would catch that, but would also
  refuse files written by hand with no last line end.
- **Should a strength above 20 be refused?** Grain fades to stay clear of 0 and the maximum, so where
  the curve is 100, any strength from 20 to 100 gives the same photo, with no warning.
- **Should very large grain be refused?** Any size is accepted. At a few hundred pixels the correction
  shows as creases along the grid of regions.
- **Should it say when it added no grain?** A photo with a maximum value of 1 or 2 is saved unchanged,
  and so is one with a maximum of 3 at the default strength. The run succeeds as usual.

## Rules that must always hold
1. Every valid PPM photo is read, with any maximum value from 1 to 65535, and nothing else is. A file
   with too few or too many pixels for its width and height is refused.
2. Every channel of the new photo is between 0 and the maximum value.
3. Grain never clips a highlight: a channel that was below the maximum stays below it.
4. No region's mean brightness changes by more than one level, and the printed shift is the true one.
5. My original is never overwritten, and a run that fails leaves no half-written file.

## Other rules
- Brightness is BT.709 luminance of the stored levels, with no gamma conversion. A pixel's local
  luminance is the mean over the 5x5 pixels around it.
- The curve's three points are at 1/6, 1/2 and 5/6 of full brightness. It eases between them, and is
  flat beyond them.
- The three channels share one pattern of grain, so a gray photo stays gray.
- Grain fades out in a channel that's near 0 or the maximum, whatever the curve says. Pure black and
  white get none, and even mid-gray gets no more than a strength of 20 gives.
- Changes are rounded to whole levels, so a photo with very few levels may get no grain.
- Grain larger than 32 pixels is partly canceled, since regions stop growing there.
- Whitespace is a space, tab, line feed, vertical tab, form feed or carriage return. A plain file may
  have comments among its pixels, lines of any length, and no line end after its last pixel.
- A width or height of 0 is refused, and so is a channel above the maximum value.
- Comments aren't copied to the new file.
- An output file that already exists is replaced.
- `--out` can be /dev/stdout, but not `-` or a named pipe.
