# Notes

## Open questions
- **Is a scan with no grain refused even if `--strength` is given?** It is. A given option replaces
  just its own measurement, and such a scan has no size or curve to measure either.

## Rules that must always hold
1. Every valid PPM photo is read, with any maximum value from 1 to 65535, and nothing else is. A file
   with too few or too many pixels for its width and height is refused.
2. Every channel of the new photo is between 0 and the maximum value.
3. Grain never clips a highlight: a channel that was below the maximum stays below it.
4. No region's mean brightness changes by more than one level, and the printed shift is the true one.
5. My photo, mask and scan are never overwritten, and a run that fails leaves no half-written file.
6. Wherever the mask is black, my pixel is saved exactly as it was.
7. Typing the printed settings in place of `--match` gives the very same file.

## Other rules
- Brightness is BT.709 luminance of the stored levels, with no gamma conversion. A pixel's local
  luminance is the mean over the 5x5 pixels around it.
- A region is a square 8 grains wide, but no less than 16 pixels and no more than 256, on a grid from
  the top left corner. A square that's off that grid isn't corrected, and at the defaults can shift by
  2 levels of 255.
- The curve's three points are at 1/6, 1/2 and 5/6 of full brightness. It eases between them, and is
  flat beyond them.
- The three channels share one pattern of grain, so a gray photo stays gray.
- Grain fades out in a channel that's near 0 or the maximum, whatever the curve says. Pure black and
  white get none, and even mid-gray gets no more than a strength of 20 gives. A higher strength
  is accepted with no warning.
- Changes are rounded to whole levels, so a photo with very few levels may get no grain. One with a
  maximum value of 1 or 2 is saved unchanged, and the run succeeds as usual.
- Any size is accepted. Grain larger than 32 pixels is partly canceled, since regions stop growing
  there, and at a few hundred the correction shows as creases along their grid.
- A mask's coverage multiplies the deviation that's left after the curve and the fading. Local
  luminance still counts every pixel, covered or not.
- The mask has no say in what `--match` measures, even if the scan is the photo itself.
- A matched setting that's exactly halfway between two rounded values goes up.
- Whitespace is a space, tab, line feed, vertical tab, form feed or carriage return. A plain file may
  have comments among its pixels, lines of any length, and no line end after its last pixel. So one
  that was cut short inside its very last number is read with that channel wrong.
- A comment counts as the line end that closes it: `3#note⏎2` is two numbers, and a comment straight
  after the maximum value is all that comes before the pixels.
- A file of several images is refused, as is even a line end after a P6's last pixel.
- A width or height of 0 is refused, and so is a channel above the maximum value.
- Comments aren't copied to the new file.
- An output file that already exists is replaced.
- `--out` can be /dev/stdout, but not `-` or a named pipe.
