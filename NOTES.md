# Notes

## Open questions
- **Should a run be refused if I point its standard output or standard error at an input?** It isn't.
  `film-grain a.ppm -o b.ppm >> a.ppm` adds the printed line to a.ppm, despite rule 5. The program can't
  keep that rule there in general: the shell empties the file for `>`, and a refusal is printed too.

## Rules that must always hold
1. Every valid PPM photo is read, with any maximum value from 1 to 65535, and nothing else is. A file
   with too few or too many pixels for its width and height is refused.
   - A file of several images isn't valid, nor is a raw one with anything after its last pixel. A plain
     one that was cut inside its last number still is.
   - The hidden file of an unfinished save is refused whatever it holds, until I rename it.
2. Every channel of the new photo is between 0 and its maximum value.
3. No highlight is clipped, by grain or by `--max-value`: a channel that was below my photo's maximum
   is below the new file's. That holds even under a black mask, for a white of 65520, and at
   `--max-value 1`.
4. No region's mean brightness changes by more than one level of the new file, and the printed shift is
   the true one.
   - Only the regions on the grid keep their means.
   - The shift isn't printed if standard output and standard error both lead to the new photo.
5. No run deletes or changes a file that I name as the photo, the mask or the scan, and a run that
   fails leaves no half-written file.
   - A file that's piped in isn't named, so `cat a.ppm | film-grain /dev/stdin -o a.ppm` overwrites
     a.ppm. An unfinished save's hidden file that's piped in can be removed.
   - A hard link to such a hidden file is read. It keeps its contents, but the hidden name can be removed.
   - What's printed goes wherever I send it, even into an input.
   - Standard output, standard error and any other path in /dev, outside /dev/shm, are written directly,
     so a save there can stop partway.
   - Ctrl-C during a save leaves a hidden file beside `--out`, until the next save to that name.
   - If the shift can't be printed, the run fails with the whole new photo already saved.
   - Nothing is promised if memory runs out, or another program changes the files during a run.
6. Wherever the mask is black, my pixel gets no grain. It's saved exactly as it was, or with
   `--max-value`, only converted.
7. Typing the printed settings in place of `--match` gives the very same file.
8. `--max-value` with my photo's own maximum value gives the same file and the same printed lines as
   leaving it out.

## Other rules
- Brightness is BT.709 luminance of the stored levels, with no gamma conversion. A pixel's local
  luminance is the mean over the 5x5 pixels around it.
- A region is a square 8 grains wide, but no less than 16 pixels and no more than 256, on a grid from
  the top left corner. A square that's off that grid isn't corrected, and at the defaults can shift by
  2 levels of 255.
- The curve's three points are at 1/6, 1/2 and 5/6 of full brightness. It eases between them, and is
  flat beyond them.
- The three channels share one pattern of grain, so a gray photo stays gray.
- Grain fades out in a channel that's near 0 or the maximum, whatever the curve says. Pure black and
  white get none, and even mid-gray gets no more than a strength of 20 gives. A higher strength
  is accepted with no warning.
- Changes are rounded to whole levels, so a photo with very few levels may get no grain. One with a
  maximum value of 1 or 2 gets none, even with a higher `--max-value`, and the run succeeds as usual.
- Any size is accepted. Grain larger than 32 pixels is partly canceled, since regions stop growing
  there, and at a few hundred the correction shows as creases along their grid.
- A mask's coverage multiplies the deviation that's left after the curve and the fading. Local
  luminance still counts every pixel, covered or not. Where only a few of a region's pixels are covered,
  the grain is weaker, and just one gets none.
- The mask has no say in what `--match` measures, even if the scan is the photo itself.
- A scan with no grain is refused even if `--strength` is given.
- A matched setting that's exactly halfway between two rounded values goes up. One that misses by less
  than a billionth of its last printed digit may count as halfway.
- Whitespace is a space, tab, line feed, vertical tab, form feed or carriage return. A plain file may
  have comments among its pixels, lines of any length, and no line end after its last pixel. So one
  that was cut short inside its very last number is read with that channel wrong.
- A comment counts as the line end that closes it: `3#note⏎2` is two numbers, and a comment straight
  after the maximum value is all that comes before the pixels.
- A file of several images is refused, as is even a line end after a P6's last pixel.
- A width or height of 0 is refused, and so is a channel above the maximum value. A width or height that's
  too large for the file, however large, is refused as "too few pixels".
- Every refused `--size` says "1 or more".
- Comments aren't copied to the new file.
- An output file that already exists is replaced.
- `--out` can be /dev/stdout or /dev/null, but not `-` or a named pipe. An open descriptor that leads to
  /dev/null is refused like any other.
