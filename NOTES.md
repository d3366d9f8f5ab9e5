# Notes

## Rules that must always hold
1. Every valid PPM photo is read, with any maximum value from 1 to 65535, and nothing else is. A file
   with too few or too many pixels for its width and height is refused.
   - A file of several images isn't valid, nor is a raw one with anything after its last pixel, even a
     line end.
   - A plain file that was cut inside its last number is still valid, and is read with that channel wrong.
   - The hidden file of an unfinished save is refused whatever it holds, until I rename it.
2. Every channel of the new photo is between 0 and its maximum value, and no highlight is clipped, by
   grain or by `--max-value`: a channel that was below my photo's maximum is below the new file's. That
   holds even under a black mask, for a white of 65520, and at `--max-value 1`.
3. No region's mean brightness changes by more than one level of the new file, and the printed shift is
   the true one.
   - Only the regions on the grid keep their means. At the defaults, a square that's off the grid can
     shift by 2 levels of 255.
   - The shift isn't printed if standard output and standard error both lead to the new photo.
4. No run deletes or changes a file that I name as the photo, the mask or the scan, and a run that
   fails leaves no half-written file.
   - A file that's piped in isn't named, so `cat a.ppm | film-grain /dev/stdin -o a.ppm` overwrites
     a.ppm. An unfinished save's hidden file that's piped in can be removed.
   - A hard link to such a hidden file is read. It keeps its contents, but the hidden name can be removed.
   - What's printed goes wherever I send it, even into an input.
   - Standard output, standard error and any other path in /dev, outside /dev/shm, are written directly,
     so a save there can stop partway.
   - Ctrl-C during a save leaves a hidden file beside `--out`, until the next save to that name.
   - If the shift can't be printed, the run fails with the whole new photo already saved.
   - Nothing is promised if memory runs out, or another program changes the files during a run.
5. Wherever the mask is black, my pixel gets no grain. It's saved exactly as it was, or with
   `--max-value`, only converted.
6. Typing the printed settings in place of `--match` gives the very same file.
7. `--max-value` with my photo's own maximum value gives the same file and the same printed lines as
   leaving it out.

## Other rules
**Grain**
- Brightness is BT.709 luminance of the stored levels, with no gamma conversion. A pixel's local
  luminance is the mean over its 5x5 pixels, whether or not the mask covers them.
- The curve's three points are at 1/6, 1/2 and 5/6 of full brightness. It eases between them, and is
  flat beyond them.
- The three channels share one pattern of grain, so a gray photo stays gray.
- Each channel fades near 0 and the maximum by itself, whatever the curve says, so pure black and white
  get no grain. A mask's coverage multiplies the deviation that's left after that.
- Changes are rounded to whole levels, so a photo with very few levels may get no grain. One with a
  maximum value of 1 or 2 gets none, even with a higher `--max-value`, and the run succeeds as usual.
- Grain larger than 32 pixels is partly canceled, since regions stop growing there, and at a few hundred
  the correction shows as creases along their grid.

**Options**
- A strength above 20 is accepted with no warning.
- Every refused `--size` says "1 or more".
- A scan with no grain is refused even if `--strength` is given.
- An output file that already exists is replaced.
- `--out` can be /dev/null, but not `-`, a named pipe or an open descriptor that leads to /dev/null.

**PPM files**
- Whitespace is a space, tab, line feed, vertical tab, form feed or carriage return. A plain file may
  have comments among its pixels, lines of any length, and no line end after its last pixel.
- A comment counts as the line end that closes it: `3#note⏎2` is two numbers, and a comment straight
  after the maximum value is all that comes before the pixels. Comments aren't copied to the new file.
- A width or height of 0 is refused, and so is a channel above the maximum value. A width or height that's
  too large for the file, however large, is refused as "too few pixels".
