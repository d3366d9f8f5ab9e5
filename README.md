# film-grain

film-grain gives a digital photo the texture of real film. It's for photographers, and for restorers
who want a repair to blend into an old print. The grain is clumped at the size that you choose, and its
strength follows the brightness around each pixel. No region gets lighter or darker, and no highlight
clips. It reads and saves PPM files, which most image editors can export.

## Try it
Run these from the top of a checkout. They build the program, make a small photo that fades from black
to white, and add grain to it.

    stet build -o tmp/film-grain
    awk 'BEGIN { print "P3 256 64 255"; for (i = 0; i < 256 * 64 * 3; i++) print int(i / 3) % 256 }' > tmp/photo.ppm
    tmp/film-grain tmp/photo.ppm -o tmp/grainy.ppm

Open tmp/grainy.ppm in an image viewer to see the grain. The program also prints this:

    largest shift in a region's mean: 0.000 levels (16x16 regions)

It divides the photo into square regions, each 8 grains wide, and corrects each so that its mean
brightness stays the same. The line compares the new photo with the old one. The correction is exact, so
the shift is 0 unless you change the maximum value.

This gives coarser and heavier grain, mostly in the shadows:

    tmp/film-grain tmp/photo.ppm -o tmp/coarse.ppm --size 4 --strength 7 --curve 100,70,20

## Options
| Option | Default | What it sets |
|-|-|-|
| `-o`, `--out` | required | The file to save, which can't be the photo, the mask or the scan. |
| `--size` | 2 | The rough width of a clump, in pixels, 1 or more. |
| `--strength` | 4 | The grain's standard deviation, from 0 to 100 percent of full brightness. 2 is subtle and 10 is heavy. The deviation itself never goes above 20. |
| `--curve` | 60,100,40 | The percentage of that strength in the shadows, the midtones and the highlights. |
| `--seed` | 0 | The pattern. The same seed and options always give the same file. |
| `--mask` | none | A PPM that says where grain goes. |
| `--match` | none | A scan, as a PPM, from which to measure the size, the strength and the curve. |
| `--max-value` | the photo's | The new file's maximum value, a whole number from 1 to 65535. 255 is 8 bits. |

The photo may be plain (P3) or raw (P6), and the new one is saved in the same form. A 24-megapixel photo
takes about 3 seconds on four cores, and 450 MB, or about 600 MB with a mask.

## Blending a repair
Say that you've painted over a tear in scan.ppm, saved that as repaired.ppm, and drawn the tear in white
on black in tear.ppm. This puts grain on the repair alone, and makes it like the grain of the scan:

    tmp/film-grain repaired.ppm -o done.ppm --mask tear.ppm --match scan.ppm

`--mask` and `--match` work alone or together. Either file may be the photo itself, and one file may be
both the mask and the scan.

### The mask
The mask has the photo's width and height, in either form and with any maximum value. Its brightness, as
a share of that maximum, multiplies the grain's deviation. So white gets all of the grain, black gets
none, and a feathered edge fades.

- **Repairs that overlap need different seeds,** or their grain lines up. Two runs at strength 4 give a
  deviation of 8.0 with one seed, and 5.6 with two.
- **A small spot gets much less coarse grain,** because a region keeps its mean using its covered pixels
  alone. At strength 4, a 3x3 spot gets about 3.5 at size 2, and about 2 at size 8. A region with just
  one covered pixel stays unchanged.

### Matching a scan
The scan can be of any size. What's measured is printed just before the shift, and typing that in place
of `--match` gives the very same file:

    matched: --size 2.4 --strength 3.10 --curve 55,100,38

A `--size`, `--strength` or `--curve` that you give replaces that one measurement, and is left out of
the line. Giving all three is refused.

It helps to match a crop of plain areas, such as sky or a wall, in the tones around the repair, because
matching can go wrong in these ways:
- **Detail counts as grain.** If most of a range of tones holds texture, edges or a printer's dots, its
  grain comes out too strong, and the size is that of the detail.
- **Smooth areas count as having none.** If most of a range was painted over or denoised, its grain comes
  out too weak. The mask doesn't keep the repair out of the measurement.
- **Clipped areas don't count.** Deep shadows or bright highlights may be left with nothing to measure,
  and then get the mean of the other ranges.
- **Coarse grain measures too small and too weak,** since each square that's measured holds only a few
  clumps. A size of 16 measures as about 13, and 32 as about 19.
- **A scanner's own noise,** or sharpening, makes the size too small.
- **A range gives one number for all its tones,** so the curve comes out flatter than it is. Only
  brightness is measured, so colored or streaky grain is matched by grain that's gray and round.

## Saving with another maximum value
A file's maximum value is the level that stands for full brightness. This saves a photo with 8 bits:

    tmp/film-grain scan.ppm -o lab.ppm --max-value 255

`--max-value N` may be above or below the photo's own, and works with every other option. Grain is
added first, in the photo's own levels. Then each channel is multiplied by N, divided by the photo's
maximum value, and rounded to the nearest level, with a half going up. A raw channel takes one byte if
N is 255 or less, and otherwise two.

There's one exception, so that no highlight clips: a channel that was below the photo's maximum is
saved as N - 1 if it would round to N. From 16 bits to 8, only 65535 becomes 255.

The shift counts in the new file's levels, against the photo's mean scaled to them without rounding.
It's at most 0.5, or up to 1 in a region with such highlights.

## The details
### Exit codes
| Code | What happened |
|-|-|
| 0 | The new photo is saved. |
| 1 | A file isn't a valid PPM, the mask is of another size, or the scan has no grain. |
| 2 | An option is wrong, or a file can't be read or saved. |
| 101 | The photo is saved, but the shift can't be written to standard output. |
| 141 | The photo is saved, but standard output is a closed pipe. |

### How a scan is measured
1. The scan is cut into 32x32 squares from the top left. Partial squares are left out, and so is any
   with a channel at 0 or the maximum.
2. The best-fitting tilted plane is subtracted from each square's brightness. The square's deviation
   is the root mean square of what's left, as a percentage of the maximum value.
3. The shadows are the squares with a mean below 1/3 of the maximum, the highlights those above 2/3,
   and the midtones the rest. Each range takes the median of its deviations, or if it has no squares,
   the mean of the other ranges. The **strength** is the largest, and the **curve** is each as a
   percentage of it.
4. A square's reach is the distance at which the correlation between its pixels, after step 2, first
   falls to 1/2. It's taken across and down together, and interpolated between whole pixels. The
   **size** is 3.5 times the median reach, less 0.6, and at least 1. Squares with no deviation at all
   don't count toward it.
5. The size is rounded to one decimal, the strength to two and the curve to whole numbers. A setting
   that's exactly halfway goes up, and one that misses by less than a billionth of its last printed
   digit may count as halfway. If no square is left, or the strength is 0.00, the scan has no grain.

### Pipes and descriptors
The photo, the mask and the scan can each come from a pipe, and can share one. The system can't tell
which file a pipe came from, so `cat a.ppm | film-grain /dev/stdin -o a.ppm` does overwrite a.ppm.

With `-o /dev/stdout`, the printed lines go to standard error, and they're left out if that leads to the
new photo too. Otherwise what's printed goes wherever you send it, so `>> a.ppm` changes a.ppm even if
that's the photo.

An open descriptor as `--out`, such as /dev/fd/3 or /dev/stdin, is refused with 2 unless it leads to
standard output or standard error. To add to a file, use `-o /dev/stdout >> all.ppm`.

### Interrupted saves
A run that fails leaves no half-written file, unless `--out` is /dev/stdout or another path in /dev
outside /dev/shm. Those are written directly, so a save there can stop partway.

Ctrl-C during a save leaves a hidden file beside `--out`, such as `.out.ppm.b88b573d3106ee02.saving~`,
and the next save to that name removes it. So a photo, mask or scan that is such a file, or a symbolic
link to one, is refused with 2, whatever `--out` is. Rename it first. The program can't see the hidden
name of a file that's piped in, so it doesn't refuse that. Nor does it refuse a hard link, which keeps
its contents when the hidden name is removed.

## What's proved
The compiler proves these for every file and every choice of options. To check the proofs and run the
tests, use `stet prove` and `stet test --scripts`.

**Reading**
- The reader accepts every valid PPM file and refuses every other, including one with too few or too
  many pixels. It always finishes, and never crashes.
- It blames the width or the height only if that isn't a whole number above 0, and the maximum value
  only if that isn't one from 1 to 65535.
- The photo that's read has the file's width, height, maximum value and pixels.

**The saved file** (src/rules.stet states the rules about its pixels)
- It's a valid PPM, with the same form, width and height as the file that was read. Its maximum value
  is `--max-value`, or else that file's.
- It holds exactly the pixels of the photo with grain, converted as described above, and this program
  reads them back the same. At the photo's own maximum value, converting changes nothing.
- Every channel is from 0 to the new maximum value, and one that wasn't at the photo's maximum doesn't
  end up at the new one.
- The regions are squares of 16 to 256 pixels a side, on a grid from the top left corner, and cut short
  at the photo's edges. Every pixel is in exactly one.
- Each region's mean red, green and blue, and so its mean brightness, move by less than one level of
  the new file. At the photo's own maximum value, they don't move at all.
- Wherever the mask is pure black, the pixel gets no grain and is only converted. At the photo's own
  maximum value, it's exactly as it was.

**The command**
- It saves at most one file, `--out`. First it checks with the system that this isn't the photo, the
  mask or the scan. It changes no other file, except that the save removes an earlier one's hidden file.
- It reads a file only after checking that it isn't such a hidden file. It saves only after checking
  that `--out` isn't an open descriptor, or that it leads to standard output or standard error.
- It never reads one file twice, under any name that the system says is the same file.
- It prints the shift and any matched settings only after the save. They're worked out from the photo
  that was read, the one that was saved, and the settings that made the grain.
- Those lines go to standard output, or to standard error if standard output is `--out`. If both are
  `--out`, they're left out.

### Where the proofs stop
- "Valid" means what src/ppm_format.stet says, which follows NOTES.md. A file of several images isn't
  valid, nor is a raw file with anything after its last pixel. A plain file that was cut inside its last
  number still is. The tests use files written by hand, and no other program's reader.
- Only the regions on the grid keep their means. At the defaults, a square of the same size elsewhere
  can move by about 2 levels of 255.
- Measuring a scan, adding grain and converting aren't proved free of crashes, but a crash there comes
  before the save.
- The proofs rely on Stet's library to read and save the bytes that it's given. They don't cover
  running out of memory, or another program changing the files during a run.

## What's only tested
A photo with no grain at all would keep every rule above, so the grain's look is only tested. The tests
check the following.

**The grain**
- Each option and its default reach the grain, a region is 8 grains wide, and two seeds keep their exact
  patterns.
- The grain has the chosen strength, and its clumps are round and of the chosen size.
- Each pixel's grain follows the curve at the brightness of the 5x5 pixels around it, and fades near 0
  and the maximum.
- Grain moves no channel by more than 3.25 times the strength that the curve gives its pixel, to the
  nearest level.
- The grain doesn't repeat between regions, and has no step at their edges.
- A mask's coverage multiplies the deviation, and an all-white mask is the same as none.

**The printed numbers**
- The shift, the matched strength and the matched curve agree with plain models, and each matched
  setting's halves go up.
- The matched size is within half a pixel or 15%, whichever is more, for this program's grain at sizes 1
  to 8 and the default strength, on a 256x256 mid-gray.
- Typing the printed settings gives the same file, and a given option replaces just its own measurement.
- `--max-value` changes neither the grain nor the matched settings.

**The command**
- Valid files and options lead to a saved photo, and a plain file's lines have at most 70 characters.
- Each refusal has the right message and exit code.
- A hidden file and an open descriptor are recognized, and a link to the photo, the mask or the scan
  counts as that file.
- Nothing but the photo reaches `--out`, however the standard streams are connected.
- A pipe gives the same result as an ordinary file, however the three inputs share it.
- A save that fails leaves the old file or the whole new one.
