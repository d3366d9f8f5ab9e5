# film-grain

Adds film grain to a PPM photo. The grain is clumped at the size that you choose, and its strength
follows the luminance around each pixel. No region gets lighter or darker, and no highlight clips.

    stet build -o tmp/film-grain
    tmp/film-grain scan.ppm -o grainy.ppm
    tmp/film-grain scan.ppm -o coarse.ppm --size 4 --strength 7 --curve 100,70,20

| Option | Default | What it sets |
|-|-|-|
| `-o`, `--out` | required | The file to save, which can't be the input. |
| `--size` | 2 | The rough width of a clump, in pixels, 1 or more. |
| `--strength` | 4 | The grain's standard deviation, from 0 to 100 percent of full brightness. 2 is subtle and 10 is heavy. The deviation itself never goes above 20. |
| `--curve` | 60,100,40 | The percentage of that strength in the shadows, the midtones and the highlights. |
| `--seed` | 0 | The pattern. The same seed and options always give the same file. |

It reads plain (P3) and raw (P6) files, and saves the same form with the same maximum value. Then it
measures the new photo against the old one, and prints the largest shift:

    largest shift in a region's mean: 0.000 levels (16x16 regions)

The correction is exact, so that's always 0. With `-o /dev/stdout`, as in a pipeline, this line goes
to standard error. It's left out if that leads to the new photo too.

It exits with 1 if the photo isn't a valid PPM, and with 2 for a wrong option or a file that can't be
read or saved. If the photo is saved but the shift can't be written to standard output, it exits with
101, or 141 for a closed pipe. A 24-megapixel photo takes about 3 seconds on four cores, and 450 MB.

## What's proved
These hold for every file and every choice of options.

**Reading**
- Every valid PPM file is read, and every other file is refused, including one with too few or too
  many pixels. Reading always ends, and never crashes.
- The photo that's read has the file's width, height, maximum value and pixels.

**The saved file**
- It's a valid PPM, with the same form, width, height and maximum value as the file that was read.
  It holds exactly the pixels of the photo with grain, and this program reads them back the same.
- Every channel is from 0 to the maximum value, and one that wasn't at the maximum doesn't end up
  there.
- Each region has exactly the same total of red, of green and of blue as in the file that was read,
  and so the same mean brightness. Every pixel is in exactly one region, and no region is more than
  256 pixels across or down.

**The command**
- It changes files only by one save, to `--out`, and only after the system has said that this isn't
  the input file.
- It prints the shift only after that save, and passes those two photos to the code that measures it.
- The shift goes to a stream that the system has said isn't `--out`, if there is one.

## Where the proofs stop
- "Valid" means what src/ppm_format.stet says, which follows NOTES.md where the format is unclear.
  The tests compare it with files written by hand, but not with another program's reader.
- A photo with no grain at all would keep every rule above, so the grain's look is only tested.
- Adding grain isn't proved to finish without a crash. Its indexes and arithmetic are checked at run
  time where the compiler couldn't prove them safe, and a failed check stops it before it saves.
- The proofs rely on Stet's library to read and save the bytes that it's given. They don't cover
  running out of memory, or another program changing the files during a run.

## What's only tested
- That each option and its default reach the grain, and that a region is 8 grains wide.
- That the grain has the chosen strength, and that its clumps are round and of the chosen size.
- That each pixel's grain follows the curve at the luminance of the 5x5 pixels around it, and fades
  near 0 and the maximum.
- That no channel moves by more than 3.25 times the strength that the curve gives its pixel, to the
  nearest level.
- That the grain doesn't repeat between regions, and that it has no step at their edges.
- The arithmetic of the printed shift, against a plain model.
- The messages and exit codes, and that a plain file's lines have at most 70 characters.
- That nothing but the photo reaches `--out`, however the standard streams are connected.
- That a link to the input counts as the input, and that a failed run leaves no half-written file.
