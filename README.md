# film-grain

Adds film grain to a PPM photo. The grain is clumped at the size that you choose, and its strength
follows the luminance around each pixel. No region gets lighter or darker, and no highlight clips.

    stet build -o tmp/film-grain
    tmp/film-grain scan.ppm -o grainy.ppm
    tmp/film-grain scan.ppm -o coarse.ppm --size 4 --strength 7 --curve 100,70,20

| Option | Default | What it sets |
|-|-|-|
| `-o`, `--out` | required | The file to save, which can't be the input. |
| `--size` | 2 | The rough width of a clump, in pixels, 1 or more. |
| `--strength` | 4 | The grain's standard deviation, from 0 to 100 percent of full brightness. 2 is subtle and 10 is heavy. |
| `--curve` | 60,100,40 | The percentage of that strength in the shadows, the midtones and the highlights. |
| `--seed` | 0 | The pattern. The same seed and options always give the same file. |

It reads plain (P3) and raw (P6) files, and saves the same form with the same maximum value. Then it
measures the new photo against the old one, and prints the largest shift:

    largest shift in a region's mean: 0.000 levels (16x16 regions)

The correction is exact, so that's always 0. It exits with 1 if the photo isn't a valid PPM, and with
2 for a wrong option or a file that can't be read or saved. A 24-megapixel photo takes about 3
seconds on four cores, and 450 MB.

## What's proved
These hold for every photo and every choice of options, of the photo in memory:
- The new photo has the same width, height and maximum value, and every channel is from 0 to that value.
- A channel that wasn't at the maximum doesn't end up there.
- Each region has exactly the same total of red, of green and of blue, and so the same mean
  brightness. Every pixel is in exactly one region.
- A photo that's been read has one pixel for each position, and no channel above its maximum value.

## What's only tested
- That exactly the valid files are accepted, that one with too few or too many pixels is refused, and
  that the bytes read and saved match the photo in memory.
- That there's any grain at all, that it has the chosen size, strength and curve, and that the edges
  of regions don't show.
- The size of a region, and the measuring of the printed shift.
- That the original isn't overwritten, and that a failed run leaves no half-written photo.

Indexes and arithmetic that the compiler couldn't prove safe are checked at run time.
