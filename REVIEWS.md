# Reviews

## 2027-01-07, at 430545d
One small bug, in the last digit of a matched setting. No run broke a rule in SPEC.md.

### Bug: a matched setting that's exactly halfway sometimes goes down
    python3 -c 'print("P3 64 32 65535", *(
        12000 + 5577 * (-1) ** (x + y) if x < 32 else 32000 + 6600 * (-1) ** (x + y)
        for y in range(32) for x in range(64) for _ in "rgb"))' > scan.ppm
    film-grain scan.ppm -o new.ppm --match scan.ppm

- **Right answer:** `--curve 85,100,92`. The shadows' deviation is 5577 and the midtones' is 6600, so
  the share is exactly 84.5, and NOTES.md says that a setting that's exactly halfway goes up.
- **It printed:** `matched: --size 1.0 --strength 10.07 --curve 84,100,92`.
- The strength does it too. A 32x32 checkerboard of 20000 ± 9622, with a maximum value of 40000, has a
  deviation of exactly 24.055%. That should print 24.06, and prints 24.05.
- It was seen only in made-up 16-bit scans with very heavy grain. All 152 ties at 8 bits went up.

### Gaps for the owner to decide
- **`--max-value` holds back near-white,** against the ticket's rounding. It's the open question in
  NOTES.md. A scan whose white is 65520 or 65532 (12 or 14 bits, padded to 16) is saved at 8 bits with
  254 for white, even under a black mask. With `--max-value 1`, it comes out all black.
- **A photo that's piped in can be overwritten.** `cat a.ppm | film-grain /dev/stdin -o a.ppm` replaces
  a.ppm and exits with 0, despite rule 5. With `< a.ppm`, it's refused.
- **Half-written files, despite rule 5.** Ctrl-C or a kill during the save keeps the old output, but
  leaves a hidden `.NAME.….saving~` beside it (over 100 MB here) until the next save to that name.
  With `-o /dev/stdout > new.ppm`, a write that fails exits with 2 and leaves part of a photo.
- **A plain file that's cut inside its last number is read with no warning.** `P3 1 1 255 1 2 200`
  without its last byte is saved with a blue of 20.
- **Some files that other programs may write are refused:** several images in one file, a line end after
  a P6's last pixel, and a P6 whose maximum value is followed by CR LF.
- **Means are kept only on the grid.** On mid-gray, a 16x16 square off the grid moves by up to 2.2
  levels of 255 at the defaults, or 554 of 65535.
- **`--match` can be far off with no warning,** as README.md says. A scan with 3% grain in 3/8 of its
  width and a smooth ramp in the rest gives a strength of 0.11. A scan under 32 pixels wide, or with one
  channel at the maximum throughout, is said to have no grain, however much it has.
- **Some runs succeed with less grain than was asked for, or none:** any strength above 20, and a photo
  whose maximum value is 1 or 2, even with a higher `--max-value`.

### What was tried, and held
- About 1,100 random photos, masks and options, against a model in exact fractions: conversion, highlights,
  each region's mean, black masks, the printed shift, and typing the matched settings back in.
- 200 scans against a model of README.md's five steps, size included. The grain's strength at sizes 1
  to 300, other seeds, thin masks, saturated colors, and two pictures by eye.
- Odd headers, comments and cut files, and each option at and past its limits.
- Links, odd file names, a full disk, closed streams, six saves to one name at once, the program piped
  into itself, and pipes that stall for 75 seconds.
- 24 megapixels, raw (2 to 3 s, 440 to 580 MB), plain (5 s, 720 MB), as one row (7 s) and as one column
  (4 s, 2.5 GB). A 2.3 GB photo took 36 s and 7 GB.

## 2027-01-07, second review, at 695540f
This looked where the review above didn't. It found one bug, which loses a file but is hard to meet. No
run broke a rule in SPEC.md. The code hasn't changed, so the rounding bug and the gaps above still stand.

### Bug: an input is deleted if it's the hidden file from an interrupted save to `--out`
Kill `film-grain big.ppm -o out.ppm` once all its bytes are written. That leaves a whole, valid photo in
`.out.ppm.b88b573d3106ee02.saving~`. Then use that file as the input, as someone recovering it might.
The name was the same in another folder, so this shows it without a kill:

    printf 'P3 1 1 255 1 2 3\n' > .out.ppm.b88b573d3106ee02.saving~
    film-grain .out.ppm.b88b573d3106ee02.saving~ -o out.ppm

- **Right answer:** the input is still there afterward, or the run is refused with 2. Rule 5 says that
  the photo, the mask and the scan are never overwritten. README.md lists as proved that the command
  changes no file but `--out`. It says that the hidden file lasts until the next save, but makes no
  exception to rule 5 for it.
- **It did:** saved out.ppm, exited with 0, and the input was gone. The same happens when that file is
  the `--mask` or the `--match`. With any other `--out`, it's kept.

### Gaps for the owner to decide
- **`-o /dev/fd/3` empties its file first, and isn't saved whole.** With `3>> all.ppm`, what all.ppm held
  is lost, where `-o /dev/stdout >> all.ppm` appends. A write that fails exits with 2 and leaves part of
  a photo in place of the old file, despite rule 5. README.md says that only of /dev/stdout.
- **Grain that's added twice lines up,** since the seed is 0 both times. Where the masks of two repairs
  overlap, two runs at a strength of 4 give 8.0, against 5.6 with another `--seed`. Nothing says so.
- **Small repairs get much less coarse grain.** README.md says "weaker" where only a few pixels are
  covered. At a strength of 4, a 5x5 dust spot gets 3.6 at size 2 and 2.7 at size 8, and a 3x3 spot gets
  3.3 and 2.0.
- **A comment straight after a P6's maximum value can't be followed by whitespace.** `P6 1 1 255#c⏎⏎abc`
  is refused, as NOTES.md says, and so is one whose comment ends in CR LF. As I remember Netpbm's page on
  PBM, it asks for that extra whitespace. The page isn't on this machine, so I couldn't check.
- **Some pipes don't work.** `-o >(command)`, `-o /proc/self/fd/1`, a link to /dev/stdout, and /dev/stdin
  from a socket are each refused with 2. One pipe as both `--mask` and `--match`, but not the photo, is
  read twice: /dev/stdin is then said not to be a PPM, and a named pipe hangs, waiting for a second writer.

### What was tried, and held
- 600 random photos, masks and curves, with hard edges and levels next to 0 and the maximum. No channel
  moved further than a model of the curve, the fading and the mask allows. Gray stayed gray, a white mask
  was the same as none, and a plain photo with a 16-bit mask gave the same pixels as a raw one with 4 bits.
- The grain's strength from 0.05 to 20, at 13 tones, and from a region's edge to its middle. Its roundness
  at sizes 1 to 4, seeds up to 2^64 - 1, matching it back, one core against four, and a sepia print by eye.
- A photo cut short, rewritten in place or renamed over during a run. Each was refused, or was saved
  wholly from one version.
- Reaching the photo through `..`, a trailing slash, a linked folder and an open descriptor. An output's
  permissions and links, 255-byte and non-UTF-8 names, and repeated or oddly written options.
- Several runs into one standard output, a socket as standard output, and non-blocking pipes.
- Pixels that look like a header, 3 million comments, and a number with 50 million leading zeros. At 24
  megapixels, a scan of identical squares, a strength of 1e-310 and a size of 1e307 each took under 3 s.
