# Notes

## Open questions
- **Where does a comment end?** Netpbm's description lets a comment fall inside a number, while its
  programs treat a comment as the line end that closes it. This follows the programs: `3#note⏎2` is
  two numbers, and a comment straight after the maximum value is all that comes before the pixels.
- **Is a file of several images valid?** The format allows one, but the spec rejects any file whose
  pixel count doesn't match its width and height. It's refused, as is even a line end after a P6's
  last pixel.
- **How small is a region?** The spec doesn't say. It's a square 8 grains wide, but no less than 16
  pixels and no more than 256, on a grid from the top left corner.

## Rules that must always hold
1. Every valid PPM photo is read, with any maximum value from 1 to 65535, and nothing else is. A file
   with too few or too many pixels for its width and height is refused.
2. Every channel of the new photo is between 0 and the maximum value.
3. Grain never clips a highlight: a channel that was below the maximum stays below it.
4. No region's mean brightness changes by more than one level, and the printed shift is the true one.
5. My original is never overwritten, and a run that fails leaves no half-written photo.
