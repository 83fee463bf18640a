# Notes

## Open questions
- **Which raw format?** The spec names none. We take rows with no header or padding, with red, green,
  blue and infrared for each pixel, as linear 8-bit or 16-bit samples.
- **What about a thin scratch that runs into wide damage?** We count them as one flaw, and leave it
  alone. But a moving band can't see far ahead, so a part of the scratch that's well above the wide
  spot has already been repaired by then, as a scratch of its own.

## Rules that must always hold
1. A pixel outside a detected flaw and its margin keeps its exact value.
2. The picture that comes out is as wide and as tall as the one that went in.
3. A fill draws only on clean pixels: never on dirt, a margin or another fill.
4. A flaw that's wider than the limit is left alone, so nobody's face gets invented.
5. Every flaw that's found and left alone is listed for retouching.
6. A taller scan takes no more memory.
7. The original scan is never overwritten, and a scan that's cut short never passes for a whole one.
