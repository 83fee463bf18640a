# liftdust

Removes dust and scratches from huge film scans a few rows at a time. Dirt blocks the scanner's
infrared while the picture mostly doesn't, so liftdust finds it there. It fills specks and thin
scratches from the clean film around them, following nearby edges, and lists wider damage for you to
retouch by hand.

A 21-megapixel frame takes a few seconds and about 25 MB of memory, and a taller scan takes no more
memory.

## Running it

    stet build -o liftdust

A scan is raw rows with no header. Each pixel has red, green, blue and infrared, as linear 16-bit
samples with the low byte first, unless you pass `--bits 8` or `--big-endian`. Clean the scan before
you invert it.

    ./liftdust scan.raw --width 5760 --out clean.raw --list retouch.txt
    ./liftdust --width 5760 < scan.raw > clean.raw
    ./liftdust scan.raw --width 5760 --height 3840 --ppm --out clean.ppm

The output has the scan's layout, or with `--ppm` it's a picture that a photo editor opens. The list
goes to `--list` or to standard error. It has a line for each area, with the box around it, counting
from 0 at the top left:

    retouch x=404 y=246 width=51 height=52 pixels=2058

| Option | Default | Meaning |
|-|-|-|
| `--max-width N` | 16 | Dirt that's wider than this many pixels is left alone. A scratch may be any length. |
| `--margin N` | 2 | This many pixels around dirt are filled too, to cover its soft edge. |
| `--threshold N` | 15 | Dirt blocks more than this percentage of the infrared. Lower it to catch fainter scratches, and raise it if the infrared is noisy. |
| `--leak N` | 10 | How strongly the picture may show in the infrared. At 10, detail that's one stop darker in red may be a tenth of a stop darker in infrared. Raise it if dark detail is taken for dirt. |
| `--look-ahead N` | 64 | Thin parts of a wide flaw are left alone from this many rows above its wide spot. More rows take more memory. |

It exits with 0 when it's done, even if there's damage to retouch. It exits with 1 if the scan is
empty, ends partway through a row or doesn't match `--height`, and with 2 for a wrong option or a file
that can't be read or written. Without `--height`, it can't notice that whole rows are missing.

Silver blocks infrared, so this doesn't work on ordinary black-and-white film.

## What's proved and what's tested

Once a row's pixels have been marked as clean, thin flaw or wide flaw, it's proved that:
- Repairing the row keeps its width, and keeps the exact value of every clean pixel and every pixel
  of a wide flaw.
- A fill comes out the same whatever the flawed pixels hold, so it draws only on clean ones.
- Each channel of a fill lies within the range of the pixels that it was blended from.

It's also proved that raw output spells an unchanged sample with the bytes that it was read from.
These proofs don't rule out a crash: indexes and sums are checked as the program runs.

The rest is only tested, on made-up scans and not yet on a real scanner's:
- Finding dirt, under noise, an uneven lamp and dyes that show in the infrared.
- Marking pixels: margins, and telling thin from wide, against a model that sees the whole scan.
- That every row comes out, in order, and that the moving band fills as the whole scan would.
- That fills follow edges, and that the list has all that was left alone.
- PPM output, that the scan isn't overwritten, and that `--out` is saved whole or not at all.
- That memory doesn't grow with height, on an 85-megapixel strip.
