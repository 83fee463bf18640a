# liftdust

Removes dust and scratches from huge film scans a few rows at a time. Dirt blocks the scanner's
infrared while the picture mostly doesn't, so liftdust finds it there. It fills specks and thin
scratches from the clean film around them, following nearby edges, and lists wider damage for you to
retouch by hand.

A 21-megapixel frame takes a few seconds and about 25 MB of memory, and a taller scan takes no more
memory.

## Running it

    stet build -o liftdust

A scan is raw rows with no header. Each pixel has red, green, blue and infrared, as linear 16-bit
samples with the low byte first, unless you pass `--bits 8` or `--big-endian`. Clean the scan before
you invert it.

    ./liftdust scan.raw --width 5760 --out clean.raw --list retouch.txt
    ./liftdust --width 5760 < scan.raw > clean.raw
    ./liftdust scan.raw --width 5760 --height 3840 --ppm --out clean.ppm

The output has the scan's layout, or with `--ppm` it's a picture that a photo editor opens. The list
goes to `--list` or to standard error. It has a line for each area, with the box around it, counting
from 0 at the top left:

    retouch x=404 y=246 width=51 height=52 pixels=2058

| Option | Default | Meaning |
|-|-|-|
| `--max-width N` | 16 | Dirt that's wider than this many pixels is left alone. A scratch may be any length. |
| `--margin N` | 2 | This many pixels around dirt are filled too, to cover its soft edge. |
| `--threshold N` | 15 | Dirt blocks more than this percentage of the infrared. Lower it to catch fainter scratches, and raise it if the infrared is noisy. |
| `--leak N` | 10 | How strongly the picture may show in the infrared. At 10, detail that's one stop darker in red may be a tenth of a stop darker in infrared. Raise it if dark detail is taken for dirt. |
| `--look-ahead N` | 64 | Thin parts of a wide flaw are left alone from this many rows above its wide spot. More rows take more memory. |

It exits with 0 when it's done, even if there's damage to retouch. It exits with 1 if the scan is
empty, ends partway through a row or doesn't match `--height`, and with 2 for a wrong option, a file
that can't be read or written, an output that leads to the scan, or a list or messages that would land
in the picture, as with `2>&1 |`. Without `--height`, it can't notice that whole rows are missing.

Crop out the film holder, since a scratch that reaches it is left alone with it. Bare light around the
film is fine if it scans as white, and the film takes up over an eighth of the width. Otherwise crop
that out too, or some or all of the film will be listed as damage and not cleaned.

Silver blocks infrared, so this doesn't work on ordinary black-and-white film.

## What's proved and what's tested

The proofs start from the dirt that the detector reports, whether or not it's right. For any scan and
any options, it's proved that:
- A pixel that's outside that dirt and its margin keeps its exact value.
- There's a finished row for each of the scan's rows, in order and as wide as it was.
- A fill comes out the same whatever the dirt and margins hold, so it draws only on clean pixels.
  Each of its channels lies between those of clean pixels nearby, which is within 40 pixels by default.
- A flaw that covers a disc wider than `--max-width` is left alone, with all that's joined to it. The
  exception is a part that you can only reach from the disc by climbing a whole band's height, which
  is `--look-ahead` rows more than the disc and its margins.
- Every pixel of dirt or margin that isn't filled is unchanged, and lies in the box of an area that's
  passed on to the list.
- A run only succeeds if the scan is a whole number of rows, and as many as `--height` says. That
  assumes that nothing changes the scan while it's being read.
- The raw encoder spells an unchanged sample with the bytes that it was read from.

The proofs stop where finished rows and areas are handed over to be written, and don't cover how the
options are read. Nor do they rule out a crash: indexes and sums are checked as the program runs.
The claims to read are `pixel_keeps_the_rules` in src/filter.stet and those on `restore` in
src/main_restore.stet. src/flaws.stet defines their terms.

Each run checks that no output leads to the scan, by name or by redirection. It's proved that nothing
is saved until that check has passed, but the check itself is only tested. It can't stop the shell,
which empties the scan for `> scan.raw` before liftdust starts. Nor can it see through a pipe, so
`cat scan.raw | liftdust --out scan.raw` does replace the scan.

The rest is only tested, on made-up scans and not yet on a real scanner's:
- Finding dirt, under noise, an uneven lamp and dyes that show in the infrared, and beside bare light
  that's up to 2.5 times as bright as the film.
- That the rim of wide damage is found as wide, so that none of it is filled. Damage that's barely over
  the threshold can still be found in pieces, and the thin ones are filled.
- That thin flaws do get filled. Telling them from wide ones is compared with a model that sees the
  whole scan, at limits up to 25.
- That fills follow edges, even at the scan's sides, and that the moving band fills as the whole scan
  would.
- That a listed box is no larger than its area, and has the right count of pixels.
- That a whole scan is accepted.
- Writing the rows, the list and PPM, and that `--out` is saved whole or not at all.
- That the list and the messages never land in the picture, and the picture never replaces the list.
- That memory doesn't grow with height, on an 85-megapixel strip.
