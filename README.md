# liftdust

liftdust removes dust and scratches from scans of color film. Dirt blocks the scanner's infrared while
the picture mostly doesn't, so liftdust finds it there. It fills specks and thin scratches from the clean
film around them, following nearby edges. It leaves wider damage alone, and lists it for you to retouch
by hand.

It works on a few rows at a time, so a scan can be larger than your memory. A 22-megapixel frame takes
about a second and 30 MB, and a taller scan takes no more memory.

## Try it

Build liftdust in the project's folder:

    stet build -o liftdust

Then make a scan that's one row of seven pixels, and clean it:

    $ printf 'aaazbbbzcccz###Aeeezfffzgggz' > tiny.raw
    $ ./liftdust tiny.raw --width 7 --bits 8 --out clean.raw
    liftdust: 1 row read, 5 pixels filled, 0 areas left to retouch
    $ cat clean.raw; echo
    aaazbbbzccczdddzeeezfffzgggz

Each four letters are one pixel's red, green, blue and infrared. The film gets brighter from `aaa` to
`ggg`, and `z` is its infrared. The fourth pixel, `###A`, has about half as much infrared, so it's dust.
liftdust fills it, along with a margin of two pixels on each side, and the missing `dddz` comes back.

## Cleaning a scan

A scan is raw rows with no header or padding. Each pixel has red, green, blue and infrared, as linear
16-bit samples with the low byte first, unless you pass `--bits 8` or `--big-endian`. Clean the scan
before you invert it. If it shows the film holder, crop that out or add `--split`.

    ./liftdust scan.raw --width 5760 --out clean.raw --list retouch.txt
    ./liftdust --width 5760 < scan.raw > clean.raw
    ./liftdust scan.raw --width 5760 --height 3840 --ppm --out clean.ppm

The result has the scan's layout, or with `--ppm` it's a picture that a photo editor opens. The list of
damage goes to `--list` or to standard error. It has a line for each area, with the box around it,
counting from 0 at the top left:

    retouch x=404 y=246 width=51 height=52 pixels=2058

A run that succeeds ends with a line of totals on standard error. These options change what it does:

| Option | Default | Meaning |
|-|-|-|
| `--max-width N` | 16 | Dirt that's wider than this many pixels is left alone. A scratch may be any length. |
| `--margin N` | 2 | This many pixels around dirt are filled too, to cover its soft edge. |
| `--threshold N` | 15 | Dirt blocks more than this percentage of the infrared. Lower it to catch fainter scratches, and raise it if the infrared is noisy. |
| `--leak N` | 10 | This is how strongly the picture may show in the infrared. At 10, detail that's one stop darker in red may be a tenth of a stop darker in infrared. Raise it if dark detail is taken for dirt. |
| `--look-ahead N` | 64 | Thin parts of a wide flaw are left alone from this many rows above its wide spot. More rows take more memory. It has no effect with `--split`. |
| `--split` | off | It fills scratches that run into wide damage or the film holder, and lists the holder apart. See "Uncropped scans". |
| `--mask FILE` | none | It also saves a picture of what was filled and what was left alone. See "Checking the repairs". |

The exit code says how it went:

| Code | Meaning |
|-|-|
| 0 | It's done, even if there's damage to retouch. |
| 1 | The scan is empty, ends partway through a row or doesn't match `--height`. |
| 2 | An option is wrong, a file can't be read or written, or an output could be the scan. Or else something would land in the picture or the mask, as messages do with `2>&1` before a pipe. |

On Ctrl-C, TERM or HUP it removes its unfinished files and ends by that signal, within about a second
at the default options. A file that wasn't yet saved keeps its old contents, or stays absent.

### Checking the repairs

The list only says what was left alone. To see where liftdust painted, add `--mask`, which needs
`--height`. It changes nothing in the picture, the list or the totals.

    ./liftdust scan.raw --width 5760 --height 3840 --ppm --out clean.ppm --mask mask.pgm
    ./liftdust scan.raw --width 5760 --height 3840 --out clean.raw --mask - | display -

Lay the mask over the result in your photo editor, and look at any gray on a face.

| Shade | Byte | Meaning |
|-|-|-|
| Black | 0 | The pixel isn't dirt or margin, and has its value from the scan. |
| Gray | 1 | It was filled, even if it got the value that it had. |
| White | 2 | It's dirt or margin that was left alone, and is listed as `retouch` or `holder`. |

The mask is a binary PGM. Its header is three lines: `P5`, the width and height, and `2`. Then comes a
byte for each pixel, in the scan's order, whatever `--bits`, `--big-endian` and `--ppm` say.

It's saved whole or not at all, and replaces an existing file, unless that could be the scan. `--mask -`
sends it to standard output, so the picture then needs `--out`. If the viewer quits while the mask is
still being sent, the run stops and saves nothing.

### Uncropped scans

Without `--split`, a scratch that reaches the film holder or wide damage is left alone with it. `--split`
tells them apart where they touch. Here is its list for a frame that has its holder all around, two
scratches from edge to edge, and two blots, one of which touches the holder:

    retouch x=2949 y=849 width=103 height=103 pixels=8633
    retouch x=5489 y=829 width=104 height=143 pixels=12778
    holder x=0 y=0 width=5760 height=3840 pixels=2771275

*Wide damage* is each disc that's more than `--max-width` across, with room for its margin, that fits
wholly in dirt and margin. So is dirt in a wide stain, with its margin. Its *fringe* is what can be
reached from it through dirt and margin in half of `--max-width` steps, rounded up, which is 8 by
default. A step goes to any of the eight pixels around one. Both are left alone, and the rest is filled
as thin flaws are. So a scratch leaves a short stub where it meets a blot or the holder.

The *holder* starts from each run of pixels at a row's left or right end that are left alone and opaque,
with under 1/64 of full infrared. It goes on through pixels that are left alone for `--max-width` plus
`--margin` steps, which is 18 by default, to take in its soft edge and those stubs. The other pixels that
are left alone form the `retouch` areas, and the totals count only those. With or without `--split`,
lines go in the order of their last rows, with `retouch` first on a tie.

### Faint stains

Under a faint stain, only some of the picture's details may count as dirt, and filling those would
erase them. So a pixel is *stained* if it blocks more than half of `--threshold`, judged as dirt is. A
stain is wide wherever a disc that's more than `--max-width` across fits wholly in stained pixels. A
flaw with any dirt in such a disc is left alone and listed, with the box of its dirt and margin. A stain
with no dirt in it isn't listed, and stained pixels outside a flaw count as clean. With `--split`, just
the dirt in the disc is left alone, with its margin and fringe.

Dense film is allowed less infrared, by `--leak`, so a stain may only show on the clear film in and
around a face. So dyes are no excuse for film that joins dirt, and has no more than half of `--threshold`
more infrared than the dirt. Such film is stained too, and a face under a wide stain is left alone. A
spot that has as much infrared as the nearest film on all four sides, within 32 pixels, is never filled,
whatever its color.

### Keeping the scan safe

`--out`, `--list` and `--mask` never replace the scan. A pipe or a socket doesn't say which file it came
from. So when the scan comes through one, even as `<(cat scan.raw)`, they may not lead to an existing
file, unless it's empty, a device or a pipe. Remove that file, or name the scan. `--mask` may still
replace an earlier mask, which it knows by its header and size. A scan that's named or given by `<` may
replace any earlier result. The shell can still harm a scan, as "Files and the shell" explains.

## What's proved and what's tested

`stet prove` checks the proofs, and `stet test --scripts` runs the tests.

### Proved

Most of the proofs start from the dirt and stains that liftdust finds, whether or not it's right. So they
don't protect picture detail that it takes for dirt. These hold for any scan and any options:
- A pixel that's outside that dirt and its margin keeps its exact value.
- There's a finished row for each of the scan's rows, in order and as wide as it was.
- An opaque pixel, with under 1/64 of full infrared, is always taken for dirt. Any other pixel is only
  taken for dirt if it was graded dirty against the film that was chosen for it. Choosing that film and
  the rule for grading are only tested.
- A fill comes out the same whatever the dirt and margins hold, so it draws only on clean pixels.
  Each of its channels lies between those of clean pixels nearby, which is within 40 pixels by default.
- Without `--split`, dirt that covers a disc wider than `--max-width` is left alone, with all the dirt
  and margin that's joined to it. The exception is a part that's far above the disc, or is only joined
  to it by a long climb. By default, that's a climb of 85 rows from the bottom of the disc's margin, or
  from any lower point on the way. A higher `--look-ahead` adds to that.
- Dirt in a wide stain is always left alone. Without `--split`, so is all that's joined to it, with the
  same exception.
- With `--split`, no pixel of wide damage or its fringe is changed, with no exception.
- Every pixel of dirt or margin that isn't filled is unchanged, and lies in the box of an area on the
  list. It's taken for holder or for damage to retouch, and never for both.
- The mask has a byte for each pixel: gray if it was filled, white if it's dirt or margin that was left
  alone, and otherwise black. A pixel that's black or white has its exact value from the scan.
- The mask has as many gray pixels as the totals call filled, and as many white ones as the list's areas
  add up to.
- A run only succeeds if the scan is a whole number of rows, and as many as `--height` says. That
  assumes that nothing changes the scan while it's being read.
- In raw output, a sample that keeps its value keeps its bytes.
- Nothing is saved until the run's check of its outputs has passed. That check is only tested.

Those rules are about the picture, the mask and the list as liftdust works them out, before it writes
them. The proofs don't rule out a crash, since indexes and sums are checked as the program runs.

The claims to read are `pixel_keeps_the_rules` in src/filter.stet, those on `restore` in
src/main_restore.stet and those on `Detector.judge_by` in src/detect.stet. src/flaws.stet and
src/mask.stet define their terms.

### Only tested

The rest is tested on made-up scans, and not yet on a real scanner's.
- Dirt is found under noise, an uneven lamp and dyes that show in the infrared, on dense or white film,
  and beside bare light. src/scenes.tests mixes those at random, and checks what becomes of every pixel.
- Stains are found, even over a dense face, and noise and an uneven lamp aren't taken for a wide one.
- Detail with as much infrared as the film all round it isn't filled.
- The rim of wide damage is found as wide, so none of it is filled.
- Thin flaws do get filled. Telling them from wide ones is compared with a model that sees the whole
  scan, at limits up to 25, with and without `--split`.
- A pixel that's filled both with and without `--split` gets the same value. It's only proved that a fill
  from the same rows doesn't depend on which of their flaws are wide.
- Fills follow edges, even at the scan's sides, and are the same as if the whole scan were in memory.
- The right pixels are taken for holder, and the list's lines are in order.
- A listed box is no larger than its area, and each pixel is counted on exactly one line.
- The picture, the list and the totals are the same with and without `--mask`.
- The options are read rightly, and a whole scan is accepted.
- The rows, the list, PPM and the mask are written faithfully. `--out` and `--mask` are each saved whole
  or not at all.
- A run is refused if an output leads to the scan, or would replace a file that could be a piped one,
  even if that only reaches the disk during the run.
- The list and the messages never land in the picture or the mask, and no output replaces another.
- A signal ends a run soon and leaves no unfinished file, whether it's busy, waiting for input or waiting
  for a pipe's reader.
- Memory doesn't grow with height. That's tried on an 85-megapixel strip, and with `--split` on an
  88-megapixel one in its holder, with and without `--mask`.

## Limits

### Dust and fills
- Silver blocks infrared, so liftdust doesn't work on ordinary black-and-white film.
- Because of `--leak`, a faint scratch can be left in, and not listed, where it crosses dense detail.
  One that blocks 30% of the infrared is missed on detail that's three stops denser than the film
  around it. Lower `--leak` to catch it.
- A thin line in the picture can fray under a speck at some slants. One that's 3 pixels wide stays whole
  under an 11-pixel speck at 0, 45 and 90 degrees, but at 10 or 30 it can thin to one pixel or break.
- A sliver of holder that's no wider than `--max-width` is filled, even with `--split`.
- Filling takes two or three seconds for each million pixels, so a frame that's covered in specks can
  take most of a minute. Under a very high `--max-width` and `--margin`, it can take far longer.

### With `--split`
- Thin lobes of a blot are filled beyond the fringe. So is a dense crowd of specks, wherever its gaps
  leave no room for the disc.
- Damage that's opaque or very near the holder can pass for it where they touch.
- A holder that isn't opaque is listed as `retouch`.

### Uneven lamps and bare light

Film is judged by the nearest clean film, so the lamp may be uneven. Colored film is never judged by
brighter white light, so there may be bare light around it. Within these limits, neither gets clean film
filled or listed, or hides its dust. The percentages are for the default `--threshold`.
- The lamp has to change by under 5% in 32 pixels, and by under 15% across a holder's bar, wide damage
  or overexposed light. If it fades faster, the film on the dim side can be listed.
- Bare light has to scan as white, and the film has to take up over an eighth of the width. Otherwise
  crop the light out, or some or all of the film will be listed as damage and not cleaned.
- Bare light may be up to 2.5 times as bright as the film in infrared. The film's edge may be blurred
  over up to 16 pixels, with at least 32 pixels of film inside that.
- White film is told from bare light by having the same infrared as the colored film that it joins. So
  if there's bare light too, the film's first 96 rows have to be an eighth colored. Otherwise crop it.
- Dust on white film has to block 7.5% of the infrared of the colored film nearby, as well as 15% of its
  own. Anything brighter could be clean film beside bare light, so it's left in and isn't listed. That
  only matters beside dense dyes that show in the infrared: at three stops and the whole of `--leak`,
  the dust has to block 25%. Of a wide stain that's as faint there, parts can be missed or filled.

Dust on the bare light itself may or may not be filled.

### Stains
- A faint speck or scratch that touches dense film with as little infrared looks the same as a stain.
  It's listed and left in, and so is other dust on that dense film.
- A stain that lies wholly on dense detail can pass for dye, and go unlisted. So can faint dust there.
- Detail that's darker in infrared than the film around it is still filled where the stain blocks no
  more than half of the threshold, or is too narrow or patchy to hold the disc. So is a sharp corner of
  a stain, or a lone pixel of its rim, that no disc reaches.
- A stain is measured against the film nearby, and a soft one's outskirts can pass for that film, so it
  seems fainter than it is. A few small spots in a soft smudge can be filled that way. If there's a
  smudge over a face, lower `--threshold`, say to 10, and look at the result.

### Files and the shell

liftdust can't stop what the shell does to a scan that it can't yet know.
- `> scan.raw` empties the scan before liftdust starts.
- `1<> scan.raw` can overwrite a scan that comes through a pipe.
- `>> scan.raw` or `2>> scan.raw` adds to a scan that comes through a pipe. They also add the text of
  `--help`, or the message about a wrong option, to any scan.

There are a few other limits.
- `--list log 2>> log` replaces the log, so its earlier lines and the totals are lost. To add to a log,
  write just `2>> log`.
- Without `--height`, liftdust can't notice that whole rows are missing.
- A second Ctrl-C, `kill -9` or a power cut can leave a hidden `.saving~` file, until the next save to
  that name.
- If liftdust is writing to a terminal that you've paused, a signal only stops it once that goes on.
