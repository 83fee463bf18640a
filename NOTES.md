# Notes

## Open questions
- **Which raw format?** The spec names none. We take rows with no header or padding, with red, green,
  blue and infrared for each pixel, as linear 8-bit or 16-bit samples.
- **What about a thin scratch that runs into wide damage?** We count them as one flaw, and leave it
  alone. But a moving band can't see far ahead, so a part of the scratch that's well above the wide
  spot has already been repaired by then, as a scratch of its own. The same goes for a hair that
  arches out of the band's sight and comes back down, or that only joins far below. The film holder
  counts as wide damage, so a scratch that reaches it is left alone too, unless the holder is cropped
  out when scanning. Would the owner rather have such scratches repaired?
- **What does the scanner's bare light look like?** Infrared alone can't tell film beside bare light
  from wide damage beside film. We take bare light to be white: its red, green and blue each reach
  four fifths of its infrared, or 95% of full scale. Bare light with a stronger cast, or film that's
  as white all over, can still make the film look dirty, and so can white light that fills over seven
  eighths of the scan. A strip of the film, or all of it, is then listed and not cleaned. Cropping when
  scanning avoids that. Should there be an option that gives the bare light's color?
- **What about wide damage that's barely over the threshold?** One that blocks about a fifth of the
  infrared can be found over some of the picture's details and not others. Pieces that are thin and
  stand apart are then filled, which erases those details. Lowering `--threshold` finds it whole.
  Should a thin flaw be left alone when it lies in a wide area that's almost dirty?
- **What about a flaw that the scan's edge cuts off?** We measure the part that's in the scan. So a
  sliver of film holder that's no wider than the limit is filled with made-up picture. Should a flaw
  that runs along the edge be left alone?
- **How far should the scan be protected?** `cat scan.raw | liftdust --out scan.raw` replaces it, since
  a pipe doesn't say where it came from. Refusing to replace any existing file would stop that. A wrong
  option or `--help` is answered before the scan is known, so `2>> scan.raw` or `>> scan.raw` adds that
  text to it. Stopping that would take leave to look at every file on the command line.

## Rules that must always hold
1. A pixel outside a detected flaw and its margin keeps its exact value.
2. The picture that comes out is as wide and as tall as the one that went in.
3. A fill draws only on clean pixels: never on dirt, a margin or another fill.
4. A flaw that's wider than the limit is left alone, so nobody's face gets invented. The one exception
   is a thin part that's further up than the band can see, or is only joined by way of such a part.
   That's a band's height (85 rows by default) above the lowest row of the wide spot, or of the way
   from there.
5. Every flaw that's found and left alone is listed for retouching.
6. A taller scan takes no more memory.
7. The original scan is never overwritten, if it's named or redirected, and one that ends mid-row or
   short of its stated height never passes for a whole one.
8. A run that succeeds has given a whole picture with no text mixed in, and a whole list.

## Other rules
- A flaw's width is that of the largest disc that fits inside it, so a slanted scratch is measured
  square across, to within a pixel.
- A margin is square: it reaches as far across as it does down.
- Dirt whose margins touch, even at a corner, is one flaw. So a crowd of specks can be too wide.
- A thin flaw's pixel is left alone and listed if there's no clean pixel in sight of it, within twice
  the width of the widest thin flaw and its margins.
- A fill replaces the infrared too, and adds no grain.
- At the scan's edge, a fill follows the picture's edges from one side. A slanted edge with no blur at
  all can fray by a few pixels there.
- A pixel with under 1/64 of full infrared is always dirt.
- Clean film's infrared is learned from the scan so far, starting with its first 96 rows. Damage that
  lets some infrared through, and covers over three quarters of those rows, is taken for film, except
  near its edge.
- Where the infrared drops in one step, the darker side is judged by the brighter for far enough to
  count as wide, which is 32 to 64 pixels by default. So the rim of wide damage is listed and not
  filled, even if its middle passes for film.
- Film is told from bare light once colored pixels, with over a third of its infrared, make up an
  eighth of the lit pixels in 96 rows. Its infrared is then learned afresh, from colored pixels alone.
  So on film that's white all over, a colored stain of that size is taken for film.
- Dirt on bare light is only found if it's darker than clean film, once film has been seen.
- Infrared that fades gradually is taken for an uneven lamp, and not for damage.
- A listed box includes the margin, and areas are listed in the order that they end.
- A successful run ends with a line of totals on standard error.
- After a failure, standard output may hold part of the picture, but `--out` keeps its old contents.
- A run is refused with 2 if an output leads to the scan, even by redirection, or if the list or
  standard error leads to the picture's file or pipe. If standard error is the scan, there's no
  message.
- If `--out` and `--list` only turn out to be one file once the list is saved, the run is refused then,
  and the list stays.
- The shell empties the scan for `> scan.raw` before liftdust starts, so that can only be reported.
- A run that's interrupted, even by Ctrl-C, leaves a hidden `.saving~` file beside `--out` or `--list`,
  with what it had written. The next run that saves to that name removes it.
