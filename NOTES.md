# Notes

## Rules that must always hold
1. A pixel outside a detected flaw and its margin keeps its exact value.
2. The picture that comes out is as wide and as tall as the one that went in.
3. A fill draws only on clean pixels: never on dirt, a margin or another fill.
4. A flaw that's wider than the limit is left alone, so nobody's face gets invented.
   - Without `--split`, that's the whole flaw. The one exception is a thin part that's further up than
     the band can see, or is only joined by way of such a part. That's a band's height (85 rows by
     default) above the lowest row of the wide spot, or of the way from there. Only a thin part may
     ever be filled under it.
   - With `--split`, it's the flaw's wide damage and fringe, with no exception. Wide damage is each
     wide spot, and the dirt in a wide stain's disc with its margin. The fringe is what can be reached
     from that through dirt and margin, in at most half of `--max-width` steps, rounded up.
5. Every pixel of dirt or margin that isn't filled is counted on exactly one line of the list, and lies
   in that line's box.
6. A taller scan takes no more memory, even if the film holder runs its whole length.
7. The original scan is never overwritten by a file that liftdust saves, however it comes in. One that
   ends mid-row or short of its stated height never passes for a whole one.
8. A run that succeeds has given a whole picture with no text mixed in, and a whole list.
9. Dirt in a wide stain is listed, and never painted over.
10. Dust and scratches on otherwise clean film are filled, under noise and an uneven lamp too.
11. A pixel that's black or white in the mask has its exact value from the scan.
12. The mask has as many gray pixels as the totals call filled, and as many white ones as the list's
    lines add up to.
13. A pixel is filled or listed in the same way with and without `--mask`.
14. Within the limits that README.md gives, an uneven lamp or white bare light doesn't get clean film
    filled or listed, or keep its dust from being filled.
15. Picture detail that has as much infrared as the film all round it is never painted over as dirt,
    however dense that film is.

## Other rules
- A scan is rows with no header or padding, with red, green, blue and infrared for each pixel, as
  linear 8-bit or 16-bit samples.
- Without `--split`, a thin scratch that runs into wide damage or the film holder is one flaw with it,
  and is left alone. Under rule 4's exception, a part that's well above the wide spot is repaired as a
  scratch of its own. So is a hair that arches out of the band's sight and comes back down, or that
  only joins far below.
- With `--split`, all dirt and margin beyond the fringe is thin, and `--look-ahead` changes no answer.
  A pixel that's filled both with and without `--split` gets the same value.
- With `--split`, the holder's body is each run of pixels from a row's left or right end that are all
  left alone and opaque, with under 1/64 of full infrared. The holder is its body, and what can be
  reached from that through pixels that are left alone, in at most `--max-width` plus `--margin` steps.
  Being holder changes only the list.
- The holder's areas get `holder` lines, which the totals don't count. The other pixels that are left
  alone form `retouch` areas among themselves.
- A step goes to any of the eight pixels around one.
- A flaw or a stain that the scan's edge cuts off is measured by the part that's in the scan. So a
  sliver of film holder that's no wider than the limit is filled.
- Bare light is taken to be white: its red, green and blue each reach four fifths of its infrared, or
  95% of full scale. Light with a stronger cast gets no option, and should be cropped out. So should
  bare light beside film that's as white all over.
- Colored film is never judged by white pixels that are a step brighter. White pixels are, if dyes could
  explain the step, but they also have to fall half of `--threshold` short of the colored film.
- Within 32 to 64 pixels of white that's a step brighter, film is judged by the dimmest film there, since
  its soft edge is brighter than the rest. So faint dust can be missed there beside dense detail.
- A stain is measured by the same disc as dirt, which is one pixel over `--max-width` across. For
  rule 4, the wide spot is that disc and the room for a margin around it.
- A stain spreads from dirt through the dense film that joins it, if the dirt is within half of
  `--threshold` of that film's infrared. It spreads at least 32 rows upward, and any distance otherwise.
  It doesn't start from dirt that has much darker dirt within two pixels, which is a speck's soft edge.
- For rule 15, the film all round a pixel is the nearest to its left and right, and above and below it,
  within 32 pixels. Such detail is listed if it's well inside a wide stain, and otherwise counts as clean.
- A flaw isn't wide just because its margin reaches into a wide stain.
- A pixel that blocks exactly `--threshold` isn't dirt, and one that blocks exactly half isn't stained.
- A flaw's width is that of the largest disc that fits inside it, so a slanted scratch is measured
  square across, to within a pixel.
- A margin is square: it reaches as far across as it does down.
- Dirt whose margins touch, even at a corner, is one flaw. So a crowd of specks can be too wide.
- A thin flaw's pixel is left alone and listed if there's no clean pixel in sight of it, within twice
  the width of the widest thin flaw and its margins.
- A fill replaces the infrared too, and adds no grain.
- At the scan's edge, a fill follows the picture's edges from one side. A slanted edge with no blur at
  all can fray by a few pixels there.
- A pixel with under 1/64 of full infrared is always dirt.
- Clean film's infrared is learned from the scan so far, starting with its first 96 rows. Damage that
  lets some infrared through, and covers over three quarters of those rows, is taken for film, except
  near its edge.
- Where the infrared drops in one step, the darker side is judged by the brighter for far enough to
  count as wide, which is 32 to 64 pixels by default. So the rim of wide damage is listed and not
  filled, even if its middle passes for film. That goes for dense film too, if the step is over
  `--threshold`, though its pixels keep their allowance for dyes.
- Film is told from bare light once colored pixels, with over a third of its infrared, make up an
  eighth of the lit pixels in 96 rows. Its infrared is then learned afresh, from colored pixels alone.
  So on film that's white all over, a colored stain of that size is taken for film.
- Once there's colored film, a white part is film if its infrared goes on from that film's with no step
  up. Otherwise it's bare light, where dirt is only found if it's darker than the nearest film.
- Infrared that fades gradually is taken for an uneven lamp, and not for damage. That's by up to a
  third of `--threshold` in 32 pixels, or a little less under noise.
- Film that's much darker than the rest of the scan is judged by the nearest clean film above or beside
  it, and not by the scan as a whole.
- A listed box includes the margin, and areas are listed in the order of their last rows. On a tie,
  `retouch` comes before `holder`.
- A successful run ends with a line of totals on standard error.
- After a failure, standard output may hold part of the picture or the mask, but `--out` keeps its old
  contents.
- A run is refused with 2 if an output leads to the scan, even by redirection, or if the list or
  standard error leads to the picture's file or pipe. If standard error is the scan, there's no
  message.
- The mask needs a place of its own too. A run is refused with 2 if the picture, the list or standard
  error leads to the mask's file or pipe. `--mask -` needs `--out FILE`, wherever standard output goes.
- The list is saved first, then the mask, and then the picture. If two of them only turn out to be one
  file once the first is saved, the run is refused then, and what was saved stays.
- A piped scan's `--out`, `--list` and `--mask` are checked again once the scan has ended. If one could
  now be the scan, as with `scanner | tee scan.raw | liftdust --out scan.raw`, the run is refused then.
- With a piped scan, `--mask` replaces an earlier mask, and refuses any other file with contents.
- An earlier mask is a file with a mask's header, for any width and height, and a byte for each of those
  pixels. One that has exactly as many bytes as the piped scan could be that scan, and isn't replaced.
- Standard input counts as a pipe if the system can't say what it is.
- A stopped run prints no message. If the list or the mask was already saved, it stays. A signal that
  was ignored at the start, as HUP is under `nohup`, is still ignored.
- If standard output's reader goes away, as with `| head`, the run removes its unfinished files and
  ends by SIGPIPE. That goes for a viewer that stops reading `--mask -` too.
