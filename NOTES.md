# Notes

## Rules that must always hold
1. A pixel outside a detected flaw and its margin keeps its exact value.
2. The picture that comes out is as wide and as tall as the one that went in.
3. A fill draws only on clean pixels: never on dirt, a margin or another fill.
4. A flaw that's wider than the limit, or has dirt in a wide stain, is left alone, so nobody's face gets
   invented. Its wide spot is a disc of either kind, with the room for a margin around it. Dirt in that
   disc is never painted over.
   - Without `--split`, the whole flaw is left alone. The one exception is a thin part that's further up
     than the band can see, or is only joined by way of such a part. That's a band's height (85 rows by
     default) above the lowest row of the wide spot, or of the way from there. Such a part is repaired
     as a flaw of its own.
   - With `--split`, its wide damage and fringe are left alone, with no exception. README.md defines them.
5. Every pixel of dirt or margin that isn't filled is counted on exactly one line of the list, and lies
   in that line's box.
6. A taller scan takes no more memory, even if the film holder runs its whole length.
7. The original scan is never overwritten by a file that liftdust saves, however it comes in. One that
   ends mid-row or short of its stated height never passes for a whole one.
8. A run that succeeds has given a whole picture with no text mixed in, and a whole list.
9. Dust and scratches on otherwise clean film are filled, and clean film is neither filled nor listed.
   That holds under noise, an uneven lamp and white bare light, within the limits that README.md gives.
10. Picture detail that has as much infrared as the film all round it is never painted over as dirt,
    however dense that film is.
11. The mask agrees with the other outputs. A pixel that's black or white in it has its exact value from
    the scan. It has as many gray pixels as the totals call filled, and as many white ones as the list's
    lines add up to.

## Other rules

### Finding dirt
- Clean film's infrared is learned from the scan so far, starting with its first 96 rows. Damage that
  lets some infrared through, and covers over three quarters of those rows, is taken for film, except
  near its edge.
- Infrared that fades by up to a third of `--threshold` in 32 pixels, or a little less under noise, is
  taken for an uneven lamp even if it's damage.
- Where the infrared drops in one step, the darker side is judged by the brighter for far enough to
  count as wide, which is 32 to 64 pixels by default. So the rim of wide damage is listed and not
  filled, even if its middle passes for film. That goes for dense film too, if the step is over
  `--threshold`, though its pixels keep their allowance for dyes.
- Light counts as white if its red, green and blue each reach four fifths of its infrared, or 95% of
  full scale.
- Film is told from bare light once colored pixels, with over a third of its infrared, make up an
  eighth of the lit pixels in 96 rows. Its infrared is then learned afresh, from colored pixels alone.
  So on film that's white all over, a colored stain of that size is taken for film.
- On bare light, dirt is only found if it's darker than the nearest film.
- A white pixel is judged by white that's a step brighter than the colored film only if dyes could
  explain that step.
- Within 32 to 64 pixels of white that's a step brighter, film is judged by the dimmest film there, since
  its soft edge is brighter than the rest. So faint dust can be missed there beside dense detail.
- A stain spreads from dirt through dense film for at least 32 rows upward, and any distance otherwise.
  It doesn't start from dirt that has much darker dirt within two pixels, which is a speck's soft edge.
- Rule 10's detail is listed if it's well inside a wide stain, and otherwise counts as clean.

### Measuring and filling flaws
- A margin is square: it reaches as far across as it does down. A listed box includes it.
- Dirt whose margins touch, even at a corner, is one flaw. So a crowd of specks can be too wide.
- A flaw's width is that of the largest disc that fits inside it, so a slanted scratch is measured
  square across, to within a pixel.
- A flaw or a stain that the scan's edge cuts off is measured by the part that's in the scan.
- A flaw isn't wide just because its margin reaches into a wide stain.
- A thin flaw's pixel is left alone and listed if there's no clean pixel in sight of it, within twice
  the width of the widest thin flaw and its margins.
- A fill replaces the infrared too, and adds no grain.
- At the scan's edge, a fill follows the picture's edges from one side. A slanted edge with no blur at
  all can fray by a few pixels there.

### Outputs
- After a failure, standard output may hold part of the picture or the mask.
- If standard error leads to the scan, the run is refused with no message.
- The list is saved first, then the mask, and then the picture. If two of them only turn out to be one
  file once the first is saved, the run is refused then. What was saved stays, as it does after a signal.
- A piped scan's `--out`, `--list` and `--mask` are checked again once the scan has ended. If one could
  now be the scan, as with `scanner | tee scan.raw | liftdust --out scan.raw`, the run is refused then.
- An earlier mask may have any width and height. But one that has exactly as many bytes as the piped scan
  could be that scan, and isn't replaced.
- Standard input counts as a pipe if the system can't say what it is.
- A stopped run prints no message. A signal that was ignored at the start, as HUP is under `nohup`, is
  still ignored.
- If standard output's reader goes away, as with `| head`, the run removes its unfinished files and
  ends by SIGPIPE.
