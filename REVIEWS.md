# Reviews

The five bugs in these two reviews have since been fixed.

## 2027-01-08, at bd0d943

There are two bugs. Both take clean film for dirt, and can erase picture detail with nothing on the
list. I found none in `--mask`. All the scans were made up.

### Bugs

This Python makes both inputs. Neither has any dirt.

```python
def save(name, width, pixel):
    with open(name, "wb") as file:
        file.write(bytes(round(v) for y in range(128) for x in range(width) for v in pixel(x, y)))

def bare(x, y):
    if x < 12: return 240, 240, 240, 240
    return (150, 90, 50, 190) if 20 <= x < 26 and 40 <= y < 46 else (30, 20, 10, 190)

def sky(x, y, fade=0.25, leak=0.05):
    lamp = 1 - fade * x / 1023
    dye = 1 / 8 if x >= 704 and not (900 <= x < 906 and 40 <= y < 46) else 1
    return 160 * lamp * dye, 96 * lamp * dye, 48 * lamp * dye, 220 * lamp * dye**leak

save("bare.raw", 128, bare)
save("sky.raw", 1024, sky)
```

**1. Detail in a dense picture beside white bare light is painted over.**

    liftdust bare.raw --width 128 --bits 8 --out clean.raw

- Input: dense film with one clearer spot, 6 pixels across, beside 12 columns of bare light. Every pixel
  of the film has the same infrared, 190.
- Right answer: the scan, unchanged. SPEC.md says that pixels outside a flaw keep their values.
  README.md says that bare light is fine if it's white and the film takes over an eighth of the width.
- What it did: it erased the spot, said "100 pixels filled, 0 areas left to retouch", and exited with 0.
  Pixel (22, 42) went from 150, 90, 50 to 30, 20, 10. `--split` does the same. With film in place of the
  bare light, nothing changes.
- It's easy to meet. I made five random, dust-free, orange-masked frames of 1500 by 1000, with an even
  lamp and no dye in the infrared. With bare light around them, at 1.25 times the film's infrared, all
  five had fills under `--split`, of 35 to 3,367 pixels. In a holder, or cropped, none did.

**2. A dense area under an uneven lamp is painted over, or listed as damage.**

    liftdust sky.raw --width 1024 --bits 8 --out clean.raw

- Input: the lamp fades by 25% across the scan, which is about 1% in 32 pixels. The dim end has a sky
  that's three stops denser, with one clearer spot in it. Dyes show in the infrared half as strongly
  as the default `--leak` allows.
- Right answer: the scan, unchanged, and an empty list. NOTES.md allows a lamp to fade by 5% in 32
  pixels. The program gets it right with `fade=0`, and with `leak=0`.
- What it did: it erased the spot, said "100 pixels filled, 0 areas left to retouch", and exited with 0.
  Pixel (902, 42) went from 125, 75, 37 to 16, 9, 5, though it has more infrared than the sky around
  it. `--split` does the same.
- Real dust in that sky isn't filled, against rule 10. A speck of 3 by 3 at (1000, 90), which lets 30%
  through, was listed for retouching. With `fade=0` or `leak=0`, it's filled.
- With `fade=0.35`, clean sky is listed: `retouch x=924 y=0 width=100 height=128 pixels=12800`. A
  dust-free 16-bit frame of 5760 by 3840, with such a sky and a lamp that's 25% dimmer at its sides,
  had 38 areas listed.
- A holder's bar does the like with no sky. On plain film with `fade=0.3` and columns 704 to 767 opaque,
  all the film beyond the bar was listed with it: `retouch x=702 y=0 width=322 height=128 pixels=41216`.

### Known gaps, for the owner to decide

README.md or NOTES.md names each of these, so they aren't counted as bugs. I tried them all.

- **A piped scan can be overwritten through standard output.** With `cat scan.raw | liftdust … 1<> scan.raw`,
  the picture or `--mask -` lands on the scan, and the run exits with 0. README.md warns of `>` and
  `>>`, but not of `1<>`.
- **`--mask` replaces another frame's scan** if the scan that's read is named, as the ticket asks. With
  a piped scan, it refuses even an earlier mask that was saved again with a comment and 255 shades.
  That's the open question in NOTES.md.
- **A mask can belong to another picture.** If the picture's last write fails, as with a one-row scan and
  `--out /dev/full`, the new mask has already replaced the old. When liftdust is piped into itself with
  one `--mask` for both, the second replaces the first, so 6,283 filled pixels had no gray.
- **Wide areas can be filled with nothing listed:** 8,061 pixels under a crowd of 200 specks, 882 of a
  blot that the scan's edge cuts to 16 pixels, and all of a 16-pixel sliver of holder.
- **Thin parts of a wide flaw can be filled:** 972 pixels of a blot's 14-pixel lobe with `--split`, and
  without it, the top 239 rows of a scratch that runs down into a blot.
- **With `--split`, an opaque blot that touches the holder mostly passes for it.** Of a 100-pixel blot,
  only two caps of 594 pixels were listed as `retouch`. Without `--split`, a scratch that touches the
  holder isn't filled at all.
- **Wide damage can go unlisted:** a soft 25% smudge, 120 pixels across, in one of four places; a soft
  30% one of about 600 pixels; a 100-pixel colored stain on white film; and the first 94 rows of
  40% damage across the top.
- **Bare light with a cast** had a 48-pixel strip listed beside it.
- **Without `--height`,** a scan that was cut to 10 of its 600 rows exited with 0.
- **High limits are slow, and fill the holder.** A clean 22-megapixel frame in a 75-pixel holder took 73 s
  with `--split --max-width 1000 --margin 100`, against under a second with just `--split`.

### What held

- 1,500 random scans, with options at their limits. The mask's header, its gray and white counts, the
  unchanged pixels, and the list's boxes and order were right. A piped run without `--mask` gave the
  same picture and list as a named one with it.
- About 60 ways to wire up the files: links, `..`, descriptors, closed streams, a full device, a size
  limit, odd and long names, a scan that's cut short, standard input at an offset, and six runs at once
  on one mask. Only `1<>` harmed a scan.
- A scanner or a viewer that stalls for five and a half minutes.
- INT, TERM and HUP in a busy run with three outputs. Each ended it in 0.3 s and left no file.
- 22-megapixel frames with dust, noise and a mask, in under a second and 20 MB.

## 2027-01-08, at cb11292

The code is as it was in the review above, so its two bugs are still open. Here are three more, all in
finding dirt and stains. All the scans were made up.

### Bugs

This Python makes the three inputs.

```python
def save(name, width, height, pixel):
    with open(name, "wb") as file:
        file.write(bytes(round(v) for y in range(height) for x in range(width) for v in pixel(x, y)))

def face(x, y, dye=1 / 8):
    stain = 0.75 if (x - 128) ** 2 + (y - 140) ** 2 < 70**2 else 1
    is_eye = (abs(x - 128) - 16) ** 2 + (y - 135) ** 2 < 16
    if is_eye or (x - 128) ** 2 + (y - 140) ** 2 >= 45**2: dye = 1
    return [v * stain for v in (200 * dye, 120 * dye, 72 * dye, 220)]

def pale(x, y, fade=0.25, color=(200, 190, 180)):
    lamp = 1 - fade * (1 - x / 1023)
    dust = 0.72 if 40 <= y < 46 and (40 <= x < 46 or 980 <= x < 986) else 1
    return [v * lamp * dust for v in (*((100, 60, 30) if x < 300 else color), 200)]

def soft(x, y, blur=12):
    film = max(0, min(1, (x - 42) / blur))
    dust = 0.5 if 40 <= y < 46 and 76 <= x < 82 else 1
    return [(v * film + 200 * (1 - film)) * dust for v in (80, 48, 24, 100)]

save("face.raw", 256, 256, face)
save("pale.raw", 1024, 128, pale)
save("soft.raw", 256, 128, soft)
```

**1. The eyes of a face under a wide stain are painted over.**

    liftdust face.raw --width 256 --bits 8 --out clean.raw

- Input: an even stain with a hard edge, 140 pixels across, that blocks 25% of every channel. Under it is
  a face that's three stops denser than its background, with two eyes that are as clear as the
  background. The lamp is even, and there's no noise and no dye in the infrared.
- Right answer: nothing filled, and the stain listed. SPEC.md leaves a wide flaw alone "so nobody's face
  gets invented", and rule 9 says that dirt in a wide stain is never painted over. README.md excuses a
  stain that's faint, narrow, patchy or soft. This one blocks more than the whole threshold, and every
  pixel of it has the same infrared.
- What it did: it erased both eyes, said "234 pixels filled, 1 area left to retouch", and exited with 0.
  Pixel (144, 135) went from 150, 90, 54 to 19, 11, 7. `--split` does the same. The listed box takes in
  the face, but whoever retouches it finds the eyes gone. With `dye=1 / 4`, nothing is filled.
- A 20% stain does it to a face of two stops, and a 30% one to a face of four. With a little noise, and
  the stain wholly inside the face, an eye was filled in five of eight random places.
- README.md's advice, `--threshold 10`, saves this input, but failed in four of those eight places.

**2. Dust on a pale part of the film is missed under an uneven lamp.**

    liftdust pale.raw --width 1024 --bits 8 --out clean.raw

- Input: film that's colored at the left and nearly neutral elsewhere, as clear film is when the scanner
  balances out the orange mask. The lamp is 25% dimmer at the left, which is under 1% in 32 pixels. Each
  part has a speck, 6 pixels across, that blocks 28%. There's no bare light.
- Right answer: both specks filled, which is 200 pixels. Rule 10 covers an uneven lamp, and the specks
  block nearly twice the threshold. Both are filled with `fade=0`, and with `color=(200, 120, 70)`.
- What it did: it said "100 pixels filled, 0 areas left to retouch", and exited with 0. The speck at
  (980, 40) is neither filled nor listed, and is black in the mask. Its infrared is 143, on film of 198.
  `--split` and `--leak 0` do the same.

**3. Clean film beside a soft edge of white bare light is listed, and its dust isn't filled.**

    liftdust soft.raw --width 256 --bits 8 --out clean.raw

- Input: plain film beside white bare light that's twice as bright in infrared. The film's edge is
  blurred over 12 pixels. There's one speck, 22 pixels further in, that blocks 50%.
- Right answer: the speck filled, and an empty list, as with `blur=8`. README.md says that white bare
  light is fine, and tested up to 2.5 times as bright as the film. This film has no dense part, so the
  first bug of the review above doesn't cover it.
- What it did: `retouch x=52 y=0 width=46 height=128 pixels=5888`, and "0 pixels filled". `--split` does
  the same.
- It depends on where the edge falls. Of 32 neighboring columns, it happened at 1 with this blur, at 8
  with `blur=16`, and at 18 with `blur=24`. At 1.25 times the film's infrared, it happened at none.
- Of 48 random, slightly skewed frames of low contrast in bare light, 8 had clean film listed. All of
  those had a 12-pixel blur.

### For the owner to decide

These could be deliberate, so they aren't counted as bugs.

- **A scratch can be left in where it crosses dense detail,** with nothing listed. One that blocks 30% was
  filled on clear film, but not across a 20-pixel stripe that's three stops denser. The same went for 35%
  at four stops, and 40% at five. It follows from `--leak`, but README.md only says when to raise that.
- **A thin line frays under a speck** at some slants. A line about 3 pixels wide, under an 11-pixel speck,
  was whole at 0, 45 and 90 degrees, but thinned to one pixel at 10 and 30.
- **`--list log 2>> log` replaces the log,** so its earlier lines and the totals are lost, with exit 0.
  `--list /dev/stderr 2>> log` keeps them.

### What held

- 208 random 16-bit frames with 1% noise and no bare light, under `--split`, checked against the dirt
  that was put in. They had up to four stops of contrast, orange or pale film, a skewed holder with a soft
  edge, and an uneven lamp or dyes in the infrared, but not both. No clean film was filled or listed as
  `retouch`, and no wide blot that blocks 45% or more was filled. Specks that block 50% were all filled,
  but for one beside the holder, which was listed with it.
- Scans from 1 to 65 pixels wide and 1 to 129 tall, with a speck in a corner or the middle, and with
  12-bit or 14-bit values in 16-bit samples.
- Fills across ramps and soft edges, at slants from 0 to 60 degrees.
- A scan from a named pipe that opens late or is cut short, and standard streams that don't block. Shared
  pipes still block after a run. An `--out` file keeps its mode, and its other hard link isn't touched.
- Empty, malformed and option-like arguments, and a `--width` or `--look-ahead` of a billion.
