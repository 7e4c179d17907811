# Reviews

## 2027-01-09, at 26221c3

Tried, with the built program:

- 20,000 random small sheets with overlaps, repeats, parts, overhangs and tolerances from 10 to 99. None
  panicked. With the sheet's transparent pixels renumbered, the report, the exit code and the new sheet
  were the same. Every carried frame was exact on the next run, with either kind of copy.
- Odd text (a byte order mark, CR, leading zeros, signs, digits in comments, Latin-1, UTF-16), odd option
  values, pipes, a hard link, files cut short, a full disk for the report, and four runs writing one folder.
- Platform tiles, dithering, 255-color textures, 320x240 backdrops, 256x256 sprites and mostly flat tiles.

### Bug 1: an unedited tile set gets regions with no source, and a touch-up isn't carried

These are a platform's tiles. The two ends have rounded corners. The sheet has a long platform and a short
one, with each tile unedited in its own cell of a grid that starts at 0,0.

```text
left.txt   mid.txt    right.txt    sheet.txt
0 1 1 1    1 1 1 1    1 1 1 0      0 1 1 1 1 1 1 1 1 1 1 0
5 3 2 3    2 3 2 3    2 3 2 6      5 3 2 3 2 3 2 3 2 3 2 6
5 2 3 2    3 2 3 2    3 2 3 7      5 2 3 2 3 2 3 2 3 2 3 7
0 4 4 4    4 4 4 4    4 4 4 0      0 4 4 4 4 4 4 4 4 4 4 0
                                   0 1 1 1 1 1 1 0 0 0 0 0
                                   5 3 2 3 2 3 2 6 0 0 0 0
                                   5 2 3 2 3 2 3 7 0 0 0 0
                                   0 4 4 4 4 4 4 0 0 0 0 0
```

    spritematch sheet.txt left.txt mid.txt right.txt

**Right answer:** left.txt at 0,0 and 0,4, mid.txt at 4,0, right.txt at 8,0 and 4,4, no regions, and exit
code 0. Every pixel has a source, and README.md said that an unedited tile set on such a grid has one match
in each cell. NOTES.md's "larger frames choose first" allows what happens, but an owner would call it wrong.

**What it did:** it listed mid.txt at 2,4 too, across two cells, and neither tile of the short platform. It
exited with 1, and printed:

```text
Sheet regions with no source:
  at 0,4 size 2x4, 6 pixels, touches left.txt, mid.txt
  at 6,4 size 2x4, 6 pixels, touches mid.txt
```

The same happens with 16x16 tiles, where 254 pixels get no source. With their corners filled in, those
tiles exit with 0.

It also loses touch-ups. Let the sheet be one row of left, right and mid, and then change right.txt's first
row to `1 1 8 0`. That should be a near match at 4,0, which `--new-sheet` carries, as it does if the order
is left, mid, right. But mid.txt is listed at 8,0 and 2,0, right.txt is "not found", and the last line says
`0 carried, 0 skipped`.

### Bug 2: a 512x512 tile set takes over two minutes once its tiles are touched up

This makes 256 tiles of 32x32, each a plain background with six patches. Each frame then gets one new pixel.

```python
import random
random.seed(1)
def save(name, rows): open(name, "w").writelines(" ".join(map(str, r)) + "\n" for r in rows)
sheet = [[] for _ in range(512)]
for n in range(256):
    tile = [[1] * 32 for _ in range(32)]
    for color in range(2, 8):
        x, y = random.randrange(1, 28), random.randrange(1, 28)
        for row in tile[y:y + 3]: row[x:x + 4] = [color] * 4
    for y, row in enumerate(tile): sheet[n // 16 * 32 + y] += row
    tile[0][0] = 9
    save(f"tile{n}", tile)
save("sheet", sheet)
```

    spritematch sheet tile*

**Right answer:** 256 near matches, in seconds. README.md gives 0.2 s for 250 sprites in a sheet of this
size, and says only that opaque tiles "take longer". With every sprite touched up, such a sheet takes 2.3 s.

**What it did:** it gave the right report after 140 s on four cores, or 9 minutes of CPU time. With one tile
touched up it takes 1.4 s, with half of them 30 s, and with all of them and `--tolerance 1`, 38 s. A similar
sheet took 80 s with half of its tiles' frames left out, and 64 frames given that it lacks.

### For the owner to decide

Each of these follows README.md or NOTES.md, but could hurt a user.

1. **A frame that's missing from the sheet can exit with 0.** With a sheet of only left and right above,
   mid.txt is an exact match across the two. The only sign is "shares pixels with mid.txt". Should a frame
   with no pixel of its own be unconfirmed, even if it has detail?
2. **A new sheet can spread a touch-up that it should undo.** The frame has a belt `3 3 3 3 3`, and the sheet
   has `3 9 9 9 3`. That's read as the swap 3->9 with two changes, so `--new-sheet` writes `9 9 9 9 9`, which
   neither side had, and says "Carried". Should it skip a pixel that's already the same on both sides?
3. **Art just outside a frame's trimmed box is never carried,** even if the frame's margin has room for it.
   If the sheet adds a feather above a hat and changes a pixel below, the new frame gets only the pixel, and
   the lines say `1 carried, 0 skipped`. The feather is only a region in the report.
4. **A sheet that's cut short at a line's end erases art in a new frame.** The lost rows are "past the edge",
   and `--new-frames` carries them as transparent. Should it skip them, as `--new-sheet` does?
5. **Rows of up to three digits with no separators are misread without warning.** A sheet of `010`, `111`,
   `010` and a frame of `111`, `101`, `111` are an exact match, and the exit code is 0.
6. **With `--sheet-transparent 255`, a touch-up in the sheet's color 0 can't reach a frame** whose match has no
   unchanged pixel of that color. It's skipped as `color 0 is taken`. This is NOTES.md's first open question.
7. **A new sheet can turn an exact match into a near one.** A sprite reached into an exact match's box, and
   lost the pixel that led out of it. The new sheet came with no warning, and the next run showed the rest
   of that piece as a touch-up of the other frame. This is README.md's first limit on carrying.

## 2027-01-09, at acc55a1

The code is as it was for the review above, so the numbers here go on from that one's. This one asked whether
a touch-up lands on the right sprite, since a copy can be exact on the next run and still be wrong. Tried, with
the built program:

- 3,000 sets of four opaque tiles that share a texture, with up to three pixels of a tile touched up in the
  sheet. Unedited, each exited with 0. In 92, `--new-frames` wrote a wrong frame from a place other than the
  tile's cell. Bugs 3 and 4 come from those.
- 4,000 sheets of similar animation frames, with repeats, and with touch-ups in the frames. Unedited, each
  exited with 0. In 11, `--new-sheet` wrote a pixel into the wrong sprite. Bug 5 comes from those.
- Plain tiles beside two-tone ones, and mirrored pairs of frames.
- Names and destinations: `-`, empty, a trailing slash, a missing parent, dangling links, linked folders,
  255 bytes, a backslash and bytes that aren't UTF-8. A byte order mark in a copy. These showed no bug.
- Times. A 1024x1024 level with 16,384 carried tiles took 8 s, 256 similar touched-up 64x64 frames 20 s, and
  a 512x512 sheet whose `--sheet-transparent` was forgotten 12 s. 256 touched-up sprites took 47 s with
  `--tolerance 50`. Four touched-up, mostly flat 256x256 panels took 50 s, which looks like bug 2.

NOTES.md's rules for choosing places allow bugs 3 to 6, but an owner would call each of them wrong.

### Bug 3: a tile is matched to another tile's cell, and carrying erases its art

The sheet is these three tiles in a row, in this order. It exits with 0.

```text
torch.txt          window.txt         wall.txt
1 1 1 1 1 1 1 1    1 1 1 1 1 1 1 1    1 1 1 1 1 1 1 1
2 5 2 3 2 2 2 3    2 2 2 3 2 6 6 3    2 2 2 3 2 2 2 3
2 5 2 3 2 2 2 3    2 2 2 3 2 6 6 3    2 2 2 3 2 2 2 3
1 1 1 1 1 1 1 1    1 1 1 1 1 1 1 1    1 1 1 1 1 1 1 1
2 3 2 2 2 3 2 2    2 3 2 2 2 3 2 2    2 3 2 2 2 3 2 2
2 3 2 2 2 3 2 2    2 3 2 2 2 3 2 2    2 3 2 2 2 3 2 2
```

Now set the sheet's pixels 2,4 and 19,4 to 9, which is one touch-up in the torch and one in the wall.

    spritematch --new-frames out sheet.txt torch.txt window.txt wall.txt

**Right answer:** torch.txt is near at 0,0 with one changed pixel, and its copy gains a 9 at 2,4. Or else it's
skipped. The sheet still has the torch, so no copy should lose it. That holds even if wall.txt must be called
exact at 4,0, across the first two cells.

**What it did:** it called wall.txt exact at 4,0, and torch.txt near at 16,0, in the wall's cell, with three
changed pixels and no warning. It printed `Carried torch.txt at 16,0: 3 pixels`. out/torch.txt has no torch,
and has the wall's touch-up in place of its own. `--new-sheet` paints a torch on the wall instead, so the new
sheet has two torches and no cell of plain wall.

### Bug 4: a near tile slides into the one beside it, so one touch-up is moved and another is lost

The sheet's right half is plank.txt with two touch-ups.

```text
knot.txt       plank.txt      sheet.txt
1 1 1 1 1 1    1 1 1 1 1 1    1 1 1 1 1 1 1 1 1 1 1 1
2 2 2 2 2 2    2 2 2 2 2 2    2 2 2 2 2 2 2 2 9 2 2 2
3 4 4 3 3 3    3 3 3 3 3 3    3 4 4 3 3 3 3 3 3 3 3 3
1 4 4 1 1 1    1 1 1 1 1 1    1 4 4 1 1 1 1 1 1 1 1 1
2 2 2 2 2 2    2 2 2 2 2 2    2 2 2 2 2 2 2 2 2 2 2 9
3 3 3 3 3 3    3 3 3 3 3 3    3 3 3 3 3 3 3 3 3 3 3 3
```

    spritematch --new-frames out sheet.txt knot.txt plank.txt

**Right answer:** plank.txt is near at 6,0, and its copy gains a 9 at 2,1 and at 5,4. That's its own cell, it
overlaps nothing, and it leaves no region. With `--tolerance 10`, the program reports just that.

**What it did:** it put plank.txt at 5,0, over a column of knot.txt's exact match, and listed the last column
as a region. It printed `Carried plank.txt at 5,0: 1 pixel` and `1 carried, 0 skipped`. The copy has one 9, at
3,1, which is a pixel too far right. Once that's adopted, it's called exact at 5,0. A 16x16 plank slid by
three pixels.

### Bug 5: a new sheet puts one frame's touch-up on another frame's sprite

The sheet is hat.txt, hat.txt again and bare.txt in a row, margins included. It exits with 0.

```text
hat.txt        bare.txt
0 4 4 4 4 0    0 0 0 0 0 0
0 1 1 1 1 0    0 1 1 1 1 0
0 1 2 2 1 0    0 1 2 2 1 0
0 3 3 3 3 0    0 3 3 3 3 0
0 3 3 3 3 0    0 3 3 3 3 0
0 3 0 0 3 0    0 3 0 0 3 0
```

Now set hat.txt's pixel 4,4 to 9, and bare.txt's pixel 1,3 to 8.

    spritematch --new-sheet new.txt sheet.txt bare.txt hat.txt

**Right answer:** bare.txt is near at 13,1, where its sprite stands alone. Both hatted sprites get the 9, and
only the bare one gets the 8. The program does so if the sheet's order is bare, hat, hat.

**What it did:** it put bare.txt at 7,1, inside the second hatted sprite, and listed that sprite's hat as a
region. It printed `3 carried, 0 skipped`. In new.txt that sprite has bare.txt's 8 and lacks hat.txt's 9, so it
no longer matches hat.txt.

### Bug 6: an unedited set of opaque tiles of one size gets regions with no source

Make three 8x8 frames. `sky` is all 1, `ground` is all 2, and `horizon` is four rows of 1 over four rows of 2.
The 24x16 sheet has sky, sky, sky in its first row of cells, and horizon, ground, ground in its second.

    spritematch sheet sky ground horizon

**Right answer:** one match in each of the six cells, no regions, and exit code 0. README.md says so of an
unedited tile set whose grid starts at 0,0 and whose plain tiles keep their colors. The exception that it
names, for bug 1, is tiles with transparent pixels, and these have none.

**What it did:** it listed horizon at 16,4 too, across two cells, and left out the sky at 16,0 and the ground
at 16,8. It exited with 1, and printed the lines below. The same happens with 16x16 tiles.

```text
Sheet regions with no source:
  at 16,0 size 8x4, 32 pixels, touches sky, horizon
  at 16,12 size 8x4, 32 pixels, touches ground, horizon
```

### For the owner to decide

Each of these follows SPEC.md, README.md or NOTES.md, but could hurt a user.

8. **A new sheet can overwrite a different pose as a "variant".** The sheet has a face and its blink, which
   differ only in the eye's pixel, and the blink's frame isn't given. If the face's frame gets a new eye
   color, `--new-sheet` opens the blink's eye too, and the next run exits with 0. Should a variant have to
   agree with the near match's sprite at the changed pixels?
9. **A touch-up in one of two mirrored frames is never carried.** The sheet has both left.txt and right.txt.
   Change a pixel of left.txt, and right.txt takes both sprites. left.txt is "not found", with a hint, and
   `--new-sheet` says `0 carried, 0 skipped`. Should a near frame get its sprite before another frame's
   flipped second copy does?
10. **Two touched-up tiles can both be "not found" beside an unedited plain one.** With brick tiles like those
    of bug 3, in the order wall, torch, window, change a pixel of the torch and of the window in their frames.
    The wall gets a second exact place across their two cells, and nothing is carried. That's exact priority,
    but should it hold for a further copy that's off the grid?
