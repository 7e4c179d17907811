# Reviews

## 2027-01-09, at 26221c3

Tried, with the built program:

- 20,000 random small sheets with overlaps, repeats, parts, overhangs and tolerances from 10 to 99. None
  panicked. With the sheet's transparent pixels renumbered, the report, the exit code and the new sheet
  were the same. Every carried frame was exact on the next run, with either kind of copy.
- Odd text (a byte order mark, CR, leading zeros, signs, digits in comments, Latin-1, UTF-16), odd option
  values, pipes, a hard link, files cut short, a full disk for the report, and four runs writing one folder.
- Platform tiles, dithering, 255-color textures, 320x240 backdrops, 256x256 sprites and mostly flat tiles.

### Bug 1: an unedited tile set gets regions with no source, and a touch-up isn't carried

These are a platform's tiles. The two ends have rounded corners. The sheet has a long platform and a short
one, with each tile unedited in its own cell of a grid that starts at 0,0.

```text
left.txt   mid.txt    right.txt    sheet.txt
0 1 1 1    1 1 1 1    1 1 1 0      0 1 1 1 1 1 1 1 1 1 1 0
5 3 2 3    2 3 2 3    2 3 2 6      5 3 2 3 2 3 2 3 2 3 2 6
5 2 3 2    3 2 3 2    3 2 3 7      5 2 3 2 3 2 3 2 3 2 3 7
0 4 4 4    4 4 4 4    4 4 4 0      0 4 4 4 4 4 4 4 4 4 4 0
                                   0 1 1 1 1 1 1 0 0 0 0 0
                                   5 3 2 3 2 3 2 6 0 0 0 0
                                   5 2 3 2 3 2 3 7 0 0 0 0
                                   0 4 4 4 4 4 4 0 0 0 0 0
```

    spritematch sheet.txt left.txt mid.txt right.txt

**Right answer:** left.txt at 0,0 and 0,4, mid.txt at 4,0, right.txt at 8,0 and 4,4, no regions, and exit
code 0. Every pixel has a source, and README.md said that an unedited tile set on such a grid has one match
in each cell. NOTES.md's "larger frames choose first" allows what happens, but an owner would call it wrong.

**What it did:** it listed mid.txt at 2,4 too, across two cells, and neither tile of the short platform. It
exited with 1, and printed:

```text
Sheet regions with no source:
  at 0,4 size 2x4, 6 pixels, touches left.txt, mid.txt
  at 6,4 size 2x4, 6 pixels, touches mid.txt
```

The same happens with 16x16 tiles, where 254 pixels get no source. With their corners filled in, those
tiles exit with 0.

It also loses touch-ups. Let the sheet be one row of left, right and mid, and then change right.txt's first
row to `1 1 8 0`. That should be a near match at 4,0, which `--new-sheet` carries, as it does if the order
is left, mid, right. But mid.txt is listed at 8,0 and 2,0, right.txt is "not found", and the last line says
`0 carried, 0 skipped`.

### Bug 2: a 512x512 tile set takes over two minutes once its tiles are touched up

This makes 256 tiles of 32x32, each a plain background with six patches. Each frame then gets one new pixel.

```python
import random
random.seed(1)
def save(name, rows): open(name, "w").writelines(" ".join(map(str, r)) + "\n" for r in rows)
sheet = [[] for _ in range(512)]
for n in range(256):
    tile = [[1] * 32 for _ in range(32)]
    for color in range(2, 8):
        x, y = random.randrange(1, 28), random.randrange(1, 28)
        for row in tile[y:y + 3]: row[x:x + 4] = [color] * 4
    for y, row in enumerate(tile): sheet[n // 16 * 32 + y] += row
    tile[0][0] = 9
    save(f"tile{n}", tile)
save("sheet", sheet)
```

    spritematch sheet tile*

**Right answer:** 256 near matches, in seconds. README.md gives 0.2 s for 250 sprites in a sheet of this
size, and says only that opaque tiles "take longer". With every sprite touched up, such a sheet takes 2.3 s.

**What it did:** it gave the right report after 140 s on four cores, or 9 minutes of CPU time. With one tile
touched up it takes 1.4 s, with half of them 30 s, and with all of them and `--tolerance 1`, 38 s. A similar
sheet took 80 s with half of its tiles' frames left out, and 64 frames given that it lacks.

### For the owner to decide

Each of these follows README.md or NOTES.md, but could hurt a user.

1. **A frame that's missing from the sheet can exit with 0.** With a sheet of only left and right above,
   mid.txt is an exact match across the two. The only sign is "shares pixels with mid.txt". Should a frame
   with no pixel of its own be unconfirmed, even if it has detail?
2. **A new sheet can spread a touch-up that it should undo.** The frame has a belt `3 3 3 3 3`, and the sheet
   has `3 9 9 9 3`. That's read as the swap 3->9 with two changes, so `--new-sheet` writes `9 9 9 9 9`, which
   neither side had, and says "Carried". Should it skip a pixel that's already the same on both sides?
3. **Art just outside a frame's trimmed box is never carried,** even if the frame's margin has room for it.
   If the sheet adds a feather above a hat and changes a pixel below, the new frame gets only the pixel, and
   the lines say `1 carried, 0 skipped`. The feather is only a region in the report.
4. **A sheet that's cut short at a line's end erases art in a new frame.** The lost rows are "past the edge",
   and `--new-frames` carries them as transparent. Should it skip them, as `--new-sheet` does?
5. **Rows of up to three digits with no separators are misread without warning.** A sheet of `010`, `111`,
   `010` and a frame of `111`, `101`, `111` are an exact match, and the exit code is 0.
6. **With `--sheet-transparent 255`, a touch-up in the sheet's color 0 can't reach a frame** whose match has no
   unchanged pixel of that color. It's skipped as `color 0 is taken`. This is NOTES.md's first open question.
7. **A new sheet can turn an exact match into a near one.** A sprite reached into an exact match's box, and
   lost the pixel that led out of it. The new sheet came with no warning, and the next run showed the rest
   of that piece as a touch-up of the other frame. This is README.md's first limit on carrying.
