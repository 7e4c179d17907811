# Notes

## Rules that must always hold

1. When I'm told that a match is exact, flipping and recoloring my frame as reported gives just what
   the sheet has there, in every visible pixel of the frame.
2. A reported recoloring never involves transparency, and never turns two colors into one.
3. A frame that's in the sheet exactly is always reported as exact, and a near match never takes
   the place of an exact one.
4. The map of a near match shows every pixel that differs and no other, and no other recoloring
   would need fewer.
5. No art goes unmentioned, a neighbor's included: every visible pixel of the sheet is in a match, in
   art that resembles a frame, or in a region with no source. A region never overlaps either of the
   others, but art that resembles a frame may overlap a match.
6. No file that I already have is ever changed.
7. An unedited sprite that touches no other art, and has no piece of other art wholly inside its box,
   is reported as exact, however tightly it's packed.
8. Once carried, a frame and its sprite agree in every pixel, neighbors aside, under the reported flip
   and a one-to-one recoloring.
9. A copy differs from its original only at the changed pixels of carried matches.
10. If I give the sheet's transparent pixels a number that the sheet doesn't use, and name it with
    `--sheet-transparent`, the report and the exit code stay the same.
11. A match that has a rival is never carried.
12. In a new sheet, one frame's touch-up goes only to sprites that are flips or recolorings of one another.

## Other rules

README.md gives the rest, and defines *neighbor*, *rival*, *variant* and a frame's *grid*. A *copy* is always a
file that the program writes.

### Comparing a frame with one place

- All art in the frame's trimmed box is the match's own, apart from its neighbors, so it's a change where the
  frame is transparent. Anything else is "other art". It doesn't stop a match from being exact, and it belongs
  to another match or has no source.
- Changing every pixel of a color to one that the frame doesn't use is a swap and not an edit, even if that's a
  single pixel. Among recolorings that need equally few changes, one that keeps the most colors wins.
- A near match may overhang the sheet's edge, so a position can be negative.
- A match has *little detail* if fewer than 6 pairs of adjacent pixels in the frame differ, after taking off 4
  for each changed pixel. If other art also touches its box, as a neighbor does, it *may be a coincidence* and
  is marked so. A mostly flat tile that the sheet lacks can be near on free plain background, with that mark.

### Which frame gets which place

Places are ranked by these, in order:

1. A possible coincidence is a last resort.
2. The most agreeing pixels less changed ones win.
3. A place wins if no other art touches its box, or if it's on the grid and its cell has no art outside its box.
4. The fewest swapped colors win, then no flip, horizontal, vertical and both, then reading order, then the order
   on the command line.

A place *fits* if its changed pixels and those that another match holds are together within the tolerance. The
pixels of a *part* don't count, so long as the place has an unchanged pixel that no other match holds. A part is
the exact match of a frame with fewer visible pixels, whose box lies wholly inside this one. Wherever a place has
pixels that another match held first, that match keeps them, and the report says with whom they're shared.

A *repeat* is an exact place of a frame that already has one. Places are granted in these turns, each best first.
Turns 1 to 6 go by a tolerance of 0. Turns 1 to 5 are taken for the frames with the most visible pixels, and then
for each smaller size.

1. Each frame gets its first exact place that fits.
2. Each repeat that fits is listed, unless it may be a coincidence or it *waits*. It waits if it's off its grid,
   other art meets its visible pixels at a side or a corner, and those include some but not all of a *tile*. A
   tile is an exact place of any frame on that frame's own grid, in any colors, whether or not it's listed. So no
   repeat waits for a frame that's too small to have a grid, or because other art is only beside its box.
3. A frame whose exact places are all taken shares the best of them.
4. A frame with little detail gets each repeat that meets no other art at a side or a corner, and has no pixel
   that another match holds.
5. It also gets each one that's on its grid, has the same swaps as its first place, and has no pixel that another
   match holds. If several frames want a cell, the fewest swaps win, then the flip, then the order on the command
   line. The repeats of turns 4 and 5 are still marked as possible coincidences.
6. The repeats that waited are listed if they still fit.
7. Each frame that has no place gets a near match that fits. But a repeat that now fits, isn't a possible
   coincidence, and has all of the art that the near match would take, is listed in its stead.
8. Every other place that fits is granted, unless it may be a coincidence. An exact one is a repeat. A near one has
   no source, and is listed with a map as art that resembles its frame.
9. A frame that still has no place shares another frame's near match, if it has the same box there and as many
   changes. Otherwise it's "not found", with a hint of where if it's near to art that another frame accounts for.
   Of its places that may be a coincidence, only the best counts in this turn.

### The report

- A frame is unconfirmed only for sharing pixels with a match that held them first, or with a larger frame's. So a
  spark in a touched-up hero is unconfirmed, but a plain tile isn't made so by a spark that's found in it. An
  unconfirmed frame is still listed and counted as exact.
- Pixels with no source form one region if they meet at a side or a corner.
- A frame with no visible pixels is reported as blank, and isn't a difference.
- Counts are printed with no separator, as in "1024 pixels".

### Reading files

- Uneven rows, an empty file, or a blank line between rows are errors, and nothing is reported.
- The sheet's own file is refused as a frame by any path or link, but another file with the same text isn't.

### Carrying touch-ups

- Variants go by the flips that were reported, and by every pixel of the box, neighbors aside. Each is judged
  alone, so it's carried even if its frame's near match is skipped. Other art that resembles a frame gets no line.
- In the reasons to skip, all art that resembles a frame counts as a match and not as a region, and a hint under
  "not found" counts as neither. Rule 8 means the neighbors that the report had.
- Two frames' grids are identical if they have the same pixels, margins included, however their files are laid out.
- Of several colors that are taken, the lowest is named. A taken color is never given an unused number. So the
  sheet's transparent number can change what's carried: rule 10 is about the report, and not the lines after it.
- A rival may have any flip and recoloring, and pixels that other matches hold don't count against its tolerance.
  A skip names the rival with the fewest changes, then the topmost, then the leftmost. A rival never changes the
  report.
- `--new-frames` checks every frame's path, whether or not it's carried. `./a.txt` and `a.txt` are the same path.
- The copies are written before the report is printed, and stay if it can't be printed.
