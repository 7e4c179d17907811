# Notes

## Open questions about the spec

- **Does a further copy wait for a frame with under 16 visible pixels?** It waits for a copy on its grid,
  "however plain or small that frame is", but such a frame has no grid, so we say no. Otherwise a dot or a
  dash, which is on its grid almost anywhere, would make most copies wait. So REVIEWS.md's bug 1 remains for
  its 4x4 tiles, whose ends have 14 pixels.
- **Does a further copy wait if other art is only beside its box?** We say no: it must meet that art at a side
  or a corner of its own pixels. Otherwise an unedited sprite that touches nothing could lose its place,
  against rule 7.

## Rules that must always hold

1. When I'm told that a match is exact, flipping and recoloring my frame as reported gives just what
   the sheet has there, in every visible pixel of the frame.
2. A reported recoloring never involves transparency, and never turns two colors into one.
3. A frame that's in the sheet exactly is always reported as exact, and a near match never takes
   the place of an exact one.
4. The map of a near match shows every pixel that differs and no other, and no other recoloring
   would need fewer.
5. No art goes unmentioned, a neighbor's included: every visible pixel of the sheet is in a match, in
   art that resembles a frame, or in a region with no source. A region never overlaps either of the
   others, but art that resembles a frame may overlap a match.
6. No file that I already have is ever changed.
7. An unedited sprite that touches no other art, and has no piece of other art wholly inside its box,
   is reported as exact, however tightly it's packed.
8. Once carried, a frame and its sprite agree in every pixel, neighbors aside, under the reported flip
   and a one-to-one recoloring.
9. A copy differs from its original only at the changed pixels of carried matches.
10. If I give the sheet's transparent pixels a number that the sheet doesn't use, and name it with
    `--sheet-transparent`, the report and the exit code stay the same.
11. A match that has a rival is never carried.
12. In a new sheet, one frame's touch-up goes only to sprites that are flips or recolorings of one another.

## Other rules

- Each file has just one transparent number, and a `.` is transparent in all of them. The frames' is
  `--transparent`. The sheet's is `--sheet-transparent`, or else the frames'. The other side's number is an
  ordinary color.
- A flip is horizontal, vertical or both. A quarter turn isn't a flip.
- A near match may differ in up to 25% of the frame's visible pixels, unless `--tolerance` says otherwise.
- A piece is a set of visible sheet pixels joined by sides or corners. For a given place, a piece is a
  neighbor if it reaches outside the frame's trimmed box and has no pixel under a visible pixel of
  the frame. A neighbor isn't part of that match, so it belongs to another or has no source. Any other
  art over a transparent pixel of the box is a change.
- Art just outside a frame's box is a region with no source, and the match stays exact.
- Changing every pixel of a color to one that the frame doesn't use is a swap and not an edit, even
  if that's a single pixel.
- A frame is listed at each of its exact copies, but every frame gets a place before any of its size
  gets a second. Larger frames choose first. A further copy that overlaps another match is listed only
  if the overlap is within the tolerance. It goes before a near match if it has all of the art that
  the near match would take, and otherwise after it.
- A further exact copy that's off its grid and touches other art waits, if its pixels include some but not
  all of an exact copy that's on its own grid. That one may be of any frame that has a grid, in any colors,
  and needn't be listed. The copy gets its turn once the smallest frames have had theirs, before near
  matches. If it then overlaps another match, it's ranked with the other overlapping copies as usual. A
  frame's first place never waits.
- Among recolorings that need equally few changes, one that keeps the most colors as they are wins.
- Among equally close places, one that stands alone or is on the grid wins. The grid starts at 0,0,
  and its cells are the size of the frame's file, but a frame with under 16 visible pixels has none.
  For this tie alone, a place is on the grid only if its cell has no art outside the frame's trimmed box.
  Then the fewest swapped colors win, then no flip, horizontal, vertical and both, then reading order,
  then the order on the command line.
- A frame whose only exact place is taken shares it, and the report says with whom. So do frames that
  are equally near to the same sprite, if they have the same box there.
- Near matches are granted best first, by agreeing pixels less changed ones. Pixels that another
  match holds count against the tolerance, except those of a part: the exact match of a frame with
  fewer visible pixels, whose box lies wholly inside this one. That exception needs an unchanged pixel
  that no other match holds. The part keeps its place, and the whole says that it shares pixels. The
  same goes for a further copy, and for art that resembles a frame.
- Exact priority holds between frames. A frame that only resembles the art that another frame matches
  exactly is "not found", with a hint of where. The exceptions are further copies that have little
  detail or overlap another match, as these rules describe.
- Art that's near a frame which was found elsewhere has no source. It's listed as resembling that
  frame, with a map. Like a near match, it may overlap another match, and the report says with whom.
- A match has little detail if fewer than 6 pairs of neighboring pixels in the frame differ, after
  taking off 4 for each changed pixel. If it also touches other art, it's a last resort, is marked as
  a possible coincidence, and is listed as a further copy only by the next two rules. A frame shares
  such a place only if it has no better one of that kind. A mostly flat tile that the sheet lacks can
  be near on free plain background, with the warning.
- For that warning, touching goes by the frame's box, so a neighbor counts as touching.
- A frame with little detail is listed at each further exact copy that meets no other art at a side or
  a corner, and has no pixel that another match holds.
- It's also listed at each one that's on its grid, has the same swaps as its first place, and has no
  pixel that another match holds. If several frames want a cell, the fewest swaps win, then the flip,
  then the order on the command line. Both kinds of copy go before smaller frames and near matches,
  and keep the warning.
- A frame is unconfirmed if its only exact place both may be a coincidence and shares pixels with
  another match: one that held them first, or a larger frame's. It's still listed and counted as
  exact, but it's named after the totals, and the exit code is 1. So a spark in a touched-up hero is
  unconfirmed, but a plain tile isn't made so by a spark that's found in it.
- A near match may overhang the sheet's edge, so a position can be negative.
- Pixels with no source form one region if they meet at a side or a corner.
- A frame with no visible pixels is reported as blank, and isn't a difference.
- Counts are printed with no separator, as in "1024 pixels".
- Uneven rows, an empty file, or a blank line between rows are errors, and nothing is reported.
- A cell of only spaces between two tabs is empty, and is refused. Tabs at a row's end are ignored.
- A sheet that's one pixel wide and has no commas isn't refused for the long number that
  `--sheet-transparent` names. It is for any other, including one that only `--transparent` names.
- The sheet's own file is refused as a frame by any path or link, but a copy of it isn't.

### Carrying touch-ups

- Each near match is carried whole or skipped. A new sheet also takes each variant: art that resembles a
  near frame, and whose changed pixels are at just the same frame positions as that near match's, under the
  flips that were reported. With those flips undone, a single one-to-one recoloring must also turn one
  sprite into the other at every pixel of the box, neighbors aside. Other art is left as it is, and gets no
  line.
- Each is judged alone, so a variant is carried even if its frame's near match is skipped.
- A changed pixel takes the other side's pixel. Its color is translated as the match's unchanged pixels
  translate it, and keeps its number if none of them has it.
- A skip gives the first reason that applies, judged on the files as they were read: `may be a
  coincidence`, `shared pixels`, `color N is taken`, for the sheet only `past the edge` and `touches other
  art`, and last `may belong at X,Y`. All art that resembles a frame counts as a match there, and a hint
  under "not found" doesn't.
- So a new sheet may change which pieces are neighbors, and rule 8 means the neighbors that the report had.
- A color is taken if it would keep its number, and on the side that's written, the match's unchanged pixels
  use that number or it means transparent. The lowest such color is named. It's never given an unused number.
- So the sheet's transparent number can change what `--new-sheet` carries. Rule 10 is about the report, and
  not the lines that follow it.
- A rival of a near match or a variant is another place of its frame, under any flip and recoloring, that:
  - is within the tolerance, ignoring what other matches hold, and isn't a possible coincidence;
  - has a pixel of a region with no source under a visible pixel of the frame, which art that resembles a
    frame isn't; and
  - either has fewer changed pixels, or is on the grid while the match is off the grid and touches other
    art, as the coincidence warning judges touching.
- A skip names the rival with the fewest changes, then the topmost, then the leftmost. A rival never changes
  the report.
- Frames with identical grids, at the same place and flip, don't block each other. Grids are identical if
  they have the same pixels, margins included, however their files are laid out.
- A match's own art is all that's in its box, apart from neighbors. Anything else is "other art".
- A copy is its original byte for byte, except for the carried pixels. Transparency is written as `.` if
  the original has a pixel that's written so, and otherwise as its own side's transparent number.
- A copy keeps its separators even if it's one pixel wide, has no commas and gains a number of four or more
  digits. It's then refused as input until a row is ended with a comma, unless that's the number that
  `--sheet-transparent` names for it.
- A run is refused, with nothing printed or left behind, if both options are given, if anything is already
  at FOLDER or FILE, or if writing fails.
- With `--new-frames`, every frame's path must be relative, have no `..` part and differ from the others,
  whether or not it's carried. `./a.txt` and `a.txt` are the same path.
- The copies are written before the report is printed, and stay if it can't be printed.
