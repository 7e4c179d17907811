# Notes

## Open questions about the spec

- **Does a neighbor count as art that a sprite "touches"?** For the coincidence warning it does, since
  that goes by the frame's box. So a tightly packed sprite with little detail is exact, but is said to
  touch other art though it doesn't. We could instead go by its pixels.
- **Which of two matches that share pixels is unconfirmed?** We say the one that came second, or the
  smaller frame's. A spark in a touched-up hero is unconfirmed, but a plain tile isn't made so by a
  spark that's found in it. We could instead name both.
- **Is a cell with only spaces between two tabs empty?** Those tabs aren't in a row, so the cell is
  skipped, as are tabs at the end of a row. That's noticed only if the rows come out uneven.

## Rules that must always hold

1. When I'm told that a match is exact, flipping and recoloring my frame as reported gives just what
   the sheet has there, in every visible pixel of the frame.
2. A reported recoloring never involves transparency, and never turns two colors into one.
3. A frame that's in the sheet exactly is always reported as exact, and a near match never takes
   the place of an exact one.
4. The map of a near match shows every pixel that differs and no other, and no other recoloring
   would need fewer.
5. No art goes unmentioned, a neighbor's included: every visible pixel of the sheet is in a match, in
   art that resembles a frame, or in a region with no source. A region never overlaps either of the
   others, but art that resembles a frame may overlap a match.
6. My files are never changed.
7. An unedited sprite that touches no other art, and has no piece of other art wholly inside its box,
   is reported as exact, however tightly it's packed.

## Other rules

- A flip is horizontal, vertical or both. A quarter turn isn't a flip.
- A near match may differ in up to 25% of the frame's visible pixels, unless `--tolerance` says otherwise.
- A piece is a set of visible sheet pixels joined by sides or corners. For a given place, a piece is a
  neighbor if it reaches outside the frame's trimmed box and has no pixel under a visible pixel of
  the frame. A neighbor isn't part of that match, so it belongs to another or has no source. Any other
  art over a transparent pixel of the box is a change.
- Art just outside a frame's box is a region with no source, and the match stays exact.
- Changing every pixel of a color to one that the frame doesn't use is a swap and not an edit, even
  if that's a single pixel.
- A frame is listed at each of its exact copies, but every frame gets a place before any of its size
  gets a second. Larger frames choose first. A further copy that overlaps another match is listed only
  if the overlap is within the tolerance. It goes before a near match if it has all of the art that
  the near match would take, and otherwise after it.
- Among recolorings that need equally few changes, one that keeps the most colors as they are wins.
- Among equally close places, one that stands alone or is on the grid wins. The grid starts at 0,0,
  and its cells are the size of the frame's file, but a frame with under 16 visible pixels has none.
  Then the fewest swapped colors win, then no flip, horizontal, vertical and both, then reading order,
  then the order on the command line.
- A frame whose only exact place is taken shares it, and the report says with whom. So do frames that
  are equally near to the same sprite, if they have the same box there.
- Near matches are granted best first, by agreeing pixels less changed ones. Pixels that another
  match holds count against the tolerance, except those of a part: the exact match of a frame with
  fewer visible pixels, whose box lies wholly inside this one. That exception needs an unchanged pixel
  that no other match holds. The part keeps its place, and the whole says that it shares pixels. The
  same goes for a further copy, and for art that resembles a frame.
- Exact priority holds between frames. A frame that only resembles the art that another frame matches
  exactly is "not found", with a hint of where. The exceptions are further copies that have little
  detail or overlap another match, as these rules describe.
- Art that's near a frame which was found elsewhere has no source. It's listed as resembling that
  frame, with a map. Like a near match, it may overlap another match, and the report says with whom.
- A match has little detail if fewer than 6 pairs of neighboring pixels in the frame differ, after
  taking off 4 for each changed pixel. If it also touches other art, it's a last resort, is marked as
  a possible coincidence, and is listed as a further copy only by the next two rules. A frame shares
  such a place only if it has no better one of that kind. A mostly flat tile that the sheet lacks can
  be near on free plain background, with the warning.
- A frame with little detail is listed at each further exact copy that meets no other art at a side or
  a corner, and has no pixel that another match holds.
- It's also listed at each one that's on its grid, has the same swaps as its first place, and has no
  pixel that another match holds. If several frames want a cell, the fewest swaps win, then the flip,
  then the order on the command line. Both kinds of copy go before smaller frames and near matches,
  and keep the warning.
- A frame is unconfirmed if its only exact place both may be a coincidence and shares pixels with
  another match: one that held them first, or a larger frame's. It's still listed and counted as
  exact, but it's named after the totals, and the exit code is 1.
- A near match may overhang the sheet's edge, so a position can be negative.
- Pixels with no source form one region if they meet at a side or a corner.
- A frame with no visible pixels is reported as blank, and isn't a difference.
- Counts are printed with no separator, as in "1024 pixels".
- Uneven rows, an empty file, or a blank line between rows are errors, and nothing is reported.
- The sheet's own file is refused as a frame by any path or link, but a copy of it isn't.
