# Notes

## Open questions about the spec

- **How near is near?** The spec gives no number. A near match may differ in up to 25% of the
  frame's visible pixels, and `--tolerance` changes that.
- **Does "exact matches take priority" hold between frames too?** We say yes. A frame that only
  resembles the art that another frame matches exactly is "not found", with a hint of where.
- **Is a sheet pixel over a transparent frame pixel an edit?** Inside the frame's trimmed box, yes.
  Outside it, the match stays exact and the pixel is a region with no source.
- **Is every exact occurrence of a tiny frame a copy?** Recolored, a one-pixel spark matches every
  pixel of the sheet. Such a frame gets one location, and more only where it stands alone.

## Rules that must always hold

1. When I'm told that a match is exact, flipping and recoloring my frame as reported gives just what
   the sheet has there, in every visible pixel of the frame.
2. A reported recoloring never involves transparency, and never turns two colors into one.
3. A frame that's in the sheet exactly is always reported as exact, and a near match never takes
   the place of an exact one.
4. The map of a near match shows every pixel that differs and no other, and no other recoloring
   would need fewer.
5. No art goes unmentioned: every visible pixel of the sheet is in a match or in a region with no
   source, and never in both.
6. My files are never changed.
