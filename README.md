# Sprite Sheet Source Match

`spritematch` locates artists' source frames inside a finished sprite sheet, despite trimmed
margins, flips and consistent color swaps. It shows the touch-ups that only one side has, and the
parts of the sheet that have no source. It only reads your files.

    stet build -o tmp/spritematch
    cd example
    ../tmp/spritematch sheet.txt idle.txt walk.txt jump.txt

```text
Sheet sheet.txt is 24x8. Positions are x,y from 0,0 at the top left.

idle.txt: exact match (trimmed left 1, right 1)
  at 0,1 size 5x7, not flipped, same colors
walk.txt: exact match (trimmed left 1, top 1, right 1)
  at 6,2 size 5x6, flipped horizontally, colors 4->7
jump.txt: near match (trimmed bottom 1)
  at 12,2 size 7x6, not flipped, same colors
    2 changed pixels, in a map whose top left is 13,4:
      o o o o o
      . o o o .
      o o X o o
      o . + . o
    X sheet 15,6 is 5, frame 3,4 is 4
    + sheet 15,7 is 1, frame 3,5 is transparent

Sheet regions with no source:
  at 2,0 size 1x1, 1 pixel, touches idle.txt
  at 21,0 size 3x3, 5 pixels

In the maps: + only in the sheet, - only in the frame, X another color, o unchanged, . transparent
3 frames: 2 exact, 1 near, 0 not found. 2 regions with no source.
```

A location is where the trimmed frame's top left corner is after flipping, and `4->7` means that the
frame's color 4 is 7 in the sheet. Maps are drawn the way the sheet has the sprite. Each changed pixel
is also listed with its position in the frame's own file, so you can correct either side.

## Usage

    spritematch [--tolerance PERCENT] [--transparent NUMBER] SHEET FRAME...

- `--tolerance` is the share of a frame's visible pixels that a near match may differ in, rounded
  down. It's 25 by default, and 0 finds only exact matches.
- `--transparent` is the palette number that means transparent. It's 0 by default.

The exit code is 0 if every frame matches exactly and all of the sheet has a source, 1 if the two
sides differ, and 2 for a bad file or option.

Each file holds one grid, with a row on each line. Pixels are palette numbers from 0 to 4294967295,
separated by spaces, tabs or commas, so `0110` is one pixel. A `.` is always transparent, and `#`
starts a comment.

A 512x512 sheet with 250 sprites takes about 0.2 s on four cores, and a 2048x2048 one with 1,000
takes 11 s. Opaque tiles, and frames that aren't in the sheet, take longer. A lower tolerance is
faster.

## What's proved and what's tested

Proved, of the comparison that every reported match comes from:

- Trimming never cuts off a visible pixel.
- In an exact match, every visible pixel of the frame lands on its mapped color in the sheet, under
  the match's flip.
- A match's changed pixels are just those in its box that differ under its flip and color mapping.
  Transparent on one side and colored on the other always differs.

Checked on every call: a color mapping never turns two colors into one.

Only tested, against brute-force models on random sheets: no exact match is missed, near matches
never displace exact ones, the color mapping leaves the fewest changes, and every visible pixel of
the sheet is in a match or a region. Reading the files, choosing among competing places, and printing
the report and its maps are tested with examples.
