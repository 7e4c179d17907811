# Sprite Sheet Source Match

Pixel artists often edit both their separate animation frames and the combined sheet that their game
uses, and the two drift apart. `spritematch` finds each frame in the sheet, even if it was trimmed,
flipped or recolored there. It shows the touch-ups that only one side has, and the parts of the sheet
that come from no frame. It can also write corrected copies of either side. It never changes your files.

## Comparing a sheet with its frames

Give it the sheet and then the frames, each as a text grid of palette numbers. From the top of this
project, these commands build the program and run it on an example:

    stet build -o tmp/spritematch
    cd example
    ../tmp/spritematch sheet.txt idle.txt walk.txt jump.txt
    cd ..

```text
Sheet sheet.txt is 24x8. Positions are x,y from 0,0 at the top left.

idle.txt: exact match (trimmed left 1, right 1)
  at 0,1 size 5x7, not flipped, same colors
walk.txt: exact match (trimmed left 1, top 1, right 1)
  at 6,2 size 5x6, flipped horizontally, colors 4->7
jump.txt: near match (trimmed bottom 1)
  at 12,2 size 7x6, not flipped, same colors
    2 changed pixels, in a map whose top left is 13,4:
      o o o o o
      . o o o .
      o o X o o
      o . + . o
    X sheet 15,6 is 5, frame 3,4 is 4
    + sheet 15,7 is 1, frame 3,5 is transparent

Sheet regions with no source:
  at 2,0 size 1x1, 1 pixel, touches idle.txt
  at 21,0 size 3x3, 5 pixels

In the maps: + only in the sheet, - only in the frame, X another color, o unchanged, . transparent
3 frames: 2 exact, 1 near, 0 not found. 2 regions with no source.
```

Here idle.txt and walk.txt are *exact* matches: the sheet has every one of their visible pixels. jump.txt
is a *near* match, since two pixels were touched up on one side. The two *regions* are art that no frame
accounts for.

A location is where the trimmed frame's top left corner is after flipping, and `4->7` means that the
frame's color 4 is 7 in the sheet. A flip is horizontal, vertical or both, and a quarter turn isn't one.
Maps are drawn the way the sheet has the sprite. Each changed pixel is also listed with its position in
the frame's own file, so you can correct either side.

Sprites may be packed into each other's boxes, where a frame's *box* is what's left of it after trimming.
A *piece* is a set of visible pixels in the sheet that are joined by sides or corners. One that reaches
into a frame's box from outside, and has no pixel under the frame's visible ones, is a *neighbor*. It
isn't counted as a change, and maps draw it as `.`.

A frame may be a tile, so it has a *grid*, which starts at 0,0 and has cells the size of the frame's
file. The program uses it to tell a tile's own cell from a place across two others. A frame with under
16 visible pixels has no grid.

## Options and exit codes

    spritematch [--tolerance PERCENT] [--transparent NUMBER] [--sheet-transparent NUMBER]
                [--new-frames FOLDER | --new-sheet FILE] SHEET FRAME...

- `--tolerance` is the share of a frame's visible pixels that a near match may differ in, rounded
  down. It's 25 by default, and 0 finds only exact matches.
- `--transparent` is the palette number that means transparent. It's 0 by default.
- `--sheet-transparent` gives the sheet its own, and `--transparent` is then only for the frames. Each
  file has just one such number: with `--sheet-transparent 255`, 0 is a color in the sheet, and 255 is a
  color in a frame.
- `--new-frames` makes FOLDER, with a copy of each carried frame under its path as given. The copy gets
  the sheet's touch-ups, in the frame's own orientation, margins and colors.
- `--new-sheet` writes a copy of the sheet that gets the frames' touch-ups, in each sprite's own flip
  and colors.

The exit code is 0 if every frame matches exactly and all of the sheet has a source, 1 if the two
sides differ, and 2 for a bad file or option. It's 1 too if a frame is *unconfirmed*: its only exact
place may be a coincidence and shares pixels with another match, as when a spark is found only inside
a hero. A last line names those, as in `Unconfirmed: spark.txt, dot.txt`.

## The files

The sheet can't also be one of the frames, so keep it out of a pattern such as `*.txt`.

Each file holds one grid, with a row on each line. Pixels are palette numbers from 0 to 4294967295,
separated by spaces, tabs or commas. A `.` is always transparent, and `#` starts a comment. Lines may
end in LF, CR LF or CR. Two layouts that would be misread are refused:

- One is a file in which every row is a single pixel with no comma, if any has four or more digits, as
  `0110` does. A picture that really is one pixel wide can end its rows with commas. In the sheet, the
  number that `--sheet-transparent` names doesn't count.
- The other is a cell that's empty or has only spaces: between commas, between two tabs, or before a tab
  that starts the row. Tabs at a row's end are ignored.

## Carrying touch-ups across

When both sides have edits, write new frames, adopt those where the sheet was right, and then write a
new sheet. In this example the gem got a glint in the sheet, and the hero got a buckle in its frame.
Start again from the top of the project:

    cp -r example/round_trip tmp/
    cd tmp/round_trip
    ../spritematch --new-frames out sheet.txt hero.txt gem.txt

The report and the exit code are as usual, and these lines follow:

```text
Carried hero.txt at 0,0: 1 pixel
Carried gem.txt at 12,0: 1 pixel
Wrote out: 2 carried, 0 skipped.
```

The sheet was right about the gem, so adopt that copy. Leave the hero's, which has lost its buckle.

    cp out/gem.txt gem.txt
    ../spritematch --new-sheet new.txt sheet.txt hero.txt gem.txt

```text
Carried hero.txt at 0,0: 1 pixel
Carried hero.txt at 6,0: 1 pixel
Wrote new.txt: 2 carried, 0 skipped.
```

The second sprite is a recolored *variant*. The new sheet takes art that resembles a near frame if it's
the near match's sprite over again, in any flip and recoloring, with its changed pixels at the same frame
positions. Another pose is left as it is. Now the two sides agree:

    ../spritematch new.txt hero.txt gem.txt

A changed pixel takes the other side's pixel. Its color is translated as the match's unchanged pixels
translate it, and keeps its number if none of them has it. An erased pixel is `.` if the original has
one, and otherwise its own side's transparent number. The rest of a copy is its original byte for byte.
A match is carried whole, or else skipped for the first of these reasons:

1. `may be a coincidence`: it has that warning.
2. `shared pixels`: a changed pixel is in another match's box, and isn't a pixel of that match's
   neighbors. Frames with identical grids, at the same place and flip, don't block each other.
3. `color N is taken`: N would keep its number, but the unchanged pixels already use N on the side
   that's being written, or N means transparent there.
4. `past the edge`, for the sheet only: a changed pixel is outside it.
5. `touches other art`, for the sheet only: a `+` or `-` pixel meets art that isn't part of the match.
6. `may belong at X,Y`: it has a *rival* there. That's another place of the frame that's within the
   tolerance, isn't a possible coincidence, and has some of a region with no source under the frame's
   visible pixels. It must also have fewer changed pixels, or else be on the grid while the match is off
   the grid and has other art beside its box.

The exit code is 2, with no report and nothing left behind, if both options are given, anything is
already at FOLDER or FILE, or writing fails. `--new-frames` also refuses a frame's path that's
absolute, has a `..` part or is given twice.

## Limits

The report won't always say what the artist meant:

- A sprite that touches another, or lies wholly inside its box, looks like a touch-up.
- An exact place needn't be a sprite of its own. It may be inside another sprite, or across two tiles. So
  a frame that the sheet lacks can be exact across two others, with exit code 0.
- Tiles with under 16 visible pixels have no grid, so an unedited set can get regions with no source.
- An unedited sheet can also be said to differ if a plain tile is repeated in other colors, or if a tile
  fits across two others that aren't on a grid.
- A touched-up frame can be "not found" beside its unedited mirror, or beside a plain tile that fits
  across its cell.
- Rows of up to three digits with no separators are misread. The row `010` is taken for one pixel of
  color 10, with no warning.

A copy won't always be what the artist meant either, so look at one before you adopt it:

- A touch-up of most of one color reads as a swap, so a new sheet spreads it. If a frame's belt is
  `3 3 3 3 3` and the sheet's is `3 9 9 9 3`, the new sheet has `9 9 9 9 9`.
- A sheet that's cut short erases art in a new frame, since the lost rows count as transparent.
- Art just outside a frame's box is never carried. It's only a region in the report.
- A frame can be matched across two tiles, or inside a larger sprite, and be carried from there.
  Its own place is no rival if other matches account for all of it, or if it has as many changes and
  isn't on the grid. A larger sprite whose frame isn't given can also pass for a variant.
- Of two poses that are equally close to a frame, the tie decides which gets the touch-up. One that stands
  alone or has a cell to itself wins, then the fewest swapped colors, then the flip, then reading order.
- Skips are judged on the files as they were read, so a new sheet can change which pieces are neighbors.
  Two carried sprites may each gain a pixel and so meet, or one may lose the pixel that led out of the
  other's box. Where their boxes overlap, the next run shows the former neighbor as a touch-up.
- A copy keeps its separators. If it's one pixel wide, has no commas and gains a number of four or more
  digits, it's refused as input until you end a row with a comma. A sheet's `--sheet-transparent` number
  doesn't count.
- A run that's killed as it writes may leave an incomplete copy.

Some sheets take a long time, and a lower tolerance is faster. These times are for four cores:

- A 512x512 sheet with 250 sprites takes about 0.2 s, and a 2048x2048 one with 1,000 takes 15 to 20 s.
  Opaque tiles, and frames that aren't in the sheet, take longer.
- Touched-up, mostly flat tiles are slow: 256 of 32x32 take about three minutes.

## What's proved

These rules are proved for every sheet, set of frames and tolerance, in any run that finishes. Reading
the files, giving each its transparent number, and turning the results into the report, the exit code
and the copies' text are only tested.

- A frame is called exact just when it's somewhere in the sheet under a flip and a one-to-one
  recoloring, with nothing but neighbors in the rest of its box, whatever the other frames are. None of
  the search's shortcuts can hide it.
- So a frame is exact if the sheet has an unedited sprite of it that touches no other art, and has no
  piece of other art wholly inside its box. That each such sprite is listed is only tested.
- The sheet's pieces are just its sets of pixels that are joined by sides or corners.
- A frame that's called exact has at least one place, and no changes in any of them. There, every
  visible pixel of the frame lands on its mapped color in the sheet, under the match's flip.
- Each frame that has an exact match is placed before near ones are looked for, and then loses no place
  or pixel. If it's in the sheet several times, which of those places are listed is only tested.
- A color mapping never involves transparency, and never turns two colors into one.
- A match's changed pixels are just those in its box that differ under its flip and color mapping,
  apart from its neighbors'. Transparent on one side and colored on the other always differs.
- Trimming gives the smallest box that has every visible pixel.
- Every visible pixel of the sheet is in a match or in art that resembles a frame, or else in a region,
  and never in both. A neighbor isn't in the match whose box it reaches into. A region's box has all of
  its pixels, and its count is right.
- The two sides are said to agree only if every frame that isn't blank has an exact match, and exact
  matches cover all of the sheet's art. The reverse doesn't hold, as the limits above say.
- They're never said to agree while a frame's only place is marked both "may be a coincidence" and
  "shares pixels with". Which places get those marks, and which frames are named as unconfirmed, is
  only tested.
- Once a match is carried, its frame and its sprite agree in every pixel of the match's box, neighbors
  aside, under its flip and a one-to-one recoloring. In a new sheet, that holds for all of the carried
  matches at once. They can still differ just outside the box.
- In a new sheet, one frame's touch-up goes only to sprites that are flips or recolorings of one another,
  in every pixel of the match's box, neighbors aside.
- No carried color gets the number that means transparent in its copy.
- Carrying edits just the changed pixels of carried matches, and never a pixel of an exact match in a
  new sheet. That match can still stop being exact if its neighbor changes, as the limits above say.
  Which matches are carried, why the others are skipped, and which number a new color gets are only
  tested.
- The program writes to or removes only a file or a folder that it has just made, by a library call that
  fails if the name is taken. package.stet lets it write nowhere but at FOLDER and FILE.

## What's only tested

These rules are tested on random sheets, with frames of up to 18x18.

- The report is true. The real command's report is read back, and each match's part of the sheet is
  rebuilt from the printed position, flip, swaps and changes. The margins, maps, positions in the
  frame, regions, totals and exit code are checked too.
- The search misses no near match or further exact place, apart from possible coincidences, and a near
  match is within the tolerance. It's compared with a search that tries every place in full.
- A near match's color mapping leaves the fewest changes. The test tries every mapping of four colors.
- Each frame gets the places that a plain model of the rules in NOTES.md gives it, and each region touches
  the frames that the model says. So no near match is listed on an exact match's sprite.
- An unedited tile set has one match in each cell, if its grid starts at 0,0 and each plain tile keeps
  its colors. The tiles that are tried have one size and at least 16 visible pixels. Some have rounded
  corners, and some also fit across two others.
- Exact sprites that share an outline aren't taken for near matches.
- Tightly packed sprites each get an exact match in their own box.
- A touched-up frame is found just the same when parts of it are frames too, if they leave some of it over.
- The two sides no longer agree once a speck that the sheet lacks is added to the frames.
- The real command carries, skips and writes what a plain model of the rules above does. That includes
  sheets whose transparent number is a color in the frames, and the reverse.
- A match that has a rival is never carried, and the best rival is named. The model compares every place
  of the frame in full.
- Each sprite of an animation gets its own frame's touch-up, when the other frames add to one figure.
- Giving the sheet's transparent pixels an unused number, and naming it with `--sheet-transparent`,
  changes neither the report nor the exit code.

Reading the files is tested with examples, round trips and damaged input. That a copy's text keeps all
but the edited pixels is tested on generated layouts. Writing is tested with a failure at each step,
and with two runs at once. Scripts run the built program on sheets of up to 512x512, with and without
copies and `--sheet-transparent`, and on 480 tightly packed sprites.

## Working on it

`stet prove --thorough` proves the claims, and `stet test --thorough --scripts` runs every test. NOTES.md
has the rules that this page leaves out. To read the code, start at src/main.stet. src/turns.stet decides
which frame gets which place, src/search.stet finds the places, and src/carry.stet decides what's carried.
The tests of the whole command are in src/command/.
