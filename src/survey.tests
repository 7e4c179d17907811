// Small sheets whose survey is written out. survey_rules.tests has the random ones.
import ./fixtures { frame_of, sheet_of }

const hero = "1122/1332/4.45"
const block = "3333/3333/3333/3333"

fn rows_of(count: Size, row: Str) -> Text { List.filled(count, row).join("/") }

fn Finding.summary(self) -> Text {
  var text = "{@found.area.x},{@found.area.y}"
  if @found.flip != :unflipped { text.add(" {@found.flip.name}") }
  if not @found.is_exact() { text.add(" by {@found.changes.size}") }
  if @is_doubtful { text.add(" doubtful") }
  for other in @shares_with { text.add(" with {other}") }
  text
}

// Returns a line for each frame, and then one for each part of the sheet that has no source.
fn summary(sheet: Str, frames: [Str], tolerance: Percent = 25) -> List<Text> {
  survey = Survey(sheet_of(sheet), frames.map(frame_of), tolerance)
  var lines = survey.outcomes.map(outcome => match outcome {
    :blank => "blank"
    :exact(findings) => "exact " + findings.map(finding => finding.summary()).join("; ")
    :near(finding) => "near {finding.summary()}"
    :missing(none) => "missing"
    :missing(some(closest)) => "missing, like {closest.summary()}"
  })

  for like in survey.lookalikes { lines.push("lookalike of {like.frame} at {like.summary()}") }
  for region in survey.regions { lines.push("region {region.area.x},{region.area.y}") }
  lines
}

fn unconfirmed(sheet: Str, frames: [Str]) -> List<FrameId> {
  Survey(sheet_of(sheet), frames.map(frame_of), 25).unconfirmed
}

// Exact places.

test "frames are located, and what's left has no source" {
  expect summary("112.77.655/3.4.77.8.9", ["112/3.4", "..", "123456"])
    == ["exact 0,0; 7,0 horizontal", "blank", "missing", "region 4,0"]
}

test "sprites may touch" {
  expect summary("112112556/3.43.4787", ["556/787", "112/3.4"]) == ["exact 6,0", "exact 0,0; 3,0"]
}

test "recolored twins each get the sprite in their own colors" {
  expect summary("556.112/7.8.3.4", ["112/3.4", "556/7.8"]) == ["exact 4,0", "exact 0,0"]
}

test "identical frames get a sprite each" {
  expect summary("112.112/3.4.3.4", ["112/3.4", "112/3.4"]) == ["exact 0,0", "exact 4,0"]
}

test "mirrored frames share the sheet's only sprite" {
  expect summary("112/3.4", ["211/4.3", "112/3.4"]) == ["exact 0,0 horizontal with 1", "exact 0,0"]
}

test "a small frame doesn't take a piece of a large one" {
  expect summary("1125.1125.667/3.45.3.45.8.9", ["112/3.4", "1125/3.45"])
    == ["exact 10,0", "exact 0,0; 5,0"]
}

test "a speck doesn't explain away art that has no source" {
  expect summary("123.4/567..", ["4"]) == ["exact 4,0", "region 0,0"]
}

test "a speck that touches another sprite gets the pixel that's left over" {
  expect summary("1129/3.4.", ["1", "112/3.4"]) == ["exact 3,0 doubtful", "exact 0,0"]
}

test "a speck whose best place is taken doesn't go ahead of one that fits the next better" {
  expect summary("1129/3.48", ["1", "9", "112/3.4"])
    == ["exact 3,1 doubtful", "exact 3,0 doubtful", "exact 0,0"]
}

test "a tile that could slide into the next stays in its own cell" {
  flower = "11111141/11111131/22222222"
  ground = "11111111/11111111/22222222"
  expect summary("1411111111111111/1311111111111111/2222222222222222", [flower, ground], 0)
    == ["exact 0,0 horizontal", "exact 8,0"]
}

test "a small block keeps the place in its own color, though another is on the grid" {
  expect summary("11277/11377", ["77/77"]) == ["exact 3,0 doubtful", "region 0,0"]
}

test "a cell with other art in it loses a tie, but still gets a plain tile's repeat" {
  expect summary(rows_of(4, "13333.33331"), [rows_of(4, ".3333")])
    == ["exact 6,0 doubtful; 1,0 doubtful", "region 0,0", "region 10,0"]
}

// The repeats of plain frames.

test "a plain sprite's repeat is listed if it touches nothing, though boxes overlap" {
  expect summary("1.222/1...2/111.2", ["1../1../111"]) == ["exact 0,0 doubtful; 2,0 both doubtful"]
}

test "a plain tile isn't repeated off its grid, and a small block has no grid" {
  expect summary(rows_of(4, "333313333"), [block]) == ["exact 0,0 doubtful", "region 4,0"]
  expect summary("3333/3333", ["33/33"]) == ["exact 0,0 doubtful", "region 2,0"]
}

test "a plain tile's grid counts its margins, as they are after the flip" {
  expect summary(rows_of(4, "1333313333333311"), [rows_of(4, ".3333")]) == [
    "exact 1,0 doubtful; 6,0 doubtful; 10,0 horizontal doubtful",
    "region 0,0",
    "region 5,0",
    "region 14,0",
  ]
}

test "a plain tile's repeat goes before a near match" {
  expect summary(rows_of(4, "33333333"), [block, "3333/3333/3333/3334"])
    == ["exact 0,0 doubtful; 4,0 doubtful", "missing, like 0,0 by 1 doubtful with 0"]
}

// Repeats that wait.

test "a repeat that lies across a tile waits, and is then listed if it still has room" {
  expect summary(rows_of(6, "1122333355556666"), [rows_of(6, "1122"), rows_of(6, "3333")])
    == ["exact 0,0; 10,0", "exact 4,0 doubtful", "region 8,0", "region 14,0"]
}

test "no repeat waits for a frame that's too small to have a grid" {
  expect summary(rows_of(6, "112233335555"), [rows_of(6, "1122"), rows_of(6, "33")], 0)[0]
    == "exact 0,0; 6,0"
}

test "a frame's first place never waits" {
  expect summary(rows_of(6, "33335555"), [rows_of(6, "1122"), rows_of(6, "3333")])[0] == "exact 2,0"
}

test "a sprite that meets no other art never waits, though other art is beside its box" {
  sheet = [
    "1234.........1234..9",
    "2143.........2143...",
    "341212.......341212.",
    "432121.......432121.",
    "121343.......121343.",
  ]

  frames = ["1234../2143../341212/432121/121343", "34..9/43.../1212./2121./1343."]
  expect summary(sheet.join("/"), frames) == ["exact 0,0; 13,0", "exact 15,0 with 0"]
}

test "a touched-up end of a platform keeps its cell, though the middle fits across it" {
  sheet = ".1111111111.111111/532323232326232323/523232323237323232/.4444444444.444444"
  frames = [
    ".11111/532323/523232/.44444", "111111/232323/323232/444444", "11118./232326/323237/44444.",
  ]
  expect summary(sheet, frames) == ["exact 0,0", "exact 12,0", "near 6,0 by 1"]
}

// Near matches.

test "a touch-up is found through a flip and a recoloring" {
  expect summary("7711/7391/54.4", [hero]) == ["near 0,0 horizontal by 1"]
}

test "the tolerance is a share of the frame's visible pixels, rounded down" {
  expect summary("1122/1992/4.4.", ["1122/1332/4444"], tolerance: 17) == ["near 0,0 by 2"]
  expect summary("1122/1992/4.4.", ["1122/1332/4444"], tolerance: 16) == ["missing", "region 0,0"]
}

test "a pixel added outside the frame's box is a region, and the match stays exact" {
  expect summary(".9../1122/1332/4.45", [hero]) == ["exact 0,1", "region 1,0"]
}

test "a recolored exact place beats a near one in the frame's own colors" {
  expect summary("1122.6677/1392.6887/4.45.9.95", [hero])
    == ["exact 5,0", "lookalike of 0 at 0,0 by 1"]
}

test "a near match can't take another frame's exact place, whichever is named first" {
  expect summary(hero, ["1122/1332/4445", hero]) == ["missing, like 0,0 by 1 with 1", "exact 0,0"]
  expect summary(hero, [hero, "1122/1332/4445"]) == ["exact 0,0", "missing, like 0,0 by 1 with 0"]
}

test "a frame gets its own touched-up sprite, though another frame's exact one is nearer" {
  expect summary("1122.9122/1332.1338/4.45.4445", [hero, "1122/1332/4445"])
    == ["exact 0,0", "near 5,0 by 2"]
}

test "the nearer of two frames gets the sprite" {
  expect summary("9122/1332/4.45", ["1122/1332/4445", hero])
    == ["missing, like 0,0 by 2 with 1", "near 0,0 by 1"]
}

test "mirrored frames share a touched-up sprite" {
  expect summary("9122/1332/4.45", [hero, "2211/2331/54.4"])
    == ["near 0,0 by 1", "near 0,0 horizontal by 1 with 0"]
}

test "mirrored frames share a touched-up sprite, though another frame's exact one is nearer" {
  expect summary("1122.9122/1332.1338/4.45.4445", [hero, "1122/1332/4445", "2211/2331/5444"])
    == ["exact 0,0", "near 5,0 by 2", "near 5,0 horizontal by 2 with 1"]
}

test "a piece that's a neighbor to just one of two equally near frames belongs to the other" {
  frames = ["1234/55../6.../7.../1234", "1234/5.../6..8/7.../1294"]
  expect summary("1234./5..../6..88/7..../1234.", frames, 10)
    == ["near 0,0 by 1", "near 0,0 by 1 with 0", "region 4,2"]
}

test "a frame isn't near where its parts account for every unchanged pixel" {
  frames = ["1121/1332/4544/6777", "1121/1332/4544", "677"]
  expect summary("1121/1332/4544/6779", frames)
    == ["missing, like 0,0 by 1 with 1 with 2", "exact 0,0", "exact 0,3 doubtful", "region 3,3"]
  expect summary("1121/1332/4544/6779", frames[..2]) == ["near 0,0 by 1 with 1", "exact 0,0"]
}

test "a smaller frame that sticks out of the box is no part" {
  expect summary("7878/1122/1332/4.49/5656", ["1122/1332/4.44/5656", "7878/1122/1332"])
    == ["missing, like 0,1 by 1 with 1", "exact 0,0", "region 0,3"]
}

test "a touched-up tile keeps its cell, though the plain tile beside it fits most of it" {
  ground = "11111111/22222222/33333333"
  cliff = "11111145/22222254/33333345"
  expect summary("1111111111111145/2222222222222294/3333333333333345", [ground, cliff])
    == ["exact 0,0", "near 8,0 by 1"]
}

test "a flat tile doesn't take the background of a touched-up tile beside it" {
  cloud = "11111111/12211111/21221111"
  sky = "11111111/11111111/11111111"
  expect summary("1111111111111111/1221111111111111/2192111111111111", [cloud, sky], 5)
    == ["near 0,0 by 1", "exact 8,0 doubtful"]
}

test "a near match can't take a repeat that shares its outline with the sprite beside it" {
  crate = "11111/12231/14551/16671/11111"
  dented = "11111/12231/14551/16771/11111"
  expect summary("111111111/122312231/145514551/166716671/111111111", [crate, dented])
    == ["exact 0,0; 4,0 with 0", "missing, like 0,0 by 1 with 0"]
}

// Unconfirmed frames.

test "a place that's only shared, or only doubtful, confirms its frame" {
  expect unconfirmed("4", ["4", "5"]).is_empty()
  expect unconfirmed("1129/3.4.", ["1", "112/3.4"]).is_empty()
}

test "a speck in a touched-up sprite is unconfirmed, though it was placed first" {
  expect summary("1122/1392/4.45", [hero, "4"]) == ["near 0,0 by 1 with 1", "exact 0,2 doubtful"]
  expect unconfirmed("1122/1392/4.45", [hero, "4"]) == [1]
}

test "a speck casts no doubt on the plain tile that it's found in" {
  expect unconfirmed("33333/33333/1122./1332./4.45.", [hero, "33333/33333", "9"]) == [2]
}
