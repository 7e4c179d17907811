import ./fixtures { frame_of, sheet_of }
import ./generators
import ./geometry { Rect }
import ./model
import ./plain_search
import ./plain_survey { Grant }
import ./ranking { Candidate }

fn Finding.summary(self) -> Text {
  var text = "{@found.area.x},{@found.area.y}"
  if @found.flip != :unflipped { text.add(" {@found.flip.name}") }
  if not @found.is_exact() { text.add(" by {@found.changes.size}") }
  if @is_doubtful { text.add(" doubtful") }
  for other in @shares_with { text.add(" with {other}") }
  text
}

// Returns a line for each frame, and then one for each part of the sheet that has no source.
fn summary(sheet: Str, frames: [Str], tolerance: Percent = 25) -> List<Text> {
  survey = Survey(sheet_of(sheet), frames.map(frame_of), tolerance)
  var lines = survey.outcomes.map(outcome => match outcome {
    :blank => "blank"
    :exact(findings) => "exact " + findings.map(finding => finding.summary()).join("; ")
    :near(finding) => "near {finding.summary()}"
    :missing(none) => "missing"
    :missing(some(closest)) => "missing, like {closest.summary()}"
  })

  for like in survey.lookalikes { lines.push("lookalike of {like.frame} at {like.summary()}") }
  for region in survey.regions { lines.push("region {region.area.x},{region.area.y}") }
  lines
}

test "frames are located, and what's left has no source" {
  expect summary("112.77.655/3.4.77.8.9", ["112/3.4", "..", "123456"])
    == ["exact 0,0; 7,0 horizontal", "blank", "missing", "region 4,0"]
}

test "sprites may touch" {
  expect summary("112112556/3.43.4787", ["556/787", "112/3.4"]) == ["exact 6,0", "exact 0,0; 3,0"]
}

test "recolored twins each get the sprite in their own colors" {
  expect summary("556.112/7.8.3.4", ["112/3.4", "556/7.8"]) == ["exact 4,0", "exact 0,0"]
}

test "identical frames get a sprite each" {
  expect summary("112.112/3.4.3.4", ["112/3.4", "112/3.4"]) == ["exact 0,0", "exact 4,0"]
}

test "mirrored frames share the sheet's only sprite" {
  expect summary("112/3.4", ["211/4.3", "112/3.4"]) == ["exact 0,0 horizontal with 1", "exact 0,0"]
}

test "a small frame doesn't take a piece of a large one" {
  expect summary("1125.1125.667/3.45.3.45.8.9", ["112/3.4", "1125/3.45"])
    == ["exact 10,0", "exact 0,0; 5,0"]
}

test "a speck doesn't explain away art that has no source" {
  expect summary("123.4/567..", ["4"]) == ["exact 4,0", "region 0,0"]
}

test "a speck that touches another sprite gets the pixel that's left over" {
  expect summary("1129/3.4.", ["1", "112/3.4"]) == ["exact 3,0 doubtful", "exact 0,0"]
}

test "a speck whose best place is taken doesn't go ahead of one that fits the next better" {
  expect summary("1129/3.48", ["1", "9", "112/3.4"])
    == ["exact 3,1 doubtful", "exact 3,0 doubtful", "exact 0,0"]
}

const hero = "1122/1332/4.45"

test "a touch-up is found through a flip and a recoloring" {
  expect summary("7711/7391/54.4", [hero]) == ["near 0,0 horizontal by 1"]
}

test "the tolerance is a share of the frame's visible pixels, rounded down" {
  expect summary("1122/1992/4.4.", ["1122/1332/4444"], tolerance: 17) == ["near 0,0 by 2"]
  expect summary("1122/1992/4.4.", ["1122/1332/4444"], tolerance: 16) == ["missing", "region 0,0"]
}

test "a pixel added outside the frame's box is a region, and the match stays exact" {
  expect summary(".9../1122/1332/4.45", [hero]) == ["exact 0,1", "region 1,0"]
}

test "a recolored exact place beats a near one in the frame's own colors" {
  expect summary("1122.6677/1392.6887/4.45.9.95", [hero])
    == ["exact 5,0", "lookalike of 0 at 0,0 by 1"]
}

test "a near match can't take another frame's exact place, whichever is named first" {
  expect summary(hero, ["1122/1332/4445", hero]) == ["missing, like 0,0 by 1 with 1", "exact 0,0"]
  expect summary(hero, [hero, "1122/1332/4445"]) == ["exact 0,0", "missing, like 0,0 by 1 with 0"]
}

test "a frame gets its own touched-up sprite, though another frame's exact one is nearer" {
  expect summary("1122.9122/1332.1338/4.45.4445", [hero, "1122/1332/4445"])
    == ["exact 0,0", "near 5,0 by 2"]
}

test "the nearer of two frames gets the sprite" {
  expect summary("9122/1332/4.45", ["1122/1332/4445", hero])
    == ["missing, like 0,0 by 2 with 1", "near 0,0 by 1"]
}

test "mirrored frames share a touched-up sprite" {
  expect summary("9122/1332/4.45", [hero, "2211/2331/54.4"])
    == ["near 0,0 by 1", "near 0,0 horizontal by 1 with 0"]
}

test "mirrored frames share a touched-up sprite, though another frame's exact one is nearer" {
  expect summary("1122.9122/1332.1338/4.45.4445", [hero, "1122/1332/4445", "2211/2331/5444"])
    == ["exact 0,0", "near 5,0 by 2", "near 5,0 horizontal by 2 with 1"]
}

test "a piece that's a neighbor to just one of two equally near frames belongs to the other" {
  frames = ["1234/55../6.../7.../1234", "1234/5.../6..8/7.../1294"]
  expect summary("1234./5..../6..88/7..../1234.", frames, 10)
    == ["near 0,0 by 1", "near 0,0 by 1 with 0", "region 4,2"]
}

test "a near match can't take a repeat that shares its outline with the sprite beside it" {
  crate = "11111/12231/14551/16671/11111"
  dented = "11111/12231/14551/16771/11111"
  expect summary("111111111/122312231/145514551/166716671/111111111", [crate, dented])
    == ["exact 0,0; 4,0 with 0", "missing, like 0,0 by 1 with 0"]
}

test "a frame isn't near where its parts account for every unchanged pixel" {
  frames = ["1121/1332/4544/6777", "1121/1332/4544", "677"]
  expect summary("1121/1332/4544/6779", frames)
    == ["missing, like 0,0 by 1 with 1 with 2", "exact 0,0", "exact 0,3 doubtful", "region 3,3"]
  expect summary("1121/1332/4544/6779", frames[..2]) == ["near 0,0 by 1 with 1", "exact 0,0"]
}

test "a smaller frame that sticks out of the box is no part" {
  expect summary("7878/1122/1332/4.49/5656", ["1122/1332/4.44/5656", "7878/1122/1332"])
    == ["missing, like 0,1 by 1 with 1", "exact 0,0", "region 0,3"]
}

test "a touched-up tile keeps its cell, though the plain tile beside it fits most of it" {
  ground = "11111111/22222222/33333333"
  cliff = "11111145/22222254/33333345"
  expect summary("1111111111111145/2222222222222294/3333333333333345", [ground, cliff])
    == ["exact 0,0", "near 8,0 by 1"]
}

test "a tile that could slide into the next stays in its own cell" {
  flower = "11111141/11111131/22222222"
  ground = "11111111/11111111/22222222"
  expect summary("1411111111111111/1311111111111111/2222222222222222", [flower, ground], 0)
    == ["exact 0,0 horizontal", "exact 8,0"]
}

test "a small block keeps the place in its own color, though another is on the grid" {
  expect summary("11277/11377", ["77/77"]) == ["exact 3,0 doubtful", "region 0,0"]
}

test "a flat tile doesn't take the background of a touched-up tile beside it" {
  cloud = "11111111/12211111/21221111"
  sky = "11111111/11111111/11111111"
  expect summary("1111111111111111/1221111111111111/2192111111111111", [cloud, sky], 5)
    == ["near 0,0 by 1", "exact 8,0 doubtful"]
}

test "a plain sprite's repeat is listed if it touches nothing, though boxes overlap" {
  expect summary("1.222/1...2/111.2", ["1../1../111"]) == ["exact 0,0 doubtful; 2,0 both doubtful"]
}

fn unconfirmed(sheet: Str, frames: [Str]) -> List<FrameId> {
  Survey(sheet_of(sheet), frames.map(frame_of), 25).unconfirmed
}

test "a place that's only shared, or only doubtful, confirms its frame" {
  expect unconfirmed("4", ["4", "5"]).is_empty()
  expect unconfirmed("1129/3.4.", ["1", "112/3.4"]).is_empty()
}

test "a speck in a touched-up sprite is unconfirmed, though it was placed first" {
  expect summary("1122/1392/4.45", [hero, "4"]) == ["near 0,0 by 1 with 1", "exact 0,2 doubtful"]
  expect unconfirmed("1122/1392/4.45", [hero, "4"]) == [1]
}

test "a speck casts no doubt on the plain tile that it's found in" {
  expect unconfirmed("33333/33333/1122./1332./4.45.", [hero, "33333/33333", "9"]) == [2]
}

const block = "3333/3333/3333/3333"

fn four_rows(row: Str) -> Text { List.filled(4, row).join("/") }

test "a plain tile isn't repeated off its grid, and a small block has no grid" {
  expect summary(four_rows("333313333"), [block]) == ["exact 0,0 doubtful", "region 4,0"]
  expect summary("3333/3333", ["33/33"]) == ["exact 0,0 doubtful", "region 2,0"]
}

test "a plain tile's grid counts its margins, as they are after the flip" {
  expect summary(four_rows("1333313333333311"), [four_rows(".3333")]) == [
    "exact 1,0 doubtful; 6,0 doubtful; 10,0 horizontal doubtful",
    "region 0,0",
    "region 5,0",
    "region 14,0",
  ]
}

test "a cell with other art in it loses a tie, but still gets a plain tile's repeat" {
  expect summary(four_rows("13333.33331"), [four_rows(".3333")])
    == ["exact 6,0 doubtful; 1,0 doubtful", "region 0,0", "region 10,0"]
}

test "a plain tile's repeat goes before a near match" {
  expect summary(four_rows("33333333"), [block, "3333/3333/3333/3334"])
    == ["exact 0,0 doubtful; 4,0 doubtful", "missing, like 0,0 by 1 doubtful with 0"]
}

fn six_rows(row: Str) -> Text { List.filled(6, row).join("/") }

test "a repeat that lies across a tile waits, and is then listed if it still has room" {
  expect summary(six_rows("1122333355556666"), [six_rows("1122"), six_rows("3333")])
    == ["exact 0,0; 10,0", "exact 4,0 doubtful", "region 8,0", "region 14,0"]
}

test "no repeat waits for a frame that's too small to have a grid" {
  expect summary(six_rows("112233335555"), [six_rows("1122"), six_rows("33")], 0)[0]
    == "exact 0,0; 6,0"
}

test "a frame's first place never waits" {
  expect summary(six_rows("33335555"), [six_rows("1122"), six_rows("3333")])[0] == "exact 2,0"
}

test "a sprite that meets no other art never waits, though other art is beside its box" {
  sheet = [
    "1234.........1234..9",
    "2143.........2143...",
    "341212.......341212.",
    "432121.......432121.",
    "121343.......121343.",
  ]

  frames = ["1234../2143../341212/432121/121343", "34..9/43.../1212./2121./1343."]
  expect summary(sheet.join("/"), frames) == ["exact 0,0; 13,0", "exact 15,0 with 0"]
}

test "a touched-up end of a platform keeps its cell, though the middle fits across it" {
  sheet = ".1111111111.111111/532323232326232323/523232323237323232/.4444444444.444444"
  frames = [
    ".11111/532323/523232/.44444", "111111/232323/323232/444444", "11118./232326/323237/44444.",
  ]
  expect summary(sheet, frames) == ["exact 0,0", "exact 12,0", "near 6,0 by 1"]
}

fn survey_of(scene: model.Scene, tolerance: Percent) -> Survey {
  frames = scene.frames.map(frame => frame_of(model.sketch(frame)))
  Survey(sheet_of(model.sketch(scene.sheet)), frames, tolerance)
}

fn Survey.placed(self) -> List<Finding> {
  var findings = copy @lookalikes
  for outcome in @outcomes {
    if outcome is :exact(places) { findings.extend(places) }
    if outcome is :near(finding) { findings.push(finding) }
  }

  findings
}

test "a frame is exact whenever it can be, and no near match is overlooked" (
  seed: u64,
  tolerance: Percent,
) {
  scene = generators.random_scene(seed)
  for at, outcome in survey_of(scene, tolerance).outcomes {
    visible = model.visible_count(scene.frames[at])
    expect (outcome is :blank) == (visible == 0)
    if visible == 0 { continue }

    fewest = model.fewest_changes_anywhere(scene.frames[at], scene.sheet)
    expect (outcome is :exact(_)) == (fewest == 0)
    expect (outcome is :missing(none)) == (100 * fewest > tolerance * visible)
    if outcome is :exact(findings) { expect findings.all(finding => finding.found.is_exact()) }
    if outcome is :missing(some(closest)) { expect not closest.shares_with.is_empty() }
  }
}

test "each match has the fewest changes that its place allows" (seed: u64, tolerance: Percent) {
  scene = generators.random_scene(seed)
  for finding in survey_of(scene, tolerance).placed() {
    found = finding.found
    sprite = model.flips(scene.frames[finding.frame])[Int(found.flip)]
    expect found.changes.size
      == model.fewest_changes(sprite, scene.sheet, found.area.x, found.area.y)
    expect 100 * found.changes.size <= tolerance * model.visible_count(sprite)
  }
}

test "near matches never displace an exact one" (seed: u64, tolerance: Percent) {
  scene = generators.random_scene(seed)
  placed = survey_of(scene, tolerance).placed()
  for exact in survey_of(scene, 0).placed() {
    expect placed.has(exact)
    expect placed.all(other => other.found.is_exact() or other.found.area != exact.found.area)
  }
}

test "each visible pixel is in a match or in a region, and never both" (
  seed: u64,
  tolerance: Percent,
) {
  scene = generators.random_scene(seed)
  survey = survey_of(scene, tolerance)
  arts = survey.placed().map(finding => {
    Rect { x, y, .. } = finding.found.area
    model.art_of(
      model.flips(scene.frames[finding.frame])[Int(finding.found.flip)],
      scene.sheet,
      x,
      y,
    )
  })

  var unmatched = 0
  for y, row in scene.sheet {
    for x, color in row {
      if color == 0 or arts.any(art => art.has((x, y))) { continue }
      unmatched += 1
      expect survey.regions.any(region => region.area.has(x, y))
    }
  }

  expect survey.regions.sum(region => Int(region.pixels.size)) == unmatched
}

test "an unedited tile set is in sync, with one match in each cell" (
  seed: u64,
  is_odd: Bool,
  tolerance: Percent,
) {
  side = if is_odd { 7 } else { 6 }
  expect_one_match_in_each_cell(generators.random_tile_set(seed, side), side, tolerance)
}

test "a tile set that repeats its plain tiles is in sync too" (
  seed: u64,
  is_odd: Bool,
  tolerance: Percent,
) {
  side = if is_odd { 5 } else { 4 }
  expect_one_match_in_each_cell(generators.random_level(seed, side), side, tolerance)
}

test "so is one in which a tile also fits across two others" (
  seed: u64,
  is_odd: Bool,
  tolerance: Percent,
) {
  side = if is_odd { 7 } else { 6 }
  expect_one_match_in_each_cell(generators.random_terrain(seed, side), side, tolerance)
}

test "a recolored flat tile doesn't straddle two tiles that have its own color" {
  expect_one_match_in_each_cell(generators.random_tile_set(10866024128054426035, 6), 6, 0)
}

fn expect_one_match_in_each_cell(scene: model.Scene, side: Int, tolerance: Percent) {
  survey = survey_of(scene, tolerance)
  corners = survey.placed().map(finding => (finding.found.area.x, finding.found.area.y))
  cells = Set.of(model.visible_points(scene.sheet).map(((x, y)) => (x - x % side, y - y % side)))
  expect corners.sorted() == cells.keys().sorted()
  expect survey.is_in_sync()
}

test "unedited sprites are exact, each in its own box, however tightly they're packed" (
  seed: u64,
  tolerance: Percent,
) {
  packing = generators.random_packing(seed)
  survey = survey_of(packing.scene, tolerance)
  expect survey.is_in_sync()
  areas = survey.placed().map(finding => finding.found.area)
  expect areas.map(area => (area.x, area.y, Int(area.width), Int(area.height))).sorted()
    == packing.boxes.sorted()
}

test "a frame is found just the same when parts of it are frames too" (seed: u64, share: u8) {
  scene = generators.random_whole_and_parts(seed)
  tolerance = 5 + share % 21
  alone = survey_of(model.Scene { ..scene, frames: [scene.frames[0]] }, tolerance)
  with_parts = survey_of(scene, tolerance)
  expect with_parts.placed().filter(finding => finding.frame == 0).map(finding => finding.found)
    == alone.placed().map(finding => finding.found)
  expect survey_of(scene, 0).placed().all(exact => with_parts.placed().has(exact))
  expect with_parts.regions.size == alone.regions.size
}

test "art that's made of exact sprites has no near match, though the sprites overlap" (
  seed: u64,
  share: u8,
) {
  // A sprite shares at most 2 of its 8 columns, which is within these tolerances.
  survey = survey_of(generators.random_chain(seed, 8), 25 + share % 25)
  expect survey.placed().all(finding => finding.found.is_exact())
  expect survey.regions.is_empty()
}

// Where sprites overlap, the speck can take its pixels before a repeat does.
test "a sheet that's in sync no longer is with a speck that it lacks" (
  seed: u64,
  is_chain: Bool,
  is_first: Bool,
  is_wide: Bool,
) {
  var scene = if is_chain {
    generators.random_chain(seed, 8)
  } else {
    generators.random_level(seed, 5)
  }

  if is_chain { scene.frames = [scene.sheet.map(row => copy row[..8])] }
  expect survey_of(scene, 40).is_in_sync()
  scene.frames.insert(if is_first { 0 } else { scene.frames.size }, [
    List.filled(1 + Int(is_wide), 9),
  ])
  expect not survey_of(scene, 40).is_in_sync()
}

fn Finding.as_grant(self, scene: model.Scene) -> Grant {
  frame = frame_of(model.sketch(scene.frames[@frame]))
  place = Candidate {
    placement: comparison.Placement { x: @found.area.x, y: @found.area.y, flip: @found.flip },
    change_count: @found.changes.size,
    swap_count: @found.recoloring.swaps().size,
    is_doubtful: @is_doubtful,
    lacks_own_cell: plain_search.lacks_own_cell(frame, sheet_of(model.sketch(scene.sheet)), @found),
  }

  Grant { frame: @frame, place, shares_with: @shares_with.map(other => Int(other)) }
}

fn Outcome.findings(self) -> List<Finding> {
  match self {
    :exact(findings) => findings
    :near(finding) | :missing(some(finding)) => [finding]
    :blank | :missing(none) => []
  }
}

fn expect_plain_allotment(scene: model.Scene, tolerance: Percent) {
  survey = survey_of(scene, tolerance)
  expected = plain_survey.allot(scene, tolerance)
  for frame, outcome in survey.outcomes {
    lookalikes = survey.lookalikes.filter(finding => finding.frame == frame)
    expect (outcome.findings() + lookalikes).map(finding => finding.as_grant(scene))
      == (expected.granted + expected.hints).filter(grant => grant.frame == frame)
    expect (outcome is :missing(some(_))) == expected.hints.any(hint => hint.frame == frame)
  }

  free = model.visible_points(scene.sheet).filter(point => not expected.holders.has(point))
  expect survey.regions.map(region => region.touches.map(frame => Int(frame)))
    == model.clusters(free).map(cluster => expected.holders_beside(cluster))
}

test "competing places and frames are settled as the plain rules say" (
  seed: u64,
  tolerance: Percent,
) {
  expect_plain_allotment(generators.random_scene(seed, max_frames: 6), tolerance)
}

test "tiles that can slide are settled as the plain rules say" (seed: u64, share: u8) {
  var scene = generators.random_tile_set(seed, 4)
  scene.sheet[1][1] = 3
  expect_plain_allotment(scene, share % 50)
}

test "places on a plain background are settled as the plain rules say" (seed: u64, share: u8) {
  expect_plain_allotment(generators.random_plain_scene(seed), share % 70)
}

test "frames of a real size are settled as the plain rules say" (seed: u64, share: u8) {
  expect_plain_allotment(generators.random_large_scene(seed), share % 50)
}

test "tightly packed sprites are settled as the plain rules say" (seed: u64, share: u8) {
  expect_plain_allotment(generators.random_edited_packing(seed), share % 50)
}

test "wholes and their parts are settled as the plain rules say" (seed: u64, share: u8) {
  expect_plain_allotment(generators.random_whole_and_parts(seed), share % 50)
}

test "repeated plain tiles are settled as the plain rules say" (seed: u64, share: u8) {
  var scene = generators.random_level(seed, 4)
  scene.sheet[1][1] = 3
  scene.frames.push(scene.frames[0])
  expect_plain_allotment(scene, share % 50)
}

test "sprites in cells with margins are settled as the plain rules say" (seed: u64, share: u8) {
  expect_plain_allotment(generators.random_animation(seed).scene, share % 50)
}

// With a frame gone and a touch-up, some of the repeats that wait still have room afterward.
test "repeats that lie across tiles are settled as the plain rules say" (seed: u64, share: u8) {
  var scene = generators.random_terrain(seed, 6)
  scene.sheet[1][1] = 3
  _ = scene.frames.pop()
  expect_plain_allotment(scene, share % 30)
}
