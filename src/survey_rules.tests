// The survey of random sheets, against the rules that it must keep and against a plain model.
import ./board { Percent }
import ./fixtures { frame_of, sheet_of }
import ./generators
import ./geometry { Rect }
import ./model
import ./outcome { Finding, Outcome }
import ./plain_search
import ./plain_survey { Grant }
import ./ranking { Candidate }
import ./survey { Survey }

fn survey_of(scene: model.Scene, tolerance: Percent) -> Survey {
  frames = scene.frames.map(frame => frame_of(model.sketch(frame)))
  Survey(sheet_of(model.sketch(scene.sheet)), frames, tolerance)
}

fn placed_in(survey: Survey) -> List<Finding> {
  var findings = copy survey.lookalikes
  for outcome in survey.outcomes {
    if outcome is :exact(places) { findings.extend(places) }
    if outcome is :near(finding) { findings.push(finding) }
  }

  findings
}

fn expect_one_match_in_each_cell(scene: model.Scene, side: Int, tolerance: Percent) {
  survey = survey_of(scene, tolerance)
  corners = placed_in(survey).map(finding => (finding.found.area.x, finding.found.area.y))
  cells = Set.of(model.visible_points(scene.sheet).map(((x, y)) => (x - x % side, y - y % side)))
  expect corners.sorted() == cells.keys().sorted()
  expect survey.is_in_sync()
}

fn as_grant(finding: Finding, scene: model.Scene) -> Grant {
  found = finding.found
  frame = frame_of(model.sketch(scene.frames[finding.frame]))
  place = Candidate {
    placement: found.placement(),
    change_count: found.changes.size,
    swap_count: found.recoloring.swaps().size,
    is_doubtful: finding.is_doubtful,
    lacks_own_cell: plain_search.lacks_own_cell(frame, sheet_of(model.sketch(scene.sheet)), found),
  }

  Grant { frame: finding.frame, place, shares_with: finding.shares_with.map(other => Int(other)) }
}

fn findings_in(outcome: Outcome) -> List<Finding> {
  match outcome {
    :exact(findings) => findings
    :near(finding) | :missing(some(finding)) => [finding]
    :blank | :missing(none) => []
  }
}

fn expect_plain_allotment(scene: model.Scene, tolerance: Percent) {
  survey = survey_of(scene, tolerance)
  expected = plain_survey.allot(scene, tolerance)
  for frame, outcome in survey.outcomes {
    lookalikes = survey.lookalikes.filter(finding => finding.frame == frame)
    expect (findings_in(outcome) + lookalikes).map(finding => as_grant(finding, scene))
      == (expected.granted + expected.hints).filter(grant => grant.frame == frame)
    expect (outcome is :missing(some(_))) == expected.hints.any(hint => hint.frame == frame)
  }

  free = model.visible_points(scene.sheet).filter(point => not expected.holders.has(point))
  expect survey.regions.map(region => region.touches.map(frame => Int(frame)))
    == model.clusters(free).map(cluster => expected.holders_beside(cluster))
}

test "a frame is exact whenever it can be, and no near match is overlooked" (
  seed: u64,
  tolerance: Percent,
) {
  scene = generators.random_scene(seed)
  for at, outcome in survey_of(scene, tolerance).outcomes {
    visible = model.visible_count(scene.frames[at])
    expect (outcome is :blank) == (visible == 0)
    if visible == 0 { continue }

    fewest = model.fewest_changes_anywhere(scene.frames[at], scene.sheet)
    expect (outcome is :exact(_)) == (fewest == 0)
    expect (outcome is :missing(none)) == (100 * fewest > tolerance * visible)
    if outcome is :exact(findings) { expect findings.all(finding => finding.found.is_exact()) }
    if outcome is :missing(some(closest)) { expect not closest.shares_with.is_empty() }
  }
}

test "each match has the fewest changes that its place allows" (seed: u64, tolerance: Percent) {
  scene = generators.random_scene(seed)
  for finding in placed_in(survey_of(scene, tolerance)) {
    found = finding.found
    sprite = model.flips(scene.frames[finding.frame])[Int(found.flip)]
    expect found.changes.size
      == model.fewest_changes(sprite, scene.sheet, found.area.x, found.area.y)
    expect 100 * found.changes.size <= tolerance * model.visible_count(sprite)
  }
}

test "near matches never displace an exact one" (seed: u64, tolerance: Percent) {
  scene = generators.random_scene(seed)
  placed = placed_in(survey_of(scene, tolerance))
  for exact in placed_in(survey_of(scene, 0)) {
    expect placed.has(exact)
    expect placed.all(other => other.found.is_exact() or other.found.area != exact.found.area)
  }
}

test "each visible pixel is in a match or in a region, and never both" (
  seed: u64,
  tolerance: Percent,
) {
  scene = generators.random_scene(seed)
  survey = survey_of(scene, tolerance)
  arts = placed_in(survey).map(finding => {
    Rect { x, y, .. } = finding.found.area
    model.art_of(
      model.flips(scene.frames[finding.frame])[Int(finding.found.flip)],
      scene.sheet,
      x,
      y,
    )
  })

  var unmatched = 0
  for y, row in scene.sheet {
    for x, color in row {
      if color == 0 or arts.any(art => art.has((x, y))) { continue }
      unmatched += 1
      expect survey.regions.any(region => region.area.has(x, y))
    }
  }

  expect survey.regions.sum(region => Int(region.pixels.size)) == unmatched
}

test "an unedited tile set is in sync, with one match in each cell" (
  seed: u64,
  is_odd: Bool,
  tolerance: Percent,
) {
  side = if is_odd { 7 } else { 6 }
  expect_one_match_in_each_cell(generators.random_tile_set(seed, side), side, tolerance)
}

test "a tile set that repeats its plain tiles is in sync" (
  seed: u64,
  is_odd: Bool,
  tolerance: Percent,
) {
  side = if is_odd { 5 } else { 4 }
  expect_one_match_in_each_cell(generators.random_level(seed, side), side, tolerance)
}

test "a tile set is in sync though a tile also fits across two others" (
  seed: u64,
  is_odd: Bool,
  tolerance: Percent,
) {
  side = if is_odd { 7 } else { 6 }
  expect_one_match_in_each_cell(generators.random_terrain(seed, side), side, tolerance)
}

test "a recolored flat tile doesn't straddle two tiles that have its own color" {
  expect_one_match_in_each_cell(generators.random_tile_set(10866024128054426035, 6), 6, 0)
}

test "unedited sprites are exact, each in its own box, however tightly they're packed" (
  seed: u64,
  tolerance: Percent,
) {
  packing = generators.random_packing(seed)
  survey = survey_of(packing.scene, tolerance)
  expect survey.is_in_sync()
  areas = placed_in(survey).map(finding => finding.found.area)
  expect areas.map(area => (area.x, area.y, Int(area.width), Int(area.height))).sorted()
    == packing.boxes.sorted()
}

test "a frame is found just the same when parts of it are frames too" (seed: u64, share: u8) {
  scene = generators.random_whole_and_parts(seed)
  tolerance = 5 + share % 21
  alone = survey_of(model.Scene { ..scene, frames: [scene.frames[0]] }, tolerance)
  with_parts = survey_of(scene, tolerance)
  expect placed_in(with_parts).filter(finding => finding.frame == 0).map(finding => finding.found)
    == placed_in(alone).map(finding => finding.found)
  expect placed_in(survey_of(scene, 0)).all(exact => placed_in(with_parts).has(exact))
  expect with_parts.regions.size == alone.regions.size
}

test "art that's made of exact sprites has no near match, though the sprites overlap" (
  seed: u64,
  share: u8,
) {
  // A sprite shares at most 2 of its 8 columns, which is within these tolerances.
  survey = survey_of(generators.random_chain(seed, 8), 25 + share % 25)
  expect placed_in(survey).all(finding => finding.found.is_exact())
  expect survey.regions.is_empty()
}

// Where sprites overlap, the speck can take its pixels before a repeat does.
test "a sheet that's in sync no longer is with a speck that it lacks" (
  seed: u64,
  is_chain: Bool,
  is_first: Bool,
  is_wide: Bool,
) {
  var scene = if is_chain {
    generators.random_chain(seed, 8)
  } else {
    generators.random_level(seed, 5)
  }

  if is_chain { scene.frames = [scene.sheet.map(row => copy row[..8])] }
  expect survey_of(scene, 40).is_in_sync()
  scene.frames.insert(if is_first { 0 } else { scene.frames.size }, [
    List.filled(1 + Int(is_wide), 9),
  ])
  expect not survey_of(scene, 40).is_in_sync()
}

test "competing places and frames are settled as the plain rules say" (
  seed: u64,
  tolerance: Percent,
) {
  expect_plain_allotment(generators.random_scene(seed, max_frames: 6), tolerance)
}

test "tiles that can slide are settled as the plain rules say" (seed: u64, share: u8) {
  var scene = generators.random_tile_set(seed, 4)
  scene.sheet[1][1] = 3
  expect_plain_allotment(scene, share % 50)
}

test "places on a plain background are settled as the plain rules say" (seed: u64, share: u8) {
  expect_plain_allotment(generators.random_plain_scene(seed), share % 70)
}

test "frames of a real size are settled as the plain rules say" (seed: u64, share: u8) {
  expect_plain_allotment(generators.random_large_scene(seed), share % 50)
}

test "tightly packed sprites are settled as the plain rules say" (seed: u64, share: u8) {
  expect_plain_allotment(generators.random_edited_packing(seed), share % 50)
}

test "wholes and their parts are settled as the plain rules say" (seed: u64, share: u8) {
  expect_plain_allotment(generators.random_whole_and_parts(seed), share % 50)
}

test "repeated plain tiles are settled as the plain rules say" (seed: u64, share: u8) {
  var scene = generators.random_level(seed, 4)
  scene.sheet[1][1] = 3
  scene.frames.push(scene.frames[0])
  expect_plain_allotment(scene, share % 50)
}

test "sprites in cells with margins are settled as the plain rules say" (seed: u64, share: u8) {
  expect_plain_allotment(generators.random_animation(seed).scene, share % 50)
}

// With a frame gone and a touch-up, some of the repeats that wait still have room afterward.
test "repeats that lie across tiles are settled as the plain rules say" (seed: u64, share: u8) {
  var scene = generators.random_terrain(seed, 6)
  scene.sheet[1][1] = 3
  _ = scene.frames.pop()
  expect_plain_allotment(scene, share % 30)
}
