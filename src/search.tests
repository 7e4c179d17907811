import ./fixtures { frame_of, grid_of }
import ./grid { Grid }
import ./model

fn found(frame: Str, sheet: Str, allowance: Size = 0) -> List<Candidate> {
  picture = grid_of(sheet)
  find(frame_of(frame), SheetIndex(picture, Coverage(picture)), Coverage(picture), allowance)
}

fn places(candidates: [Candidate]) -> List<(Int, Int, Flip)> {
  candidates.map(
    candidate => (candidate.placement.x, candidate.placement.y, candidate.placement.flip)
  )
}

test "a frame is found under each flip" {
  expect places(found("112/3..", "112.211.3.....3/3.....3.112.211"))
    == [(0, 0, :unflipped), (4, 0, :horizontal), (8, 0, :vertical), (12, 0, :both)]
}

test "a flip is a better explanation than a recoloring" {
  expect places(found("12", "21"))[0] == (0, 0, :horizontal)
}

test "the allowance is the most pixels that may differ" {
  expect found("1122/3344", "1192/33.4", allowance: 1).is_empty()
  expect found("1122/3344", "1192/33.4", allowance: 2)[0].change_count == 2
}

test "a near match may overhang the sheet's edge" {
  expect places(found("5../112/3.4", "112/3.4", allowance: 1)) == [(0, -1, :unflipped)]
}

test "a speck has just one candidate inside other art, in its own color if possible" {
  candidates = found("3", "1234")
  expect places(candidates) == [(2, 0, :unflipped)] and candidates[0].is_doubtful
}

test "a speck that stands alone comes first" {
  expect places(found("3", "123.4"))[0] == (4, 0, :unflipped)
}

test "pixels that another frame holds count against the allowance" {
  sheet = grid_of("112/3.4")
  var coverage = Coverage(sheet)
  coverage.hold(geometry.Rect { x: 0, y: 0, width: 1, height: 1 }, 0)
  expect find(frame_of("112/3.4"), SheetIndex(sheet, coverage), coverage, 0).is_empty()
  expect places(find(frame_of("112/3.4"), SheetIndex(sheet, coverage), coverage, 1))
    == [(0, 0, :unflipped)]
}

// The plain search, which compares every place and flip in full.
fn plain_find(frame: Frame, sheet: Grid, coverage: Coverage, allowance: Size) -> List<Candidate> {
  var candidates = List<Candidate>(), best_doubtful: Candidate? = none
  for flip in Flip.all {
    for y in 1 - frame.box.height..sheet.height() {
      for x in 1 - frame.box.width..sheet.width {
        placement = Placement { x, y, flip }
        found = comparison.compare(frame, sheet, placement)
        candidate = Candidate {
          placement,
          change_count: found.changes.size,
          swap_count: found.recoloring.swaps().size,
          is_doubtful: frame.detail - 4 * found.changes.size < 6
            and not is_alone(found.area, sheet),
        }

        if not candidate.fits(frame, coverage, allowance) { continue }
        if not candidate.is_doubtful {
          candidates.push(candidate)
        } else if not (best_doubtful is some(best) and best.rank(frame) < candidate.rank(frame)) {
          best_doubtful = candidate
        }
      }
    }
  }

  if best_doubtful is some(best) { candidates.push(best) }
  candidates.sorted_by(candidate => candidate.rank(frame))
}

fn is_alone(area: Rect, sheet: Grid) -> Bool {
  for y in area.y - 1..=area.y + area.height {
    for x in area.x - 1..=area.x + area.width {
      if not area.has(x, y) and sheet.at(x, y) is not none { return false }
    }
  }

  true
}

test "the search finds just what the plain one does" (
  seed: u64,
  share: u8,
  taken: [u8; 4],
  is_index_stale: Bool,
) {
  scene = model.random_scene(seed)
  sheet = grid_of(model.sketch(scene.sheet))
  var coverage = Coverage(sheet)
  coverage.hold(
    Rect { x: taken[0] % 8, y: taken[1] % 6, width: taken[2] % 4, height: taken[3] % 4 },
    0,
  )
  index = SheetIndex(sheet, if is_index_stale { Coverage(sheet) } else { coverage })
  for picture in scene.frames {
    frame = frame_of(model.sketch(picture))
    if frame.is_blank() { continue }
    allowance = Int(share) % frame.visible_count
    expected = plain_find(frame, sheet, coverage, allowance)
    expect find(frame, index, coverage, allowance) == expected
    expect find(frame, index, coverage, allowance, wants_doubtful: false)
      == expected.filter(candidate => not candidate.is_doubtful)
  }
}
