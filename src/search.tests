import ./fixtures { frame_of, grid_of }

fn found(frame: Str, sheet: Str, allowance: Size = 0) -> List<Candidate> {
  picture = grid_of(sheet)
  find(frame_of(frame), picture, Coverage(picture), allowance)
}

fn places(candidates: [Candidate]) -> List<(Int, Int, Flip)> {
  candidates.map(
    candidate => (candidate.placement.x, candidate.placement.y, candidate.placement.flip)
  )
}

test "a frame is found under each flip" {
  expect places(found("112/3..", "112.211.3.....3/3.....3.112.211"))
    == [(0, 0, :unflipped), (4, 0, :horizontal), (8, 0, :vertical), (12, 0, :both)]
}

test "a flip is a better explanation than a recoloring" {
  expect places(found("12", "21"))[0] == (0, 0, :horizontal)
}

test "the allowance is the most pixels that may differ" {
  expect found("1122/3344", "1192/33.4", allowance: 1).is_empty()
  expect found("1122/3344", "1192/33.4", allowance: 2)[0].change_count == 2
}

test "a near match may overhang the sheet's edge" {
  expect places(found("5../112/3.4", "112/3.4", allowance: 1)) == [(0, -1, :unflipped)]
}

test "a speck has just one candidate inside other art, in its own color if possible" {
  candidates = found("3", "1234")
  expect places(candidates) == [(2, 0, :unflipped)] and candidates[0].is_doubtful
}

test "a speck that stands alone comes first" {
  expect places(found("3", "123.4"))[0] == (4, 0, :unflipped)
}

test "pixels that another frame holds count against the allowance" {
  sheet = grid_of("112/3.4")
  var coverage = Coverage(sheet)
  coverage.hold(geometry.Rect { x: 0, y: 0, width: 1, height: 1 }, 0)
  expect find(frame_of("112/3.4"), sheet, coverage, 0).is_empty()
  expect places(find(frame_of("112/3.4"), sheet, coverage, 1)) == [(0, 0, :unflipped)]
}
