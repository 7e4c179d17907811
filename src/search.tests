import ./fixtures { frame_of, holder_of, sheet_of }
import ./generators
import ./model
import ./plain_search

fn found(frame: Str, sheet: Str, allowance: Size = 0) -> List<Candidate> {
  coverage = Coverage(sheet_of(sheet).picture)
  find(frame_of(frame), SheetIndex(sheet_of(sheet), coverage), coverage, allowance)
}

fn places(candidates: [Candidate]) -> List<(Int, Int, Flip)> {
  candidates.map(
    candidate => (candidate.placement.x, candidate.placement.y, candidate.placement.flip)
  )
}

test "a frame is found under each flip" {
  expect places(found("112/3..", "112.211.3.....3/3.....3.112.211"))
    == [(0, 0, :unflipped), (4, 0, :horizontal), (8, 0, :vertical), (12, 0, :both)]
}

test "a flip is a better explanation than a recoloring" {
  expect places(found("12", "21"))[0] == (0, 0, :horizontal)
}

test "the allowance is the most pixels that may differ" {
  expect found("1122/3344", "1192/33.4", allowance: 1).is_empty()
  expect found("1122/3344", "1192/33.4", allowance: 2)[0].change_count == 2
}

test "a near match may overhang the sheet's edge" {
  expect places(found("5../112/3.4", "112/3.4", allowance: 1)) == [(0, -1, :unflipped)]
}

test "a speck has just one candidate inside other art, in its own color if possible" {
  candidates = found("3", "1234")
  expect places(candidates) == [(2, 0, :unflipped)] and candidates[0].is_doubtful
}

test "a speck that stands alone comes first" {
  expect places(found("3", "123.4"))[0] == (4, 0, :unflipped)
}

test "pixels that another frame holds count against the allowance" {
  sheet = sheet_of("112/3.4")
  var coverage = Coverage(sheet.picture)
  coverage.hold(holder_of(geometry.Rect { x: 0, y: 0, width: 1, height: 1 }, 0))
  expect find(frame_of("112/3.4"), SheetIndex(sheet, coverage), coverage, 0).is_empty()
  expect places(find(frame_of("112/3.4"), SheetIndex(sheet, coverage), coverage, 1))
    == [(0, 0, :unflipped)]
}

test "a search that resumes lower down still prefers the first of two flat places" {
  sheet = sheet_of("211/211/345/211/211")
  lost = Candidate {
    placement: Placement { x: 0, y: 2, flip: :unflipped },
    change_count: 0,
    swap_count: 0,
    is_doubtful: true,
    lacks_own_cell: false,
  }

  next = find_after(
    lost,
    frame_of("11/11"),
    SheetIndex(sheet, Coverage(sheet.picture)),
    Coverage(sheet.picture),
    0,
  )
  expect next?.placement == Placement { x: 1, y: 0, flip: :unflipped }
}

test "the search finds just what the plain one does" (
  seed: u64,
  share: u8,
  taken: [u8; 4],
  is_exact: Bool,
  is_index_stale: Bool,
) {
  scene = generators.random_scene(seed)
  sheet = sheet_of(model.sketch(scene.sheet))
  var coverage = Coverage(sheet.picture)
  coverage.hold(
    holder_of(
      Rect { x: taken[0] % 8, y: taken[1] % 6, width: taken[2] % 4, height: taken[3] % 4 },
      0,
      is_exact,
    )
  )
  index = SheetIndex(sheet, if is_index_stale { Coverage(sheet.picture) } else { coverage })
  for picture in scene.frames {
    frame = frame_of(model.sketch(picture))
    if frame.is_blank() { continue }
    allowance = Int(share) % frame.visible_count
    expected =
      plain_search.find(plain_search.every_place(frame, sheet), frame, sheet, coverage, allowance)
    expect find(frame, index, coverage, allowance) == expected
    expect find(frame, index, coverage, allowance, wants_doubtful: false)
      == expected.filter(candidate => not candidate.is_doubtful)
  }
}

// A shortcut that overestimates the changes shows only where a place just fits, so the allowances
// are the best places' own counts, and one less.
test "the search's shortcuts lose nothing on frames of a real size" (
  seed: u64,
  taken: [u8; 4],
  is_exact: Bool,
) {
  scene = generators.random_large_scene(seed)
  sheet = sheet_of(model.sketch(scene.sheet))
  frame = frame_of(model.sketch(scene.frames[0]))
  var coverage = Coverage(sheet.picture)
  coverage.hold(
    holder_of(
      Rect { x: taken[0] % 30, y: taken[1] % 20, width: taken[2] % 6, height: taken[3] % 6 },
      0,
      is_exact,
    )
  )

  places = plain_search.every_place(frame, sheet)
  counts = Set.of(places.map(place => Int(place.change_count))).keys().sorted().first_items(3)
  for allowance in Set.of([0, frame.visible_count / 4, counts[0] - 1] + counts) {
    if not 0 <= allowance < frame.visible_count { continue }
    for held in [Coverage(sheet.picture), coverage] {
      expect find(frame, SheetIndex(sheet, held), held, allowance)
        == plain_search.find(places, frame, sheet, held, allowance)
    }
  }
}
