import ./fixtures { frame_of, grid_of }

fn changes(frame: Str, sheet: Str, x: Int = 0, flip: Flip = :unflipped) -> List<(Int, Int)> {
  found = compare(frame_of(frame), grid_of(sheet), Placement { x, y: 0, flip })
  found.changes.map(point => (point.x, point.y))
}

test "a trimmed, flipped and recolored frame is exact" {
  placement = Placement { x: 1, y: 0, flip: :horizontal }
  found = compare(frame_of("..../.112/.3../...."), grid_of("9122/9..3"), placement)
  expect found.is_exact()
  expect found.area == Rect { x: 1, y: 0, width: 3, height: 2 }
  expect found.recoloring.colors == Map.of_pairs([(u32(1), u32(2)), (2, 1), (3, 3)])
}

test "two colors collapsing into one is an edit" {
  expect changes("112/112", "555/555") == [(2, 0), (2, 1)]
}

test "one color splitting into two is an edit" { expect changes("111", "565") == [(1, 0)] }

test "transparency is never exchanged with a color" {
  expect changes("1.1", "121") == [(1, 0)]
  expect changes("121", "1.1") == [(1, 0)]
  expect changes("1.1", ".1.") == [(0, 0), (1, 0), (2, 0)]
}

test "a pixel beyond the sheet's edge is missing from the sheet" {
  expect changes("123", "23", x: -1) == [(-1, 0)]
}
