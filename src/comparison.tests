import ./fixtures { frame_of, sheet_of }

fn changes(frame: Str, sheet: Str, x: Int = 0, flip: Flip = :unflipped) -> List<(Int, Int)> {
  found = compare(frame_of(frame), sheet_of(sheet), Placement { x, y: 0, flip })
  found.changes.map(point => (point.x, point.y))
}

test "a trimmed, flipped and recolored frame is exact" {
  placement = Placement { x: 1, y: 0, flip: :horizontal }
  found = compare(frame_of("..../.112/.3../...."), sheet_of("9122/9..3"), placement)
  expect found.is_exact()
  expect found.area == Rect { x: 1, y: 0, width: 3, height: 2 }
  expect found.recoloring.colors == Map.of_pairs([(u32(1), u32(2)), (2, 1), (3, 3)])
}

test "two colors collapsing into one is an edit" {
  expect changes("112/112", "555/555") == [(2, 0), (2, 1)]
}

test "one color splitting into two is an edit" { expect changes("111", "565") == [(1, 0)] }

test "transparency is never exchanged with a color" {
  expect changes("1.1", "121") == [(1, 0)]
  expect changes("121", "1.1") == [(1, 0)]
  expect changes("1.1", ".1.") == [(0, 0), (1, 0), (2, 0)]
}

test "a pixel beyond the sheet's edge is missing from the sheet" {
  expect changes("123", "23", x: -1) == [(-1, 0)]
}

test "a piece that reaches into the box is a neighbor, and no change" {
  found = compare(frame_of("1../1../111"), sheet_of("1.22/1.../111."), Placement {
    x: 0,
    y: 0,
    flip: :unflipped,
  })

  expect found.is_exact() and found.neighbors == Set.of([Point { x: 2, y: 0 }])
}

test "a piece that's wholly inside the box is a change" {
  expect changes("1../1../111", "1.2./1.../111.") == [(2, 0)]
}

test "a piece that touches the sprite is a change, even if they meet outside the box" {
  expect changes("1../1../111", "1.22/1..2/1112") == [(2, 0)]
}

test "a placement lays the flipped frame on the sheet, and shows nothing beyond its box" {
  frame = frame_of("..../.12./.3../....")
  placement = Placement { x: -1, y: 5, flip: :horizontal }
  rows = List.filled_by(4, y => List.filled_by(4, x => {
    Int(placement.frame_pixel(Point { x: x - 2, y: y + 4 }, frame) else 0)
  }))

  expect rows == [[0, 0, 0, 0], [0, 2, 1, 0], [0, 0, 3, 0], [0, 0, 0, 0]]
}
