import ./fixtures { holder_of, sheet_of }
import ./generators
import ./model

test "an area's counts are right, even past the sheet's edges" {
  sheet = sheet_of("11.2/1322/..24")
  var coverage = Coverage(sheet.picture)
  coverage.hold(holder_of(Rect { x: 1, y: 0, width: 2, height: 2 }, 0))
  index = SheetIndex(sheet, coverage)
  area = Rect { x: each(-2..6), y: each(-2..5), width: each(1, 2, 7), height: each(1, 3) }

  var visible = 0, free = 0, detail = 0
  for y in area.y..area.y + area.height {
    for x in area.x..area.x + area.width {
      visible += Int(sheet.picture.at(x, y) is not none)
      free += Int(coverage.is_free(x, y))
      detail += Int(area.has(x + 1, y) and sheet.picture.at(x, y) != sheet.picture.at(x + 1, y))
      detail += Int(area.has(x, y + 1) and sheet.picture.at(x, y) != sheet.picture.at(x, y + 1))
      slot = index.slot_at(x, y)
      expect sheet.picture.at(x, y) == if slot == 0 { none } else { some(index.color(slot)) }
    }
  }

  expect (index.visible_count(area), index.free_count(area), index.detail(area))
    == (visible, free, detail)
}

test "a piece's pixels in an area are never overestimated" (seed: u64, numbers: [u8; 4]) {
  sheet = sheet_of(model.sketch(generators.random_scene(seed).sheet))
  area = Rect {
    x: Int(numbers[0] % 10) - 2,
    y: Int(numbers[1] % 8) - 2,
    width: numbers[2] % 9,
    height: numbers[3] % 9,
  }

  coverage = Coverage(sheet.picture)
  index = SheetIndex(sheet, coverage)
  for at in 0..sheet.boxes.size {
    piece = PieceId(at + 1)
    count = coverage.free_points(area).count(point => sheet.piece_at(point.x, point.y) == piece)
    expect index.least_of(piece, area) <= count
    if area.encloses(sheet.box_of(piece)) { expect index.least_of(piece, area) == count }
  }
}
