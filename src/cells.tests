const two_by_three = CellGrid { width: 2, height: 3 }

test "a cell starts only at a multiple of its size, even outside the sheet" {
  expect two_by_three.cell_from(-2, 3) == Rect { x: -2, y: 3, width: 2, height: 3 }
  expect two_by_three.cell_from(each(-1, 1), 3) is none and two_by_three.cell_from(2, 2) is none
}

test "the cells under an area are those that overlap it, in reading order" {
  area = Rect { x: each(0..4), y: each(0..4), width: each(1..5), height: each(1..5) }
  all_cells = List.filled_by(16, at => Rect { x: at % 4 * 2, y: at / 4 * 3, width: 2, height: 3 })
  expect two_by_three.cells_under(area).list()
    == all_cells.filter(cell => cell.any(point => area.has(point.x, point.y)))
}
