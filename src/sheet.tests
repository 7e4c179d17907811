import ./fixtures { grid_of }
import ./generators
import ./geometry { Point }
import ./model

test "pixels that meet at a corner are one piece, whatever their colors" {
  sheet = Sheet(grid_of("..1.2/.3..2/4...."))
  expect [(2, 0), (0, 2), (4, 1), (3, 0), (5, 0)].map(((x, y)) => sheet.piece_at(x, y))
    == [1, 1, 2, 0, 0]
  expect sheet.box_of(2) == Rect { x: 4, y: 0, width: 1, height: 2 }
}

test "the pieces are the model's clusters" (seed: u64) {
  picture = generators.random_scene(seed).sheet
  sheet = Sheet(grid_of(model.sketch(picture)))
  for at, cluster in model.clusters(model.visible_points(picture)) {
    expect cluster.all(((x, y)) => sheet.piece_at(x, y) == at + 1)
    expect sheet.box_of(PieceId(at + 1)) == geometry.bounds(cluster.map(((x, y)) => Point { x, y }))
  }
}
