// The finished sheet, with its art divided into pieces.
import ./coverage { Coverage }
import ./geometry { Point, Rect }
import ./grid { Grid }

// A piece is a set of visible pixels that are joined by their sides or corners. The pieces are
// numbered from 1, and 0 stands for a transparent pixel.
pub type PieceId = u32

pub type Sheet { pub readonly picture: Grid, piece_ids: List<PieceId>, boxes: List<Rect> }

pub fn Sheet.new(take picture: Grid) -> Sheet {
  // While no art has a source, each piece is a region.
  pieces = Coverage(picture).free_regions()
  var piece_ids = List.filled(picture.width * picture.height(), PieceId(0))
  for at, piece in pieces {
    for point in piece.pixels {
      piece_ids[point.y * picture.width + point.x] = PieceId(at + 1)
    }
  }

  Sheet { picture, piece_ids, boxes: pieces.map(piece => piece.area) }
}

// The same as `piece_at`, for proofs.
pub spec fn Sheet.piece(self, x: Int, y: Int) -> PieceId {
  if 0 <= x < @picture.width and 0 <= y < @picture.height() {
    @piece_ids.get(y * @picture.width + x) else 0
  } else {
    0
  }
}

pub inline fn Sheet.piece_at(self, x: Int, y: Int) -> PieceId {
  claim result == @piece(x, y)

  if @picture.has(x, y) { @piece_ids[y * @picture.width + x] } else { 0 }
}

pub fn Sheet.piece_count(self) -> Size { @boxes.size }

pub fn Sheet.box_of(self, piece: PieceId) -> Rect { @boxes[piece - 1] }

pub spec fn Sheet.reaches_outside(self, piece: PieceId, area: Rect) -> Bool {
  any point: Point { @piece(point.x, point.y) == piece and not area.covers(point) }
}
