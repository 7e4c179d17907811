// The finished sheet, with its art divided into pieces.
import ./coverage { Coverage, Region }
import ./geometry { Point, Rect }
import ./grid { Grid }
import ./totals { total }

// A piece is a set of visible pixels that are joined by their sides or corners. The pieces are
// numbered from 1, and 0 stands for a transparent pixel.
pub type PieceId = u32

pub type Sheet {
  pub readonly picture: Grid,
  pub readonly boxes: List<Rect>,  // for each piece, the smallest that has all of it
  piece_ids: List<PieceId>,
  pub readonly pieces: ProofOnly<List<Region>>,
}
  claim @piece_ids.size == @picture.width * @picture.height() and @boxes.size == @pieces.size
  claim every y: Int {
    every x: Int {
      (@piece(x, y) == 0) == (@picture.pixel(x, y) is none) and @piece(x, y) <= @boxes.size
    }
  }

  // A piece's pixels are joined.
  claim every at, piece in @pieces {
    piece.is_consistent() and @boxes[at] == piece.area and every point: Point {
      piece.pixels.has(point) == (@piece(point.x, point.y) == at + 1)
    }
  }

  // Two pieces never touch.
  claim every a: Point {
    every b: Point {
      @piece(a.x, a.y) == @piece(b.x, b.y)
        or @piece(a.x, a.y) == 0
        or @piece(b.x, b.y) == 0
        or not a.meets(b)
    }
  }

pub fn Sheet.new(take picture: Grid) -> Sheet {
  claim identical(result.picture, old picture)

  // While no art has a source, each piece is a region.
  pieces = Coverage(picture).free_regions()
  piece_ids = number_pixels(picture, pieces)
  prove every y in 0..picture.height() {
    every x in 0..picture.width {
      (id_at(piece_ids, picture, x, y) == 0) == (picture.pixel(x, y) is none)
    }
  } by {
    spec id = id_at(piece_ids, picture, x, y)
    prove id == 0 or pieces[id - 1].pixels.has(Point { x, y })
  }

  Sheet { boxes: pieces.map(piece => piece.area), piece_ids, picture, pieces: proof_only(pieces) }
}

fn number_pixels(picture: Grid, pieces: [Region]) -> List<PieceId> {
  proved require coverage.are_apart(pieces)
  proved require every piece in pieces {
    every point in piece.pixels { picture.has(point.x, point.y) }
  }

  claim result.size == picture.width * picture.height()
  claim every point: Point { id_at(result, picture, point.x, point.y) <= pieces.size }
  claim every at, piece in pieces {
    every point: Point {
      piece.pixels.has(point) == (id_at(result, picture, point.x, point.y) == at + 1)
    }
  }

  var ids = List.filled(picture.width * picture.height(), PieceId(0))
  for at, piece in pieces {
    for count, pixel in piece.pixels {
      invariant every point: Point { id_at(ids, picture, point.x, point.y) <= at + 1 }
      invariant every point: Point {
        piece.pixels[..count].has(point) == (id_at(ids, picture, point.x, point.y) == at + 1)
      }

      invariant every earlier, done in pieces[..at] {
        every point: Point {
          done.pixels.has(point) == (id_at(ids, picture, point.x, point.y) == earlier + 1)
        }
      }

      ids[pixel.y * picture.width + pixel.x] = PieceId(at + 1)
    }
  }

  ids
}

spec fn id_at(ids: [PieceId], picture: Grid, x: Int, y: Int) -> PieceId {
  if 0 <= x < picture.width and 0 <= y < picture.height() {
    ids.get(y * picture.width + x) else 0
  } else {
    0
  }
}

pub inline fn Sheet.piece_at(self, x: Int, y: Int) -> PieceId {
  claim result == @piece(x, y)

  if @picture.has(x, y) { @piece_ids[y * @picture.width + x] } else { 0 }
}

// The same for proofs.
pub spec fn Sheet.piece(self, x: Int, y: Int) -> PieceId { id_at(@piece_ids, @picture, x, y) }

pub fn Sheet.box_of(self, piece: PieceId) -> Rect { @boxes[piece - 1] }

pub fn Sheet.has_part_outside(self, piece: PieceId, area: Rect) -> Bool {
  claim result == @reaches_outside(piece, area)

  not area.encloses(@box_of(piece))
}

pub spec fn Sheet.reaches_outside(self, piece: PieceId, area: Rect) -> Bool {
  any point: Point { @piece(point.x, point.y) == piece and not area.covers(point) }
}

// How many of the piece's pixels are in the rectangle.
pub spec fn Sheet.count_in(self, piece: Int, left: Int, top: Int, width: Int, height: Int) -> Int {
  total(left, top, width, height, (x, y) => Int(@piece(x, y) == piece))
}
