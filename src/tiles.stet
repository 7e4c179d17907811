// Knows the sheet's tiles, which are the exact places that are on their own frames' grids. One
// counts whether or not it's ever listed.
import ./cells { CellGrid }
import ./comparison { Placement }
import ./coverage { FrameId }
import ./frame { Frame }
import ./geometry { Flip, Rect }
import ./ranking { Candidate }
import ./sheet_index { SheetIndex }

data Tile { frame: FrameId, placement: Placement }

// The search finds every exact place of a detailed frame. It keeps only one doubtful place of a
// plain frame, so that frame's cells are compared as they're asked about.
pub type Tiles {
  frames: [Frame],
  by_cell: Map<Rect, List<Tile>> = Map(),
  cell_grids: Set<CellGrid> = Set(),
  plain: List<FrameId> = [],
  is_exact: Map<Tile, Bool> = Map(),  // for the cells of plain frames that have been compared
}

pub fn Tiles.new(frames: [Frame]) -> Tiles { Tiles { frames } }

// The places are what the search found while nothing was taken.
pub fn Tiles.add(edit self, frame: FrameId, places: [Candidate]) {
  if places.any(candidate => candidate.is_doubtful) {
    @plain.push(frame)
    return
  }

  for Candidate { placement, .. } in places {
    cell = @frames[frame].cell_at(placement.flip, placement.x, placement.y) else continue
    @by_cell.get_or_insert(cell, []).push(Tile { frame, placement })
    @cell_grids.add(CellGrid { width: cell.width, height: cell.height })
  }
}

// The frame's pixels at this place include some but not all of a tile.
pub fn Tiles.is_any_cut_by(
  edit self,
  frame: Frame,
  placement: Placement,
  index: SheetIndex,
) -> Bool {
  @is_known_tile_cut_by(frame, placement) or @is_plain_tile_cut_by(frame, placement, index)
}

fn Tiles.is_known_tile_cut_by(self, frame: Frame, placement: Placement) -> Bool {
  @cell_grids.any(cell_grid => cell_grid.cells_under(placement.area(frame)).any(cell => {
    tiles = @by_cell.get(cell) else return false
    tiles.any(tile => @is_cut(tile, frame, placement))
  }))
}

fn Tiles.is_plain_tile_cut_by(
  edit self,
  frame: Frame,
  placement: Placement,
  index: SheetIndex,
) -> Bool {
  for id in @plain {
    plain = @frames[id]
    cell_grid = plain.cell_grid() else continue
    for cell in cell_grid.cells_under(placement.area(frame)) {
      for flip in Flip.all {
        tile = Tile { frame: id, placement: Placement.in_cell(cell, plain, flip) }
        if may_be_exact(plain, tile.placement.area(plain), index)
            and @is_cut(tile, frame, placement)
            and @is_exact.get_or_insert_by(tile, () => {
              comparison.compare(plain, index.sheet, tile.placement).is_exact()
            }) {
          return true
        }
      }
    }
  }

  false
}

// Only neighbors can give an exact place more art or more detail than its frame has.
fn may_be_exact(frame: Frame, area: Rect, index: SheetIndex) -> Bool {
  spare = index.visible_count(area) - frame.visible_count
  detail = index.detail(area)
  (spare == 0 and detail == frame.detail) or (spare > 0 and detail >= frame.detail)
}

fn Tiles.is_cut(self, tile: Tile, frame: Frame, placement: Placement) -> Bool {
  source = @frames[tile.frame]
  area = tile.placement.area(source)
  overlap = area.intersection(placement.area(frame))
  overlap.any(point => tile.placement.shows(point, source) and placement.shows(point, frame))
    and area.any(point => tile.placement.shows(point, source) and not placement.shows(point, frame))
}
