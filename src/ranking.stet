// Judges a place that the search has scored: how it ranks, and whether it fits beside the matches
// that already hold pixels.
import ./comparison { Placement }
import ./coverage { Coverage, Holder, HolderId }
import ./frame { Frame }
import ./geometry { Rect }
import ./grid { Grid }
import ./sheet { Sheet }

// With less detail than this, a recolored frame turns up by chance inside other art.
const min_detail = 6

// A changed pixel can add or remove detail on each of its sides.
pub const sides = 4

pub data Candidate {
  placement: Placement,
  change_count: Size,
  swap_count: Size,
  is_doubtful: Bool,  // it may be a coincidence: it has little detail, and art touches its box
  lacks_own_cell: Bool,
}

// A lower rank is better, and an earlier field counts for more.
pub data Rank {
  is_doubtful: Bool,

  // Ranks of different frames compare too: a large frame beats a small one that fits inside it, but
  // only if the extra pixels mostly agree.
  changed_less_agreeing: Int,

  // Plain ground or sky also fits partway into the tile beside it, so this goes before the swaps.
  lacks_own_cell: Bool,
  swap_count: Int,
  flip_order: Int,
  y: Int,
  x: Int,
}

Rank is Ordered

pub fn Candidate.rank(self, frame: Frame) -> Rank {
  agreeing = frame.visible_count - @change_count
  Rank {
    is_doubtful: @is_doubtful,
    changed_less_agreeing: @change_count - agreeing,
    lacks_own_cell: @lacks_own_cell,
    swap_count: @swap_count,
    flip_order: Int(@placement.flip),
    y: @placement.y,
    x: @placement.x,
  }
}

// Only their positions can rank such candidates apart.
pub fn Candidate.is_as_close_as(self, other: Candidate) -> Bool {
  @change_count == other.change_count
    and @lacks_own_cell == other.lacks_own_cell
    and @swap_count == other.swap_count
    and @placement.flip == other.placement.flip
}

pub fn has_little_detail(frame: Frame) -> Bool { frame.detail < min_detail }

// Returns how many pixels can change with enough detail sure to be left. It's negative if the frame
// has too little to start with.
pub fn spare_changes(frame: Frame) -> Int { (frame.detail - min_detail).floor_div(sides) }

// Returns the matches that already hold the sheet's pixels under this frame's, once for each pixel.
pub fn holders_under(frame: Frame, placement: Placement, coverage: Coverage) -> List<HolderId> {
  claim every sheet: Grid { result.is_empty() or not coverage.is_untouched(sheet) }

  var holders = List<HolderId>()
  for y in 0..frame.box.height {
    for x in 0..frame.box.width {
      holder = coverage.holder(placement.x + x, placement.y + y) else continue
      if frame.at(placement.flip, x, y) is not none { holders.push(holder) }
    }
  }

  holders
}

// Pixels that another match holds count against the allowance, as changed ones do. Those of its
// parts don't, so long as the candidate explains some art that nothing else does.
pub fn Candidate.fits(
  self,
  frame: Frame,
  sheet: Sheet,
  coverage: Coverage,
  allowance: Int,
) -> Bool {
  holders = holders_under(frame, @placement, coverage)
  if @change_count + holders.size <= allowance { return true }

  area = @placement.area(frame)
  contested = holders.count(holder => not is_part(coverage.holders[holder], frame, area))
  @change_count + contested <= allowance and @has_free_unchanged_pixel(frame, sheet, coverage)
}

// A part is the exact match of a smaller frame, wholly inside this frame's area.
pub fn is_part(holder: Holder, frame: Frame, area: Rect) -> Bool {
  holder.is_exact and holder.size < frame.visible_count and area.encloses(holder.area)
}

fn Candidate.has_free_unchanged_pixel(
  self,
  frame: Frame,
  sheet: Sheet,
  coverage: Coverage,
) -> Bool {
  found = comparison.compare(frame, sheet, @placement)
  changes = Set.of(found.changes)
  coverage.free_points(found.area)
    .any(point => not changes.has(point) and not found.neighbors.has(point))
}
