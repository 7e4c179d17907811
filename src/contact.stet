// The four rules about whether a place touches other art. They go by its box, its cell, its visible
// pixels and one pixel, and don't always agree. A neighbor that reaches into the box touches the
// box, but not the sprite.
import ./comparison { Match, Placement }
import ./frame { Frame }
import ./geometry { Point, Rect }
import ./sheet { Sheet }
import ./sheet_index { SheetIndex }

// No art outside the box meets it at a side or a corner. Such a place is no coincidence.
pub inline fn is_box_isolated(box: Rect, index: SheetIndex) -> Bool {
  index.visible_count(box.grown(1)) == index.visible_count(box)
}

// The box isn't isolated, and doesn't have a cell of the frame's grid to itself, so it loses a tie.
// A figure is on the grid inside a hatted one too, but there the hat is in its cell.
pub fn lacks_own_cell(frame: Frame, placement: Placement, index: SheetIndex) -> Bool {
  box = placement.area(frame)
  if is_box_isolated(box, index) { return false }
  cell = frame.cell_at(placement.flip, placement.x, placement.y) else return true
  index.visible_count(cell) > index.visible_count(box)
}

// Art that isn't under the frame's visible pixels meets one of them. This is asked of repeats.
pub fn sprite_meets_other_art(frame: Frame, placement: Placement, sheet: Sheet) -> Bool {
  placement.area(frame).any(point => {
    placement.shows(point, frame)
      and meets_art(point, sheet, other => not placement.shows(other, frame))
  })
}

// Art that isn't part of the match meets this point. This is asked of the pixels to be carried.
pub fn pixel_meets_other_art(point: Point, found: Match, sheet: Sheet) -> Bool {
  meets_art(point, sheet, other => not found.has(other))
}

// Some of the art that counts is at the point, or meets it at a side or a corner.
fn meets_art(point: Point, sheet: Sheet, counts: fn(Point) -> Bool) -> Bool {
  Rect { x: point.x - 1, y: point.y - 1, width: 3, height: 3 }.any(other => {
    sheet.picture.at(other.x, other.y) is not none and counts(other)
  })
}
