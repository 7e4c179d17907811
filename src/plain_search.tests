// The search with no shortcuts, which compares every place and flip in full.
import ./comparison { Match, Placement }
import ./coverage { Coverage }
import ./frame { Frame }
import ./geometry { Flip, Point, Rect }
import ./ranking { Candidate }
import ./sheet { Sheet }

// Returns a candidate for every placement that overlaps the sheet, however poor it is.
pub fn every_place(frame: Frame, sheet: Sheet) -> List<Candidate> {
  var places = List<Candidate>()
  for flip in Flip.all {
    for y in 1 - frame.box.height..sheet.picture.height() {
      for x in 1 - frame.box.width..sheet.picture.width {
        placement = Placement { x, y, flip }
        found = comparison.compare(frame, sheet, placement)
        places.push(Candidate {
          placement,
          change_count: found.changes.size,
          swap_count: found.recoloring.swaps().size,
          is_doubtful: frame.detail - 4 * found.changes.size < 6
            and not is_box_isolated(found.area, sheet),
          lacks_own_cell: lacks_own_cell(frame, sheet, found),
        })
      }
    }
  }

  places
}

pub fn lacks_own_cell(frame: Frame, sheet: Sheet, found: Match) -> Bool {
  placement = Placement { x: found.area.x, y: found.area.y, flip: found.flip }
  not (is_on_grid(frame, placement) and has_cell_to_itself(frame, sheet, found.area))
    and not is_box_isolated(found.area, sheet)
}

fn has_cell_to_itself(frame: Frame, sheet: Sheet, area: Rect) -> Bool {
  (width, height) = (frame.picture.width, frame.picture.height())
  (left, top) = (area.x.floor_div(width) * width, area.y.floor_div(height) * height)
  has_no_other_art(Rect { x: left, y: top, width, height }, area, sheet)
}

// In a grid of flipped frames, the match's corner would be the same pixel of the frame's file.
pub fn is_on_grid(frame: Frame, placement: Placement) -> Bool {
  (width, height) = (frame.picture.width, frame.picture.height())
  (x, y) = (placement.x.floor_mod(width), placement.y.floor_mod(height))
  in_cell = Point {
    x: if placement.flip.mirrors_x { width - 1 - x } else { x },
    y: if placement.flip.mirrors_y { height - 1 - y } else { y },
  }

  frame.visible_count >= 16 and in_cell == frame.source_of(placement.flip, 0, 0)
}

pub fn is_box_isolated(area: Rect, sheet: Sheet) -> Bool {
  around = Rect { x: area.x - 1, y: area.y - 1, width: area.width + 2, height: area.height + 2 }
  has_no_other_art(around, area, sheet)
}

fn has_no_other_art(around: Rect, area: Rect, sheet: Sheet) -> Bool {
  for y in around.y..around.y + around.height {
    for x in around.x..around.x + around.width {
      if not area.has(x, y) and sheet.picture.at(x, y) is not none { return false }
    }
  }

  true
}

// Returns the places that fit, best first, up to the first doubtful one.
pub fn find(
  places: [Candidate],
  frame: Frame,
  sheet: Sheet,
  coverage: Coverage,
  allowance: Size,
) -> List<Candidate> {
  var fitting = places
    .filter(
      place => place.change_count <= allowance and place.fits(frame, sheet, coverage, allowance)
    )
    .sorted_by(place => place.rank(frame))
  if fitting.find_where(place => place.is_doubtful) is some(at) { fitting.truncate(at + 1) }
  fitting
}
