// Finds the repeats, or further exact places, of a frame with little detail. The search leaves them
// out, since such a frame can match almost anywhere.
import ./comparison { Placement, is_exact_at }
import ./contact
import ./coverage { Coverage }
import ./frame { Frame }
import ./geometry { Flip, Rect }
import ./ranking { Candidate }
import ./recoloring { Recoloring }
import ./sheet_index { SheetIndex }

// Returns the free repeats that are on the frame's grid, under one flip and one recoloring.
pub fn on_grid(
  frame: Frame,
  flip: Flip,
  recoloring: Recoloring,
  index: SheetIndex,
  coverage: Coverage,
) -> List<Candidate> {
  claim every candidate in result { is_exact_at(frame, index.sheet, candidate.placement) }

  cell_grid = frame.cell_grid() else return []
  art = frame.art(flip).map(point => {
    (point, frame.at(flip, point.x, point.y).map(color => recoloring.colors[color]))
  })

  var places = List<Placement>()
  for cell in cell_grid.cells_under(Rect { x: 0, y: 0, width: index.width, height: index.height }) {
    at = Placement.in_cell(cell, frame, flip)
    is_wanted = art.all(((point, color)) => {
      coverage.is_free(at.x + point.x, at.y + point.y)
        and index.sheet.picture.at(at.x + point.x, at.y + point.y) == color
    })

    if is_wanted { places.push(at) }
  }

  places.filter_map(placement => exact_candidate(frame, index, placement))
}

// Returns the free repeats that touch no other art, under one flip. The search takes those for
// doubtful if a neighbor is in or beside their box.
pub fn apart(frame: Frame, flip: Flip, index: SheetIndex, coverage: Coverage) -> List<Candidate> {
  claim every candidate in result { is_exact_at(frame, index.sheet, candidate.placement) }

  // Such a repeat is made of whole pieces, and one of them is at the top of its box.
  art = frame.art(flip)
  var places = List<Placement>()
  for box in index.sheet.boxes {
    for x in box.x + box.width - frame.box.width..=box.x {
      placement = Placement { x, y: box.y, flip }
      if art.all(point => coverage.is_free(x + point.x, box.y + point.y))
          and not contact.sprite_meets_other_art(frame, placement, index.sheet) {
        places.push(placement)
      }
    }
  }

  places.filter_map(placement => exact_candidate(frame, index, placement))
}

fn exact_candidate(frame: Frame, index: SheetIndex, placement: Placement) -> Candidate? {
  claim if result is some(candidate) { is_exact_at(frame, index.sheet, candidate.placement) }

  found = comparison.compare(frame, index.sheet, placement)
  if not found.is_exact() { return none }
  Candidate {
    placement,
    change_count: 0,
    swap_count: found.recoloring.swaps().size,
    is_doubtful: true,  // or else the search would have found it
    lacks_own_cell: contact.lacks_own_cell(frame, placement, index),
  }
}
