// Finds where else a near match may belong. The survey can't give a frame a place that other
// matches hold too much of, but art with no source in such a place may be what's left of its real
// sprite.
import parallel
import ./contact
import ./coverage { Coverage, FrameId }
import ./frame { Frame }
import ./geometry { Point }
import ./outcome { Finding }
import ./ranking { Candidate }
import ./search
import ./sheet { Sheet }
import ./sheet_index { SheetIndex }
import ./survey { Survey }

pub type Rivals { frames: [Frame], index: SheetIndex, by_frame: Map<FrameId, Alternatives> }

// A near frame's best places that have art with no source. Its variants have as many changes as its
// near match, so these serve them all.
data Alternatives { closer: Point?, on_grid: Point? }

pub fn Rivals.new(sheet: Sheet, frames: [Frame], survey: Survey) -> Rivals {
  index = SheetIndex(sheet, survey.coverage)
  untouched = Coverage(sheet.picture)
  by_frame = Map.of_pairs(parallel.map(survey.near_matches(), near => {
    frame = frames[near.frame]

    // Two narrow searches are much faster than one of every place at the whole tolerance.
    closer =
      search.find_on_free_art(frame, index, untouched, near.found.changes.size - 1, _ => true)
    on_grid = search.find_on_free_art(frame, index, untouched, survey.allowance(frame), at => {
      frame.is_on_grid(at.flip, at.x, at.y)
    })

    (
      near.frame,
      Alternatives {
        closer: best_of(closer, frame, survey.coverage),
        on_grid: best_of(on_grid, frame, survey.coverage),
      },
    )
  }))

  Rivals { frames, index, by_frame }
}

// Returns the location of the best rival of a near match or a variant, if it has any.
pub fn Rivals.of(self, finding: Finding) -> Point? {
  Alternatives { closer, on_grid } = @by_frame[finding.frame]
  area = finding.found.area
  is_in_cell = @frames[finding.frame].is_on_grid(finding.found.flip, area.x, area.y)
  if is_in_cell or contact.is_box_isolated(area, @index) { closer } else { closer else on_grid }
}

fn best_of(places: [Candidate], frame: Frame, coverage: Coverage) -> Point? {
  best = try places
    .sorted_by(place => (place.change_count, place.placement.y, place.placement.x))
    .first_where(place => is_on_unsourced_art(place, frame, coverage))
  Point { x: best.placement.x, y: best.placement.y }
}

fn is_on_unsourced_art(place: Candidate, frame: Frame, coverage: Coverage) -> Bool {
  at = place.placement
  frame.art(at.flip).any(point => coverage.is_free(at.x + point.x, at.y + point.y))
}
