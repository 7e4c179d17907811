// Finds where else a near match may belong. The survey can't give a frame a place that other
// matches hold too much of, but art with no source in such a place may be what's left of its real
// sprite.
import parallel
import ./coverage { Coverage, FrameId }
import ./frame { Frame }
import ./geometry { Point }
import ./search { Candidate }
import ./sheet { Sheet }
import ./sheet_index { SheetIndex }
import ./survey { Finding, Survey }

// A frame's variants have as many changes as its near match, so one search serves them all.
pub type Rivals { closer: Map<FrameId, Point?> }

pub fn Rivals.new(sheet: Sheet, frames: [Frame], survey: Survey) -> Rivals {
  index = SheetIndex(sheet, survey.coverage)
  untouched = Coverage(sheet.picture)
  Rivals {
    closer: Map.of_pairs(parallel.map(survey.near_matches(), near => {
      frame = frames[near.frame]
      closer = search.find_on_free_art(frame, index, untouched, near.found.changes.size - 1)
      (near.frame, best_of(closer, frame, survey.coverage))
    })),
  }
}

// Returns the location of the best rival of a near match or a variant, if it has any.
pub fn Rivals.of(self, finding: Finding) -> Point? { @closer[finding.frame] }

fn best_of(places: [Candidate], frame: Frame, coverage: Coverage) -> Point? {
  best = try places
    .sorted_by(place => (place.change_count, place.placement.y, place.placement.x))
    .first_where(place => is_on_unsourced_art(place, frame, coverage))
  Point { x: best.placement.x, y: best.placement.y }
}

fn is_on_unsourced_art(place: Candidate, frame: Frame, coverage: Coverage) -> Bool {
  at = place.placement
  frame.art(at.flip).any(point => coverage.is_free(at.x + point.x, at.y + point.y))
}
