// Finds the places in the sheet where one frame could be.
import ./comparison { Placement }
import ./coverage { Coverage, FrameId }
import ./frame { Frame }
import ./geometry { Flip, Rect }
import ./grid { Grid }

// With less detail than this, a recolored frame turns up by chance inside other art.
const min_detail = 6

pub data Candidate {
  placement: Placement,
  change_count: Size,
  swap_count: Size,
  is_doubtful: Bool,  // it has little detail and touches other art, so it may be a coincidence
}

// A lower rank is better. Ranks of different frames compare too: a large frame beats a small one
// that fits inside it, but only if the extra pixels mostly agree.
pub fn Candidate.rank(self, frame: Frame) -> (Bool, Int, Int, Int, Int, Int) {
  agreeing = frame.visible_count - @change_count
  (
    @is_doubtful,
    @change_count - agreeing,
    @swap_count,
    Int(@placement.flip),
    @placement.y,
    @placement.x,
  )
}

// A changed pixel can wipe out the detail on each of its four sides.
fn keeps_detail(frame: Frame, change_count: Int) -> Bool {
  frame.detail - 4 * change_count >= min_detail
}

// Returns the frames that already hold the sheet's pixels under this frame's, once for each pixel.
pub fn holders_under(frame: Frame, placement: Placement, coverage: Coverage) -> List<FrameId> {
  var holders = List<FrameId>()
  for y in 0..frame.box.height {
    for x in 0..frame.box.width {
      holder = coverage.holder(placement.x + x, placement.y + y) else continue
      if frame.at(placement.flip, x, y) is not none { holders.push(holder) }
    }
  }

  holders
}

// Pixels that another match holds count against the allowance, as changed ones do.
pub fn Candidate.fits(self, frame: Frame, coverage: Coverage, allowance: Int) -> Bool {
  @change_count + holders_under(frame, @placement, coverage).size <= allowance
}

// Returns the candidates that fit, best first. Doubtful ones can be everywhere, so it returns only
// the best of those.
pub fn find(frame: Frame, sheet: Grid, coverage: Coverage, allowance: Size) -> List<Candidate> {
  require allowance < frame.visible_count

  var candidates = List<Candidate>(), best_doubtful: Candidate? = none
  for flip in Flip.all {
    for y in 1 - frame.box.height..sheet.height() {
      for x in 1 - frame.box.width..sheet.width {
        placement = Placement { x, y, flip }
        found = comparison.compare(frame, sheet, placement)
        candidate = Candidate {
          placement,
          change_count: found.changes.size,
          swap_count: found.recoloring.swaps().size,
          is_doubtful: not keeps_detail(frame, found.changes.size)
            and not stands_alone(found.area, sheet),
        }

        if not candidate.fits(frame, coverage, allowance) { continue }
        if not candidate.is_doubtful {
          candidates.push(candidate)
        } else if not (best_doubtful is some(best) and best.rank(frame) < candidate.rank(frame)) {
          best_doubtful = candidate
        }
      }
    }
  }

  if best_doubtful is some(best) { candidates.push(best) }
  candidates.sorted_by(candidate => candidate.rank(frame))
}

fn stands_alone(area: Rect, sheet: Grid) -> Bool {
  for y in area.y - 1..=area.y + area.height {
    for x in area.x - 1..=area.x + area.width {
      if not area.has(x, y) and sheet.at(x, y) is not none { return false }
    }
  }

  true
}
