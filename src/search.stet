// Finds the places in the sheet where one frame could be.
import ./comparison { Placement }
import ./coverage { Coverage, FrameId }
import ./frame { Frame }
import ./geometry { Flip, Rect }
import ./pattern { Pattern, Scorer }
import ./sheet_index { SheetIndex }

// With less detail than this, a recolored frame turns up by chance inside other art.
const min_detail = 6

// A changed pixel can add or remove detail on each of its sides.
const sides = 4

pub data Candidate {
  placement: Placement,
  change_count: Size,
  swap_count: Size,
  is_doubtful: Bool,  // it has little detail and touches other art, so it may be a coincidence
}

// A lower rank is better. Ranks of different frames compare too: a large frame beats a small one
// that fits inside it, but only if the extra pixels mostly agree.
pub fn Candidate.rank(self, frame: Frame) -> (Bool, Int, Int, Int, Int, Int) {
  agreeing = frame.visible_count - @change_count
  (
    @is_doubtful,
    @change_count - agreeing,
    @swap_count,
    Int(@placement.flip),
    @placement.y,
    @placement.x,
  )
}

// Returns how many pixels can change with enough detail sure to be left. It's negative if the frame
// has too little to start with.
fn spare_changes(frame: Frame) -> Int { (frame.detail - min_detail).floor_div(sides) }

// Returns the frames that already hold the sheet's pixels under this frame's, once for each pixel.
pub fn holders_under(frame: Frame, placement: Placement, coverage: Coverage) -> List<FrameId> {
  var holders = List<FrameId>()
  for y in 0..frame.box.height {
    for x in 0..frame.box.width {
      holder = coverage.holder(placement.x + x, placement.y + y) else continue
      if frame.at(placement.flip, x, y) is not none { holders.push(holder) }
    }
  }

  holders
}

// Pixels that another match holds count against the allowance, as changed ones do.
pub fn Candidate.fits(self, frame: Frame, coverage: Coverage, allowance: Int) -> Bool {
  @change_count + holders_under(frame, @placement, coverage).size <= allowance
}

// Returns the candidates that fit, best first. Doubtful ones can be everywhere, so it returns only
// the best of those, if any is wanted. The index may have been made when more pixels were free.
pub fn find(
  frame: Frame,
  index: SheetIndex,
  coverage: Coverage,
  allowance: Size,
  wants_doubtful: Bool = true,
) -> List<Candidate> {
  require allowance < frame.visible_count

  patterns = Flip.all.map(flip => Pattern(frame, flip))
  var scorer = Scorer(index), candidates = List<Candidate>(), best_doubtful: Candidate? = none
  var doubtful_limit = if wants_doubtful { allowance } else { -1 }
  for_each_plausible_area(frame, index, allowance, area => {
    stands_alone = index.visible_count(area.grown(1)) == index.visible_count(area)
    sure_limit = if stands_alone { allowance } else { min(allowance, spare_changes(frame)) }
    limit = max(sure_limit, doubtful_limit)
    if (index.detail(area) - frame.detail).abs() > sides * limit { return }

    for flip in Flip.all {
      score = scorer.score(patterns[Int(flip)], area.x, area.y, limit) else continue
      candidate = Candidate {
        placement: Placement { x: area.x, y: area.y, flip },
        change_count: score.change_count,
        swap_count: score.swap_count,
        is_doubtful: score.change_count > sure_limit,
      }

      is_beaten = best_doubtful is some(best) and best.rank(frame) < candidate.rank(frame)
      if is_beaten or not candidate.fits(frame, coverage, allowance) { continue }
      if candidate.is_doubtful {
        best_doubtful = candidate
        doubtful_limit = candidate.change_count
      } else {
        candidates.push(candidate)
      }
    }
  })

  if best_doubtful is some(best) { candidates.push(best) }
  candidates.sorted_by(candidate => candidate.rank(frame))
}

// Visits the areas that have about as many pixels as the frame, which no flip or recoloring
// changes.
inline fn for_each_plausible_area(
  frame: Frame,
  index: SheetIndex,
  allowance: Size,
  visit: fn(Rect),
) {
  for y in 1 - frame.box.height..index.height {
    var x = 1 - frame.box.width
    while x < index.width {
      area = Rect { ..frame.box, x, y }
      shortfall = frame.visible_count - index.free_count(area)
      surplus = index.visible_count(area) - frame.visible_count
      gap = max(shortfall, surplus) - allowance
      if gap <= 0 { visit(area) }

      // A step to the right changes each count by at most one column's worth.
      x += if gap <= area.height { 1 } else { gap.ceil_div(area.height) }
    }
  }
}
