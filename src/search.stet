// Finds the places in the sheet where one frame could be.
import ./comparison { Placement }
import ./coverage { Coverage, FrameId }
import ./frame { Frame }
import ./geometry { Flip, Rect }
import ./pattern { Pattern, Scorer }
import ./sheet_index { SheetIndex }

// With less detail than this, a recolored frame turns up by chance inside other art.
const min_detail = 6

// A changed pixel can add or remove detail on each of its sides.
const sides = 4

pub data Candidate {
  placement: Placement,
  change_count: Size,
  swap_count: Size,
  is_doubtful: Bool,  // it has little detail and touches other art, so it may be a coincidence
}

pub type Rank = (Bool, Int, Int, Int, Int, Int)

// A lower rank is better. Ranks of different frames compare too: a large frame beats a small one
// that fits inside it, but only if the extra pixels mostly agree.
pub fn Candidate.rank(self, frame: Frame) -> Rank {
  agreeing = frame.visible_count - @change_count
  (
    @is_doubtful,
    @change_count - agreeing,
    @swap_count,
    Int(@placement.flip),
    @placement.y,
    @placement.x,
  )
}

// Returns how many pixels can change with enough detail sure to be left. It's negative if the frame
// has too little to start with.
fn spare_changes(frame: Frame) -> Int { (frame.detail - min_detail).floor_div(sides) }

// Returns the frames that already hold the sheet's pixels under this frame's, once for each pixel.
pub fn holders_under(frame: Frame, placement: Placement, coverage: Coverage) -> List<FrameId> {
  var holders = List<FrameId>()
  for y in 0..frame.box.height {
    for x in 0..frame.box.width {
      holder = coverage.holder(placement.x + x, placement.y + y) else continue
      if frame.at(placement.flip, x, y) is not none { holders.push(holder) }
    }
  }

  holders
}

// Pixels that another match holds count against the allowance, as changed ones do.
pub fn Candidate.fits(self, frame: Frame, coverage: Coverage, allowance: Int) -> Bool {
  @change_count + holders_under(frame, @placement, coverage).size <= allowance
}

// Returns the candidates that fit, best first. Doubtful ones can be everywhere, so it returns only
// the best of those, if any is wanted. The index may have been made when more pixels were free.
pub fn find(
  frame: Frame,
  index: SheetIndex,
  coverage: Coverage,
  allowance: Size,
  wants_doubtful: Bool = true,
) -> List<Candidate> {
  require allowance < frame.visible_count

  var search = Search(frame, index, coverage, allowance, wants_doubtful)
  for y in 1 - frame.box.height..index.height { search.scan_row(y) }
  var candidates = take search.candidates
  if search.best_doubtful is some(best) { candidates.push(best) }
  candidates.sorted_by(candidate => candidate.rank(frame))
}

// Returns the best doubtful place that's left, once `lost` and all better ones no longer fit.
pub fn find_after(
  lost: Candidate,
  frame: Frame,
  index: SheetIndex,
  coverage: Coverage,
  allowance: Size,
) -> Candidate? {
  // Many flat tiles can lose one place after another, so this usually has to stop within a few
  // rows.
  var search = Search(frame, index, coverage, allowance, wants_doubtful: true)
  for y in lost.placement.y..index.height {
    search.scan_row(y)
    if search.best_doubtful is some(best) and best.is_as_close_as(lost) { return best }
  }

  for y in 1 - frame.box.height..lost.placement.y { search.scan_row(y) }
  search.best_doubtful
}

// Only their positions can rank such candidates apart.
fn Candidate.is_as_close_as(self, other: Candidate) -> Bool {
  @change_count == other.change_count
    and @swap_count == other.swap_count
    and @placement.flip == other.placement.flip
}

type Search {
  frame: read Frame,
  index: read SheetIndex,
  coverage: read Coverage,
  allowance: Size,
  patterns: List<Pattern>,  // one for each flip
  scorer: Scorer,
  doubtful_limit: Int,  // the most changes that a doubtful place can have and still be wanted
  candidates: List<Candidate> = [],  // those that aren't doubtful
  best_doubtful: Candidate? = none,
}

fn Search.new(
  frame: Frame,
  index: SheetIndex,
  coverage: Coverage,
  allowance: Size,
  wants_doubtful: Bool,
) -> Search {
  Search {
    frame,
    index,
    coverage,
    allowance,
    patterns: Flip.all.map(flip => Pattern(frame, flip)),
    scorer: Scorer(index),
    doubtful_limit: if wants_doubtful { allowance } else { -1 },
  }
}

// Tries the areas that have about as many pixels as the frame, which no flip or recoloring changes.
fn Search.scan_row(edit self, y: Int) {
  var x = 1 - @frame.box.width
  while x < @index.width {
    area = Rect { ..@frame.box, x, y }
    shortfall = @frame.visible_count - @index.free_count(area)
    surplus = @index.visible_count(area) - @frame.visible_count
    gap = max(shortfall, surplus) - @allowance
    if gap <= 0 { @try_area(area) }

    // A step to the right changes each count by at most one column's worth.
    x += if gap <= area.height { 1 } else { gap.ceil_div(area.height) }
  }
}

inline fn Search.try_area(edit self, area: Rect) {
  stands_alone = @index.visible_count(area.grown(1)) == @index.visible_count(area)
  sure_limit = if stands_alone { @allowance } else { min(@allowance, spare_changes(@frame)) }
  limit = max(sure_limit, @doubtful_limit)
  if (@index.detail(area) - @frame.detail).abs() > sides * limit { return }

  for flip in Flip.all {
    score = @scorer.score(@patterns[Int(flip)], area.x, area.y, limit) else continue
    @consider(Candidate {
      placement: Placement { x: area.x, y: area.y, flip },
      change_count: score.change_count,
      swap_count: score.swap_count,
      is_doubtful: score.change_count > sure_limit,
    })
  }
}

fn Search.consider(edit self, candidate: Candidate) {
  is_beaten = @best_doubtful is some(best) and best.rank(@frame) < candidate.rank(@frame)
  if is_beaten or not candidate.fits(@frame, @coverage, @allowance) { return }
  if candidate.is_doubtful {
    @best_doubtful = candidate
    @doubtful_limit = candidate.change_count
  } else {
    @candidates.push(candidate)
  }
}
