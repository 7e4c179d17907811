// Keeps the places that frames have been granted so far, and says what else they could have.
// turns.stet decides who gets what.
part proofs/board

import parallel
import ./comparison { has_exact_place, is_exact_at }
import ./coverage { Coverage, FrameId, Holder }
import ./frame { Frame }
import ./geometry { Point }
import ./outcome { Finding, Outcome, is_left_over }
import ./ranking { Candidate, Rank }
import ./search
import ./sheet { Sheet }
import ./sheet_index { SheetIndex }

// The share of a frame's visible pixels that a near match may differ in. At 100, anything would do.
pub type Percent = Int where 0 <= it <= 99

pub fn allowance(frame: Frame, tolerance: Percent) -> Size { frame.visible_count * tolerance / 100 }

pub type Board {
  pub readonly sheet: read Sheet,
  pub readonly frames: [Frame],
  pub readonly coverage: Coverage,
  pub readonly index: SheetIndex,  // each search brings its count of free pixels up to date
  pub readonly outcomes: List<Outcome>,
  pub readonly lookalikes: List<Finding>,
}
  claim identical(@index.sheet, @sheet)
  claim @outcomes.size == @frames.size
  claim every at, outcome in @outcomes { outcome.is_true_of(at, @frames, @sheet) }
  claim every lookalike in @lookalikes { lookalike.is_true_of(@frames, @sheet) }
  claim every point: Point {
    @coverage.has_free(point) == is_left_over(point, @sheet, @outcomes, @lookalikes)
  }

pub fn Board.new(sheet: Sheet, frames: [Frame]) -> Board {
  Board {
    sheet,
    frames,
    coverage: Coverage(sheet.picture),
    index: SheetIndex(sheet, Coverage(sheet.picture)),
    outcomes: frames.map(frame => if frame.is_blank() { Outcome.blank } else { :missing(none) }),
    lookalikes: [],
  }
}

// The places that one frame could have, best first.
pub data Wishes { frame: FrameId, allowance: Size, candidates: List<Candidate> }

pub data Bid { frame: FrameId, allowance: Size, candidate: Candidate }

pub fn Board.frame_ids(self) -> List<FrameId> { List.filled_by(@frames.size, at => FrameId(at)) }

pub fn Board.is_missing(self, frame: FrameId) -> Bool { @outcomes[frame] is :missing(_) }

pub fn Board.missing_frames(self) -> List<FrameId> {
  claim every frame in result { @outcomes.get(frame) is some(:missing(_)) }
  claim every at, outcome in @outcomes {
    outcome is not :missing(_) or any frame in result { frame == at }
  }

  claim every i, a in result {
    every j, b in result { i == j or a != b }
  }

  @frame_ids().filter(frame => @is_missing(frame))
}

// Returns the places of each frame that fit beside those that have been granted.
pub fn Board.search(edit self, frames: [FrameId], tolerance: Percent) -> List<Wishes> {
  claim @has_same_grants(old self) and are_for(result, frames)
  claim if tolerance == 0 {
    every wishes in result { @are_all_exact(wishes) }
  }

  claim if search.is_fresh(old @index, @coverage) {
    every wishes in result { @overlooks_nothing(wishes) }
  }

  @index.recount_free(@coverage)
  @find_wishes(frames, @coverage, tolerance)
}

pub fn Board.search_as_if_all_free(
  edit self,
  frames: [FrameId],
  tolerance: Percent,
) -> List<Wishes> {
  claim @has_same_grants(old self) and are_for(result, frames)

  untouched = Coverage(@sheet.picture)
  @index.recount_free(untouched)
  @find_wishes(frames, untouched, tolerance)
}

fn Board.find_wishes(
  self,
  frames: [FrameId],
  coverage: Coverage,
  tolerance: Percent,
) -> List<Wishes> {
  claim are_for(result, frames)
  claim if tolerance == 0 {
    every wishes in result { @are_all_exact(wishes) }
  }

  claim if search.is_fresh(@index, coverage) {
    every wishes in result { @overlooks_nothing(wishes) }
  }

  parallel.map(frames, frame => {
    allowed = allowance(@frames[frame], tolerance)
    candidates =
      search.find(@frames[frame], @index, coverage, allowed, wants_doubtful: @is_missing(frame))
    Wishes { frame, allowance: allowed, candidates }
  })
}

// The search kept only one doubtful place, so once that's taken, there may be others.
pub fn Board.next_best(edit self, bid: Bid) -> Bid? {
  claim @has_same_grants(old self)
  claim if @is_exact_bid(bid) and result is some(next) { @is_exact_bid(next) }

  if not bid.candidate.is_doubtful { return none }
  @index.recount_free(@coverage)
  candidate =
    try search.find_after(bid.candidate, @frames[bid.frame], @index, @coverage, bid.allowance)
  Bid { ..bid, candidate }
}

pub fn Board.rank(self, bid: Bid) -> (Rank, FrameId) {
  (bid.candidate.rank(@frames[bid.frame]), bid.frame)
}

pub fn Board.fits(self, bid: Bid) -> Bool {
  bid.candidate.fits(@frames[bid.frame], @sheet, @coverage, bid.allowance)
}

// Returns the frames that already hold some of the sheet's pixels under this one's.
pub fn Board.frames_under(self, frame: FrameId, candidate: Candidate) -> List<FrameId> {
  holders = ranking.holders_under(@frames[frame], candidate.placement, @coverage)
  Set.of(holders.map(holder => @coverage.holders[holder].frame)).keys().sorted()
}

fn Board.examine(self, frame: FrameId, candidate: Candidate) -> Finding {
  Finding {
    frame,
    found: comparison.compare(@frames[frame], @sheet, candidate.placement),
    is_doubtful: candidate.is_doubtful,
    shares_with: @frames_under(frame, candidate),
  }
}

pub fn Board.accept(edit self, frame: FrameId, candidate: Candidate) {
  proved require @has_every_exact_frame() or @is_exact_for(frame, candidate)
  claim @follows(old self) and @outcomes.get(frame) is not some(:missing(_))
  claim every at, outcome in @outcomes { at == frame or identical(outcome, (old @outcomes)[at]) }

  finding = @examine(frame, candidate)
  is_first = @is_missing(frame)
  is_exact = finding.found.is_exact()
  holder = Holder { frame, area: finding.found.area, size: @frames[frame].visible_count, is_exact }
  @coverage.hold(holder, finding.found.neighbors)
  if is_first {
    @outcomes[frame] = if is_exact { :exact([finding]) } else { :near(finding) }
  } else if is_exact and edit @outcomes[frame] is :exact(findings) {
    findings.push(finding)
  } else {
    @lookalikes.push(finding)
  }
}

// The frame stays missing, and holds no pixel of that place.
pub fn Board.give_hint(edit self, frame: FrameId, candidate: Candidate) {
  proved require @has_every_exact_frame() and @outcomes.get(frame) is some(:missing(_))
  claim @follows(old self)
  claim every at, outcome in @outcomes { at == frame or identical(outcome, (old @outcomes)[at]) }

  @outcomes[frame] = :missing(@examine(frame, candidate))
}
