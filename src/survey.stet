// Decides which frame gets which place in the sheet.
import parallel
import ./comparison { Match }
import ./coverage { Coverage, FrameId, Region }
import ./frame { Frame }
import ./grid { Grid }
import ./search { Candidate }

pub data Finding {
  frame: FrameId,
  found: Match,
  is_doubtful: Bool,
  shares_with: List<FrameId>,  // the frames that already held some of its pixels
}

pub type Outcome =
  | blank
  | exact(List<Finding>)  // its best place, and then its other copies
  | missing

pub data Survey {
  outcomes: List<Outcome>,  // one for each frame
  regions: List<Region>,
}

pub fn Survey.new(sheet: Grid, frames: [Frame]) -> Survey {
  var board = Board {
    sheet,
    frames,
    coverage: Coverage(sheet),
    outcomes: frames.map(frame => if frame.is_blank() { Outcome.blank } else { :missing }),
  }

  board.place_exact_matches()
  Survey { outcomes: board.outcomes, regions: board.coverage.free_regions() }
}

pub fn Survey.is_in_sync(self) -> Bool {
  @regions.is_empty() and @outcomes.all(outcome => outcome is :blank | :exact(_))
}

type Board { sheet: read Grid, frames: [Frame], coverage: Coverage, outcomes: List<Outcome> }

// The places that one frame could have, best first.
data Wishes { frame: FrameId, allowance: Size, candidates: List<Candidate> }

data Bid { frame: FrameId, allowance: Size, candidate: Candidate }

fn Board.place_exact_matches(edit self) {
  // Large frames go first, so that a small one can't take a piece out of them.
  all_wishes = @search(@missing_frames()).sorted_by(wishes => -@frames[wishes.frame].visible_count)
  for group in all_wishes.chunks_by(wishes => @frames[wishes.frame].visible_count) {
    @settle(group)

    // An exact match is reported even if it has to be shared, as when a sheet keeps only one of two
    // mirrored frames.
    for wishes in group {
      if @is_missing(wishes.frame) and wishes.candidates.first() is some(best) {
        @accept(wishes.frame, best)
      }
    }
  }
}

fn Board.is_missing(self, frame: FrameId) -> Bool { @outcomes[frame] is :missing }

fn Board.missing_frames(self) -> List<FrameId> {
  List.filled_by(@frames.size, at => FrameId(at)).filter(frame => @is_missing(frame))
}

fn Board.search(self, frames: [FrameId]) -> List<Wishes> {
  parallel.map(frames, frame => {
    Wishes { frame, allowance: 0, candidates: search.find(@frames[frame], @sheet, @coverage, 0) }
  })
}

// Grants the best bids first. Every frame gets a chance at one place before any gets a second.
fn Board.settle(edit self, all_wishes: [Wishes]) {
  var bids = all_wishes.flat_map(wishes => wishes.candidates.map(candidate => {
    Bid { frame: wishes.frame, allowance: wishes.allowance, candidate }
  }))

  bids.sort_by(bid => bid.candidate.rank(@frames[bid.frame]))
  for bid in bids {
    if @is_missing(bid.frame) and @available_place(bid) is some(place) { @accept(bid.frame, place) }
  }

  for bid in bids {
    if not bid.candidate.is_doubtful and @fits(bid) { @accept(bid.frame, bid.candidate) }
  }
}

fn Board.fits(self, bid: Bid) -> Bool {
  bid.candidate.fits(@frames[bid.frame], @coverage, bid.allowance)
}

fn Board.available_place(self, bid: Bid) -> Candidate? {
  if @fits(bid) { return bid.candidate }
  if not bid.candidate.is_doubtful { return none }

  // The search kept only one doubtful place, so there may be others.
  search.find(@frames[bid.frame], @sheet, @coverage, bid.allowance).first()
}

fn Board.examine(self, frame: FrameId, candidate: Candidate) -> Finding {
  holders = search.holders_under(@frames[frame], candidate.placement, @coverage)
  Finding {
    frame,
    found: comparison.compare(@frames[frame], @sheet, candidate.placement),
    is_doubtful: candidate.is_doubtful,
    shares_with: Set.of(holders).keys().sorted(),
  }
}

fn Board.accept(edit self, frame: FrameId, candidate: Candidate) {
  finding = @examine(frame, candidate)
  @coverage.hold(finding.found.area, frame)
  if edit @outcomes[frame] is :exact(findings) {
    findings.push(finding)
  } else {
    @outcomes[frame] = :exact([finding])
  }
}
