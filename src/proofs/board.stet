// The terms for proving that exact matches come first.
part of board

import ../ranking

// No frame that's in the sheet exactly is still missing.
pub spec fn Board.has_every_exact_frame(self) -> Bool {
  every at, outcome in @outcomes {
    outcome is not :missing(_)
      or not (@frames.get(at) is some(frame) and has_exact_place(frame, @sheet))
  }
}

// It's a later state of the same board, in which every exact place and held pixel has been kept.
pub spec fn Board.follows(self, earlier: Board) -> Bool {
  identical(@sheet, earlier.sheet)
    and identical(@frames, earlier.frames)
    and @coverage.keeps_holders(earlier.coverage)
    and @outcomes.size == earlier.outcomes.size
    and every at, before in earlier.outcomes {
      match before {
        :missing(_) => true
        :exact(places) => @outcomes[at] is :exact(now) and places.is_prefix_of(now)
        :blank | :near(_) => @outcomes[at] is not :missing(_)
      }
    }
}

// A search changes only the index.
pub spec fn Board.has_same_grants(self, earlier: Board) -> Bool {
  identical(@sheet, earlier.sheet)
    and identical(@frames, earlier.frames)
    and identical(@coverage, earlier.coverage)
    and identical(@outcomes, earlier.outcomes)
}

pub spec fn are_for(all_wishes: [Wishes], frames: [FrameId]) -> Bool {
  all_wishes.size == frames.size and every at, wishes in all_wishes { wishes.frame == frames[at] }
}

// A missing frame that's in the sheet exactly has a candidate.
pub spec fn Board.overlooks_nothing(self, wishes: Wishes) -> Bool {
  not (@outcomes.get(wishes.frame) is some(:missing(_))
    and @frames.get(wishes.frame) is some(frame)
    and has_exact_place(frame, @sheet)
    and wishes.candidates.is_empty())
}

pub spec fn Board.is_exact_for(self, id: FrameId, candidate: Candidate) -> Bool {
  @frames.get(id) is some(frame) and is_exact_at(frame, @sheet, candidate.placement)
}

pub spec fn Board.are_all_exact(self, wishes: Wishes) -> Bool {
  wishes.allowance == 0
    and every candidate in wishes.candidates { @is_exact_for(wishes.frame, candidate) }
}

pub spec fn Board.is_exact_bid(self, bid: Bid) -> Bool {
  bid.allowance == 0 and @is_exact_for(bid.frame, bid.candidate)
}

pub spec fn Board.has_served(self, wishes: Wishes) -> Bool {
  wishes.candidates.is_empty() or @outcomes.get(wishes.frame) is not some(:missing(_))
}
