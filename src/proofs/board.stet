// The terms for proving that exact matches come first.
part of board

// No frame that's in the sheet exactly is still missing.
spec fn Board.has_every_copy(self) -> Bool {
  every at, outcome in @outcomes {
    outcome is not :missing(_) or not (@frames.get(at) is some(frame) and has_copy(frame, @sheet))
  }
}

// It's a later state of the same board, in which every exact place and held pixel has been kept.
spec fn Board.follows(self, earlier: Board) -> Bool {
  identical(@sheet, earlier.sheet)
    and identical(@frames, earlier.frames)
    and @coverage.keeps_holders(earlier.coverage)
    and @outcomes.size == earlier.outcomes.size
    and every at, before in earlier.outcomes {
      match before {
        :missing(_) => true
        :exact(places) => @outcomes[at] is :exact(now) and places.is_prefix_of(now)
        :blank | :near(_) => @outcomes[at] is not :missing(_)
      }
    }
}

spec fn Board.is_copy_of(self, id: FrameId, candidate: Candidate) -> Bool {
  @frames.get(id) is some(frame) and is_copy(frame, @sheet, candidate.placement)
}

spec fn Board.are_copies(self, wishes: Wishes) -> Bool {
  wishes.allowance == 0
    and every candidate in wishes.candidates { @is_copy_of(wishes.frame, candidate) }
}

spec fn Board.is_for_copy(self, bid: Bid) -> Bool {
  bid.allowance == 0 and @is_copy_of(bid.frame, bid.candidate)
}

spec fn Board.has_served(self, wishes: Wishes) -> Bool {
  wishes.candidates.is_empty() or @outcomes.get(wishes.frame) is not some(:missing(_))
}
