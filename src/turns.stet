// Decides which frame gets which place in the sheet. The turns are numbered as in NOTES.md.
import ./board { Bid, Board, Percent, Wishes, allowance }
import ./comparison { Placement, has_exact_place }
import ./contact
import ./coverage { FrameId }
import ./frame { Frame }
import ./geometry { Flip }
import ./ranking { Candidate }
import ./recoloring { Recoloring }
import ./repeats
import ./search
import ./sheet_index { SheetIndex }
import ./tiles { Tiles }

// Turns 1 to 6.
pub fn grant_exact_places(edit board: Board) {
  proved require search.is_fresh(board.index, board.coverage)
  claim board.follows(old board) and board.has_every_exact_frame()

  // Large frames go first, so that a small one can't take a piece out of them.
  frames = board.frames
  all_wishes =
    board.search(board.missing_frames(), 0).sorted_by(wishes => -frames[wishes.frame].visible_count)
  groups = all_wishes.chunks_by(wishes => frames[wishes.frame].visible_count)
  prove every at, outcome in board.outcomes {
    if outcome is :missing(_) and has_exact_place(frames[at], board.sheet) {
      any wishes in all_wishes { wishes.frame == at and not wishes.candidates.is_empty() }
    }
  }

  prove every wishes in all_wishes {
    any group in groups { group.has(wishes) }
  }

  var tiles = Tiles(frames), waiting = List<Bid>()
  for wishes in all_wishes { tiles.add(wishes.frame, wishes.candidates) }
  for at, group in groups {
    invariant board.follows(old board)
    invariant every bid in waiting { board.is_exact_bid(bid) }
    invariant every done in groups[..at] {
      every wishes in done { board.has_served(wishes) }
    }

    further = grant_first_places(edit board, group)
    waiting += grant_unless_waiting(edit board, further, (bid, index) => {
      must_wait(frames[bid.frame], bid.candidate.placement, index, edit tiles)
    })

    share_taken_places(edit board, group)
    grant_plain_repeats_apart(edit board, group)
    grant_plain_repeats_on_grid(edit board, group)
  }

  grant_those_that_fit(edit board, waiting)
}

// Turns 7 to 9.
pub fn grant_near_places(edit board: Board, tolerance: Percent) {
  proved require board.has_every_exact_frame()

  // No exact match loses a place or a pixel to a near one.
  claim board.follows(old board) and board.has_every_exact_frame()

  frames = board.frame_ids().filter(frame => allowance(board.frames[frame], tolerance) > 0)
  all_wishes = board.search(frames, tolerance)
  further = grant_first_places(edit board, all_wishes)
  grant_those_that_fit(edit board, further)
  share_ties_or_give_hints(edit board, tolerance)
}

// Turns 1 and 7. Gives every frame a chance at one place, granting the best bids first. Returns the
// bids that could give a frame a further place, best first.
fn grant_first_places(edit board: Board, all_wishes: [Wishes]) -> List<Bid> {
  proved require board.has_every_exact_frame()
    or every wishes in all_wishes { board.are_all_exact(wishes) }
  claim board.follows(old board)
  claim if (every wishes in all_wishes { (old board).are_all_exact(wishes) }) {
    every bid in result { board.is_exact_bid(bid) }
  }

  var bids = all_wishes.flat_map(wishes => wishes.candidates.map(candidate => {
    Bid { frame: wishes.frame, allowance: wishes.allowance, candidate }
  }))

  bids.sort_by(bid => board.rank(bid))
  exact_bids = bids.filter(bid => bid.candidate.change_count == 0 and not bid.candidate.is_doubtful)
  var queue = bids.reversed()
  while queue.pop() is some(bid) {
    invariant board.follows(old board)
    invariant (old board).has_every_exact_frame()
      or every queued in queue { (old board).is_exact_bid(queued) }

    if not board.is_missing(bid.frame) { continue }
    if board.fits(bid) {
      winner = overruling_repeat(board, exact_bids, bid) else bid
      board.accept(winner.frame, winner.candidate)
    }

    if board.is_missing(bid.frame) and board.next_best(bid) is some(next) {
      queue.insert(queue.partition_point(other => board.rank(other) > board.rank(next)), next)
    }
  }

  bids.retain(bid => not bid.candidate.is_doubtful)
  bids
}

// A repeat that overlaps another match doesn't fit until the tolerance applies, and by then near
// matches are bidding. It beats a near match if it has all the art that the near match wants. One
// that has only part of that art is usually a plain tile that slid.
fn overruling_repeat(board: Board, exact_bids: [Bid], bid: Bid) -> Bid? {
  if bid.candidate.change_count == 0 { return none }
  found = comparison.compare(board.frames[bid.frame], board.sheet, bid.candidate.placement)
  wanted = board.coverage.free_points(found.area).filter(point => not found.neighbors.has(point))
  exact_bids.first_where(exact => {
    wanted.all(point => exact.candidate.placement.shows(point, board.frames[exact.frame]))
      and board.fits(exact)
  })
}

// Turns 6 and 8.
fn grant_those_that_fit(edit board: Board, bids: [Bid]) {
  proved require board.has_every_exact_frame() or every bid in bids { board.is_exact_bid(bid) }
  claim board.follows(old board)

  _ = grant_unless_waiting(edit board, bids, (_, _) => false)
}

// Turn 2. Grants each bid that still fits, and returns those that fit but have to wait. It's
// costly to find that out, so it's asked only of those that fit.
fn grant_unless_waiting(
  edit board: Board,
  bids: [Bid],
  is_waiting: fn(Bid, SheetIndex) -> Bool,
) -> List<Bid> {
  proved require board.has_every_exact_frame() or every bid in bids { board.is_exact_bid(bid) }
  claim board.follows(old board) and every bid in result { bids.has(bid) }

  var waiting = List<Bid>()
  for bid in bids {
    if not board.fits(bid) { continue }
    if is_waiting(bid, board.index) {
      waiting.push(bid)
    } else {
      board.accept(bid.frame, bid.candidate)
    }
  }

  waiting
}

// A horizon also fits across a cell of sky and one of ground, and would take them before their
// turn.
fn must_wait(frame: Frame, placement: Placement, index: SheetIndex, edit tiles: Tiles) -> Bool {
  not frame.is_on_grid(placement.flip, placement.x, placement.y)
    and tiles.is_any_cut_by(frame, placement, index)
    and contact.sprite_meets_other_art(frame, placement, index.sheet)
}

// Turn 3. An exact match is reported even if it has to be shared, as when a sheet keeps only one of
// two mirrored frames.
fn share_taken_places(edit board: Board, group: [Wishes]) {
  proved require every wishes in group { board.are_all_exact(wishes) }
  claim board.follows(old board) and every wishes in group { board.has_served(wishes) }

  for wishes in group {
    if board.is_missing(wishes.frame) and wishes.candidates.first() is some(best) {
      board.accept(wishes.frame, best)
    }
  }
}

fn plain_frames(board: Board, group: [Wishes]) -> List<FrameId> {
  group.map(wishes => wishes.frame).filter(frame => ranking.has_little_detail(board.frames[frame]))
}

// Turn 4.
fn grant_plain_repeats_apart(edit board: Board, group: [Wishes]) {
  claim board.follows(old board)

  var bids = List<Bid>()
  for frame in plain_frames(board, group) {
    for flip in Flip.all {
      for candidate in repeats.apart(board.frames[frame], flip, board.index, board.coverage) {
        invariant every bid in bids { board.is_exact_bid(bid) }

        bids.push(Bid { frame, allowance: 0, candidate })
      }
    }
  }

  bids.sort_by(bid => board.rank(bid))
  grant_those_that_fit(edit board, bids)
}

// Turn 5. A plain tile gets each free cell of its grid that has the same colors as its first place.
fn grant_plain_repeats_on_grid(edit board: Board, group: [Wishes]) {
  claim board.follows(old board)

  var wanted = List<(Flip, FrameId, Recoloring)>()
  for frame in plain_frames(board, group) {
    :exact([first, ..]) = board.outcomes[frame] else continue
    for flip in Flip.all { wanted.push((flip, frame, first.found.recoloring)) }
  }

  wanted.sort_by(((flip, frame, recoloring)) => (recoloring.swaps().size, Int(flip), frame))
  for (flip, frame, recoloring) in wanted {
    cells = repeats.on_grid(board.frames[frame], flip, recoloring, board.index, board.coverage)
    for candidate in cells { board.accept(frame, candidate) }
  }
}

// Turn 9. For the frames that are still missing, looks again as if nothing were taken.
fn share_ties_or_give_hints(edit board: Board, tolerance: Percent) {
  proved require board.has_every_exact_frame()
  claim board.follows(old board) and board.has_every_exact_frame()

  all_wishes = board.search_as_if_all_free(board.missing_frames(), tolerance)
  for at, wishes in all_wishes {
    invariant board.follows(old board) and board.has_every_exact_frame()
    invariant every later in all_wishes[at..] {
      board.outcomes.get(later.frame) is some(:missing(_))
    }

    best = wishes.candidates.first() else continue
    match wishes.candidates.first_where(
      candidate => ties_with_holder(board, wishes.frame, candidate)
    ) {
      some(tie) => board.accept(wishes.frame, tie)
      none => board.give_hint(wishes.frame, best)
    }
  }
}

// Two frames that are equally near to one sprite, as mirrored frames are, both get it.
fn ties_with_holder(board: Board, frame: FrameId, candidate: Candidate) -> Bool {
  board.frames_under(frame, candidate).any(holder => {
    board.outcomes[holder] is :near(held)
      and held.found.area == candidate.placement.area(board.frames[frame])
      and held.found.changes.size == candidate.change_count
  })
}
