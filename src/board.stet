// Decides which frame gets which place in the sheet.
part proofs/board

import parallel
import ./comparison { Placement, has_copy, is_copy }
import ./coverage { Coverage, FrameId, Holder }
import ./frame { Frame }
import ./geometry { Flip, Point }
import ./outcome { Finding, Outcome, is_left_over }
import ./recoloring { Recoloring }
import ./repeats
import ./search { Candidate, Rank }
import ./sheet { Sheet }
import ./sheet_index { SheetIndex }
import ./tiles { Tiles }

// The share of a frame's visible pixels that a near match may differ in. At 100, anything would do.
pub type Percent = Int where 0 <= it <= 99

pub fn allowance(frame: Frame, tolerance: Percent) -> Size { frame.visible_count * tolerance / 100 }

pub type Board {
  sheet: read Sheet,
  frames: [Frame],
  pub readonly coverage: Coverage,
  index: SheetIndex,
  is_index_stale: Bool = false,  // its count of free pixels isn't the coverage's
  pub readonly outcomes: List<Outcome>,
  pub readonly lookalikes: List<Finding>,
}
  claim identical(@index.sheet, @sheet)
  claim @outcomes.size == @frames.size
  claim every at, outcome in @outcomes { outcome.is_true_of(at, @frames, @sheet) }
  claim every lookalike in @lookalikes { lookalike.is_true_of(@frames, @sheet) }
  claim every point: Point {
    @coverage.has_free(point) == is_left_over(point, @sheet, @outcomes, @lookalikes)
  }

pub fn Board.new(sheet: Sheet, frames: [Frame]) -> Board {
  Board {
    sheet,
    frames,
    coverage: Coverage(sheet.picture),
    index: SheetIndex(sheet, Coverage(sheet.picture)),
    outcomes: frames.map(frame => if frame.is_blank() { Outcome.blank } else { :missing(none) }),
    lookalikes: [],
  }
}

// The places that one frame could have, best first.
data Wishes { frame: FrameId, allowance: Size, candidates: List<Candidate> }

data Bid { frame: FrameId, allowance: Size, candidate: Candidate }

pub fn Board.place_exact_matches(edit self) {
  proved require search.is_fresh(@index, @coverage)
  claim @follows(old self) and @has_every_copy()

  // Large frames go first, so that a small one can't take a piece out of them.
  all_wishes = @search(@missing_frames(), @coverage, 0)
    .sorted_by(wishes => -@frames[wishes.frame].visible_count)
  groups = all_wishes.chunks_by(wishes => @frames[wishes.frame].visible_count)
  prove every at, outcome in @outcomes {
    if outcome is :missing(_) and has_copy(@frames[at], @sheet) {
      any wishes in all_wishes { wishes.frame == at and not wishes.candidates.is_empty() }
    }
  }

  prove every wishes in all_wishes {
    any group in groups { group.has(wishes) }
  }

  var tiles = Tiles(@frames), waiting = List<Bid>()
  for wishes in all_wishes { tiles.add(wishes.frame, wishes.candidates) }
  for at, group in groups {
    invariant @follows(old self)
    invariant every bid in waiting { @is_for_copy(bid) }
    invariant every done in groups[..at] {
      every wishes in done { @has_served(wishes) }
    }

    waiting += @place_group(group, edit tiles)
  }

  @grant_those_that_fit(waiting)
}

// Places the exact copies of the frames of one size, and returns those that have to wait.
fn Board.place_group(edit self, group: [Wishes], edit tiles: Tiles) -> List<Bid> {
  proved require every wishes in group { @are_copies(wishes) }
  claim @follows(old self) and every bid in result { @is_for_copy(bid) }
  claim every wishes in group { @has_served(wishes) }

  further = @settle(group)
  waiting = @grant_or_put_off(further, edit tiles)

  // An exact match is reported even if it has to be shared, as when a sheet keeps only one of two
  // mirrored frames.
  for at, wishes in group {
    invariant @follows(old self) and every done in group[..at] { @has_served(done) }

    if @is_missing(wishes.frame) and wishes.candidates.first() is some(best) {
      @accept(wishes.frame, best)
    }
  }

  plain =
    group.map(wishes => wishes.frame).filter(frame => search.has_little_detail(@frames[frame]))
  @place_copies_apart(plain)
  @place_copies_on_grid(plain)
  waiting
}

// Grants the further copies that fit, apart from those that have to wait, which it returns.
fn Board.grant_or_put_off(edit self, bids: [Bid], edit tiles: Tiles) -> List<Bid> {
  proved require every bid in bids { @is_for_copy(bid) }
  claim @follows(old self) and every bid in result { @is_for_copy(bid) }

  var waiting = List<Bid>()
  for bid in bids {
    if not @fits(bid) { continue }
    if @must_wait(bid, edit tiles) { waiting.push(bid) } else { @accept(bid.frame, bid.candidate) }
  }

  waiting
}

// A horizon also fits across a cell of sky and one of ground, and would take them before their
// turn.
fn Board.must_wait(self, bid: Bid, edit tiles: Tiles) -> Bool {
  frame = @frames[bid.frame]
  placement = bid.candidate.placement
  not frame.is_on_grid(placement.flip, placement.x, placement.y)
    and tiles.is_any_cut_by(frame, placement, @index)
    and repeats.touches_other_art(frame, @sheet, placement)
}

fn Board.place_copies_apart(edit self, frames: [FrameId]) {
  claim @follows(old self)

  var bids = List<Bid>()
  for frame in frames {
    for flip in Flip.all {
      for candidate in repeats.apart(@frames[frame], flip, @index, @coverage) {
        invariant every bid in bids { @is_for_copy(bid) }

        bids.push(Bid { frame, allowance: 0, candidate })
      }
    }
  }

  bids.sort_by(bid => @rank(bid))
  @grant_those_that_fit(bids)
}

// A plain tile gets each free cell of its grid that has the same colors as its first place.
fn Board.place_copies_on_grid(edit self, frames: [FrameId]) {
  claim @follows(old self)

  var turns = List<(Flip, FrameId, Recoloring)>()
  for frame in frames {
    :exact([first, ..]) = @outcomes[frame] else continue
    for flip in Flip.all { turns.push((flip, frame, first.found.recoloring)) }
  }

  turns.sort_by(((flip, frame, recoloring)) => (recoloring.swaps().size, Int(flip), frame))
  for (flip, frame, recoloring) in turns {
    for candidate in repeats.on_grid(@frames[frame], flip, recoloring, @index, @coverage) {
      @accept(frame, candidate)
    }
  }
}

pub fn Board.place_near_matches(edit self, tolerance: Percent) {
  proved require @has_every_copy()

  // No exact match loses a place or a pixel to a near one.
  claim @follows(old self) and @has_every_copy()

  frames = @frame_ids().filter(frame => allowance(@frames[frame], tolerance) > 0)
  @refresh_index()
  further = @settle(@search(frames, @coverage, tolerance))
  @grant_those_that_fit(further)

  // For the frames that are still missing, look again as if nothing were taken.
  untouched = Coverage(@sheet.picture)
  @index.recount_free(untouched)
  @is_index_stale = true
  all_wishes = @search(@missing_frames(), untouched, tolerance)
  for at, wishes in all_wishes {
    invariant @follows(old self) and @has_every_copy()
    invariant every later in all_wishes[at..] { @outcomes.get(later.frame) is some(:missing(_)) }

    best = wishes.candidates.first() else continue
    match wishes.candidates.first_where(candidate => @ties_with_holder(wishes.frame, candidate)) {
      some(tie) => @accept(wishes.frame, tie)
      none => @outcomes[wishes.frame] = :missing(@examine(wishes.frame, best))
    }
  }
}

// Two frames that are equally near to one sprite, as mirrored frames are, both get it.
fn Board.ties_with_holder(self, frame: FrameId, candidate: Candidate) -> Bool {
  @frames_under(frame, candidate).any(holder => {
    @outcomes[holder] is :near(held)
      and held.found.area == candidate.placement.area(@frames[frame])
      and held.found.changes.size == candidate.change_count
  })
}

pub fn Board.frame_ids(self) -> List<FrameId> { List.filled_by(@frames.size, at => FrameId(at)) }

fn Board.is_missing(self, frame: FrameId) -> Bool { @outcomes[frame] is :missing(_) }

fn Board.missing_frames(self) -> List<FrameId> {
  claim every frame in result { @outcomes.get(frame) is some(:missing(_)) }
  claim every at, outcome in @outcomes {
    outcome is not :missing(_) or any frame in result { frame == at }
  }

  claim every i, a in result {
    every j, b in result { i == j or a != b }
  }

  @frame_ids().filter(frame => @is_missing(frame))
}

fn Board.search(self, frames: [FrameId], coverage: Coverage, tolerance: Percent) -> List<Wishes> {
  claim result.size == frames.size and every at, wishes in result { wishes.frame == frames[at] }
  claim if tolerance == 0 {
    every wishes in result { @are_copies(wishes) }
  }

  claim if search.is_fresh(@index, coverage) {
    every wishes in result {
      not (@outcomes.get(wishes.frame) is some(:missing(_))
        and has_copy(@frames[wishes.frame], @sheet)
        and wishes.candidates.is_empty())
    }
  }

  parallel.map(frames, frame => {
    allowed = allowance(@frames[frame], tolerance)
    candidates =
      search.find(@frames[frame], @index, coverage, allowed, wants_doubtful: @is_missing(frame))
    Wishes { frame, allowance: allowed, candidates }
  })
}

// Gives every frame a chance at one place, granting the best bids first. Returns the bids that
// could give a frame a further place, best first.
fn Board.settle(edit self, all_wishes: [Wishes]) -> List<Bid> {
  proved require @has_every_copy() or every wishes in all_wishes { @are_copies(wishes) }
  claim @follows(old self)
  claim if (every wishes in all_wishes { (old self).are_copies(wishes) }) {
    every bid in result { @is_for_copy(bid) }
  }

  var bids = all_wishes.flat_map(wishes => wishes.candidates.map(candidate => {
    Bid { frame: wishes.frame, allowance: wishes.allowance, candidate }
  }))

  bids.sort_by(bid => @rank(bid))
  copies = bids.filter(bid => bid.candidate.change_count == 0 and not bid.candidate.is_doubtful)
  var queue = bids.reversed()
  while queue.pop() is some(bid) {
    invariant @follows(old self)
    invariant (old self).has_every_copy()
      or every waiting in queue { (old self).is_for_copy(waiting) }

    if not @is_missing(bid.frame) { continue }
    if @fits(bid) {
      winner = @overruling_copy(copies, bid) else bid
      @accept(winner.frame, winner.candidate)
    }

    if @is_missing(bid.frame) and @next_best(bid) is some(next) {
      queue.insert(queue.partition_point(other => @rank(other) > @rank(next)), next)
    }
  }

  bids.retain(bid => not bid.candidate.is_doubtful)
  bids
}

fn Board.grant_those_that_fit(edit self, bids: [Bid]) {
  proved require @has_every_copy() or every bid in bids { @is_for_copy(bid) }
  claim @follows(old self)

  for bid in bids {
    if @fits(bid) { @accept(bid.frame, bid.candidate) }
  }
}

fn Board.rank(self, bid: Bid) -> (Rank, FrameId) {
  (bid.candidate.rank(@frames[bid.frame]), bid.frame)
}

fn Board.fits(self, bid: Bid) -> Bool {
  bid.candidate.fits(@frames[bid.frame], @sheet, @coverage, bid.allowance)
}

// A further copy that overlaps another match has to wait for the tolerance, but no near match may
// take its sprite meanwhile. One that has only part of that art is usually a plain tile that slid.
fn Board.overruling_copy(self, copies: [Bid], bid: Bid) -> Bid? {
  if bid.candidate.change_count == 0 { return none }
  found = comparison.compare(@frames[bid.frame], @sheet, bid.candidate.placement)
  wanted = @coverage.free_points(found.area).filter(point => not found.neighbors.has(point))
  copies.first_where(exact => {
    Placement { x, y, flip } = exact.candidate.placement
    wanted.all(point => @frames[exact.frame].at(flip, point.x - x, point.y - y) is not none)
      and @fits(exact)
  })
}

// The search kept only one doubtful place, so once that's taken, there may be others.
fn Board.next_best(edit self, bid: Bid) -> Bid? {
  claim if @is_for_copy(bid) and result is some(next) { @is_for_copy(next) }

  if not bid.candidate.is_doubtful { return none }
  @refresh_index()
  candidate =
    try search.find_after(bid.candidate, @frames[bid.frame], @index, @coverage, bid.allowance)
  Bid { ..bid, candidate }
}

// A search with stale counts gives the same answer, but it scores all the art that's taken.
fn Board.refresh_index(edit self) {
  if @is_index_stale { @index.recount_free(@coverage) }
  @is_index_stale = false
}

// Returns the frames that already hold some of the sheet's pixels under this one's.
fn Board.frames_under(self, frame: FrameId, candidate: Candidate) -> List<FrameId> {
  holders = search.holders_under(@frames[frame], candidate.placement, @coverage)
  Set.of(holders.map(holder => @coverage.holders[holder].frame)).keys().sorted()
}

fn Board.examine(self, frame: FrameId, candidate: Candidate) -> Finding {
  Finding {
    frame,
    found: comparison.compare(@frames[frame], @sheet, candidate.placement),
    is_doubtful: candidate.is_doubtful,
    shares_with: @frames_under(frame, candidate),
  }
}

fn Board.accept(edit self, frame: FrameId, candidate: Candidate) {
  proved require @has_every_copy() or @is_copy_of(frame, candidate)
  claim @follows(old self) and @outcomes.get(frame) is not some(:missing(_))
  claim every at, outcome in @outcomes { at == frame or identical(outcome, (old @outcomes)[at]) }

  finding = @examine(frame, candidate)
  is_first = @is_missing(frame)
  is_exact = finding.found.is_exact()
  holder = Holder { frame, area: finding.found.area, size: @frames[frame].visible_count, is_exact }
  @coverage.hold(holder, finding.found.neighbors)
  @is_index_stale = true
  if is_first {
    @outcomes[frame] = if is_exact { :exact([finding]) } else { :near(finding) }
  } else if is_exact and edit @outcomes[frame] is :exact(findings) {
    findings.push(finding)
  } else {
    @lookalikes.push(finding)
  }
}
