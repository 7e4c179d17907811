// Finds the places in the sheet where one frame could be.
part proofs/search

import ./comparison { Placement, has_exact_place, is_exact_at }
import ./contact
import ./coverage { Coverage, Holder }
import ./frame { Frame }
import ./geometry { Flip, Rect }
import ./pattern { Pattern, Scorer }
import ./ranking { Candidate, is_part, sides, spare_changes }
import ./sheet { PieceId, Sheet }
import ./sheet_index { SheetIndex, Slot }

// Returns the candidates that fit, best first. Doubtful ones can be everywhere, so it returns only
// the best of those, if any is wanted. The index may have been made when more pixels were free.
// That gives the same answer, but it scores all the art that has been taken since.
pub fn find(
  frame: Frame,
  index: SheetIndex,
  coverage: Coverage,
  allowance: Size,
  wants_doubtful: Bool = true,
) -> List<Candidate> {
  require allowance < frame.visible_count
  claim if allowance == 0 {
    every candidate in result { is_exact_at(frame, index.sheet, candidate.placement) }
  }

  // While nothing is taken, none of the shortcuts can lose a frame that's there exactly.
  claim if wants_doubtful and is_fresh(index, coverage) and has_exact_place(frame, index.sheet) {
    not result.is_empty()
  }

  var search = Search(frame, index, coverage, allowance, wants_doubtful)
  prove every placement: Placement {
    if is_exact_at(frame, index.sheet, placement) { -frame.box.height < placement.y < index.height }
  } by {
    comparison.exact_place_overlaps_sheet(frame, index.sheet, placement)
  }

  for y in 1 - frame.box.height..index.height {
    invariant if wants_doubtful and is_fresh(index, coverage) {
      search.is_open()
        and every placement: Placement { placement.y >= y or search.is_done_with(placement) }
    }

    search.scan_row(y)
  }

  var candidates = take search.candidates
  if search.best_doubtful is some(best) { candidates.push(best) }
  candidates.sorted_by(candidate => candidate.rank(frame))
}

// No pixel is held, or was when the index was made.
pub spec fn is_fresh(index: SheetIndex, coverage: Coverage) -> Bool {
  index.is_all_free() and coverage.is_untouched(index.sheet.picture)
}

// Returns the best doubtful place that's left, once `lost` and all better ones no longer fit.
pub fn find_after(
  lost: Candidate,
  frame: Frame,
  index: SheetIndex,
  coverage: Coverage,
  allowance: Size,
) -> Candidate? {
  claim if allowance == 0 and result is some(next) {
    is_exact_at(frame, index.sheet, next.placement)
  }

  // Many flat tiles can lose one place after another, so this usually has to stop within a few
  // rows.
  var search = Search(frame, index, coverage, allowance, wants_doubtful: true)
  for y in lost.placement.y..index.height {
    search.scan_row(y)
    if search.best_doubtful is some(best) and best.is_as_close_as(lost) { return best }
  }

  // A flat area is skipped if one of its color has been tried, since that one came earlier in
  // reading order and so wins their tie. The rows above come earlier still, so they start afresh.
  search.flat_colors.clear()
  for y in 1 - frame.box.height..lost.placement.y { search.scan_row(y) }
  search.best_doubtful
}

// Returns the wanted places that aren't doubtful, and whose area has a pixel that the index counts
// as free. It doesn't matter how many of their other pixels are held.
pub fn find_on_free_art(
  frame: Frame,
  index: SheetIndex,
  untouched: Coverage,
  allowance: Size,
  is_wanted: fn(Placement) -> Bool,
) -> List<Candidate> {
  var search = Search(frame, index, untouched, allowance, wants_doubtful: false)
  for y in 1 - frame.box.height..index.height {
    if index.free_count(Rect { ..frame.box, x: 0, y, width: index.width }) == 0 { continue }
    for x in 1 - frame.box.width..index.width {
      area = Rect { ..frame.box, x, y }
      if index.free_count(area) > 0 and Flip.all.any(flip => is_wanted(Placement { x, y, flip })) {
        search.try_area(area)
      }
    }
  }

  // The test above only saves work. An area is scored under every flip, if even one is wanted.
  search.candidates.filter(candidate => is_wanted(candidate.placement))
}

type Search {
  frame: read Frame,
  index: read SheetIndex,
  coverage: read Coverage,
  allowance: Size,
  patterns: List<Pattern>,  // one for each flip
  scorer: Scorer,
  parts: List<Holder>,  // those that could be in one area with the frame and a free pixel
  doubtful_limit: Int,  // the most changes that a doubtful place can have and still be wanted
  candidates: List<Candidate> = [],  // those that aren't doubtful
  best_doubtful: Candidate? = none,
  flat_colors: Set<Slot> = Set(),  // those that filled a free area earlier in reading order
}
  claim identical(@scorer.index, @index) and @doubtful_limit <= @allowance
  claim @patterns.size == Flip.all.size
  claim every at, pattern in @patterns {
    identical(pattern.frame, @frame) and Int(pattern.flip) == at
  }
  claim if @allowance == 0 {
    (every candidate in @candidates { is_exact_at(@frame, @index.sheet, candidate.placement) })
      and not (@best_doubtful is some(best)
        and not is_exact_at(@frame, @index.sheet, best.placement))
  }

fn Search.new(
  frame: Frame,
  index: SheetIndex,
  coverage: Coverage,
  allowance: Size,
  wants_doubtful: Bool,
) -> Search {
  Search {
    frame,
    index,
    coverage,
    allowance,
    patterns: Flip.all.map(flip => Pattern(frame, flip)),
    scorer: Scorer(index),
    parts: coverage.holders.filter(holder => may_be_part(holder, frame, index)),
    doubtful_limit: if wants_doubtful { allowance } else { -1 },
  }
}

fn may_be_part(holder: Holder, frame: Frame, index: SheetIndex) -> Bool {
  Rect { x, y, width, height } = holder.area
  is_part(holder, frame, Rect { ..frame.box, x, y })
    and index.free_count(holder.area.grown(max(frame.box.width - width, frame.box.height - height)))
      > 0
}

// As an area slides along the row, parts come to be wholly inside it, and then leave. Returns each
// x where that happens, last first, with the pixels that are gained or lost there.
fn Search.part_edges(self, y: Int) -> List<(Int, Int)> {
  var edges = List<(Int, Int)>()
  for holder in @parts {
    if not is_part(holder, @frame, Rect { ..@frame.box, x: holder.area.x, y }) { continue }
    edges.push((holder.area.x + holder.area.width - @frame.box.width, holder.size))
    edges.push((holder.area.x + 1, -holder.size))
  }

  edges.sorted().reversed()
}

// Tries the areas that have enough pixels for the frame and no piece that's too large, which no
// flip or recoloring changes.
fn Search.scan_row(edit self, y: Int) {
  claim @follows(old self)
  claim if (old self).is_open() {
    every placement: Placement { placement.y != y or @is_done_with(placement) }
  }

  prove every placement: Placement {
    if @frame.visible_count > 0 and is_exact_at(@frame, @index.sheet, placement) {
      -@frame.box.width < placement.x < @index.width
    }
  } by {
    comparison.exact_place_overlaps_sheet(@frame, @index.sheet, placement)
  }

  var x = 1 - @frame.box.width, edges = @part_edges(y), in_parts: Size = 0
  while x < @index.width {
    invariant @follows(old self)
    invariant if (old self).is_open() {
      every placement: Placement {
        placement.y != y or placement.x >= x or @is_done_with(placement)
      }
    }

    while edges.last() is some((edge, change)) and edge <= x {
      in_parts += change
      _ = edges.pop()
    }

    area = Rect { ..@frame.box, x, y }
    free = @index.free_count(area)
    shortfall = @frame.visible_count - free - in_parts
    gap = if shortfall > @allowance { shortfall - @allowance } else { @overflow(area) }
    if gap <= 0 and free > 0 { @try_area(area) }

    // A step to the right changes each count by at most one column's worth.
    step = if gap <= area.height { 1 } else { gap.ceil_div(area.height) }
    prove every placement: Placement {
      if (old self).is_open()
          and placement.y == y
          and x <= placement.x < x + step
          and is_exact_at(@frame, @index.sheet, placement) {
        placement.x == x and gap <= 0 and free > 0
      }
    } by {
      exact_place_is_no_nearer(@frame, @index.sheet, placement, x)
    }

    x = if edges.last() is some((edge, _)) { min(x + step, edge) } else { x + step }
  }
}

// A piece is either the frame's own or a neighbor in its transparent pixels. Returns by how many
// pixels the one in the middle of the area is too large to be either.
inline fn Search.overflow(self, area: Rect) -> Int {
  piece = @index.sheet.piece_at(area.x + area.width / 2, area.y + area.height / 2)
  @index.least_of(piece, area)
    - max(@frame.visible_count + @allowance, area.width * area.height - @frame.visible_count)
}

inline fn Search.try_area(edit self, area: Rect) {
  proved require area.width == @frame.box.width and area.height == @frame.box.height
  claim @follows(old self)
  claim if (old self).is_open() {
    every placement: Placement {
      placement.x != area.x or placement.y != area.y or @is_done_with(placement)
    }
  }

  visible = @index.visible_count(area)
  is_isolated = contact.is_box_isolated(area, @index)
  sure_limit = if is_isolated { @allowance } else { min(@allowance, spare_changes(@frame)) }
  limit = max(sure_limit, @doubtful_limit)
  detail = @index.detail(area)
  prove every placement: Placement {
    if placement.x == area.x
        and placement.y == area.y
        and is_exact_at(@frame, @index.sheet, placement) {
      detail >= @frame.detail
        and (detail == @frame.detail
          or min(visible, area.width * area.height) > @frame.visible_count)
    }
  } by {
    comparison.exact_place_has_enough(@frame, @index.sheet, placement)
  }

  if @frame.detail - detail > sides * limit { return }

  // Neighbors add detail, but only an area with pixels to spare can have any.
  spare = min(area.width * area.height, visible + limit) - @frame.visible_count
  if spare <= 0 and detail - @frame.detail > sides * limit { return }
  if detail == 0 and not is_isolated and not @is_flat_worth_trying(area) { return }

  for at, flip in Flip.all {
    invariant @follows(old self)
    invariant if (old self).is_open() {
      every placement: Placement {
        placement.x != area.x
          or placement.y != area.y
          or Int(placement.flip) >= at
          or @is_done_with(placement)
      }
    }

    score = @scorer.score(@patterns[at], area.x, area.y, limit) else continue
    placement = Placement { x: area.x, y: area.y, flip }
    @consider(Candidate {
      placement,
      change_count: score.change_count,
      swap_count: score.swap_count,
      is_doubtful: score.change_count > sure_limit,
      lacks_own_cell: contact.lacks_own_cell(@frame, placement, @index),
    })
  }
}

// A plain background has a doubtful place at every pixel. Those of one color all score alike, so
// once a free one has been tried, only one that's on the grid can beat it.
fn Search.is_flat_worth_trying(edit self, area: Rect) -> Bool {
  claim @follows(old self)
  claim result or not (old self).is_open() or @frame.detail > 0 or @has_found()

  color = @index.slot_at(area.x, area.y)
  is_outdone =
    @flat_colors.has(color) and not Flip.all.any(flip => @frame.is_on_grid(flip, area.x, area.y))

  // A flat frame is exact here, so it skips nothing until it has a place.
  if is_outdone and (@frame.detail > 0 or @best_doubtful is not none) { return false }
  if not @coverage.holds_any(area) { @flat_colors.add(color) }
  true
}

fn Search.consider(edit self, candidate: Candidate) {
  proved require @allowance > 0 or is_exact_at(@frame, @index.sheet, candidate.placement)
  claim @follows(old self)
  claim if (old self).is_open() and candidate.change_count == 0 { @has_found() }

  is_beaten = @best_doubtful is some(best) and best.rank(@frame) < candidate.rank(@frame)
  if is_beaten or not candidate.fits(@frame, @index.sheet, @coverage, @allowance) { return }
  if candidate.is_doubtful {
    @best_doubtful = candidate
    @doubtful_limit = candidate.change_count
  } else {
    @candidates.push(candidate)
  }
}
