// The terms for proving that a search can't pass over every exact place of its frame.
part of search

import ../totals

spec fn Search.is_for(
  self,
  frame: Frame,
  index: SheetIndex,
  coverage: Coverage,
  allowance: Int,
) -> Bool {
  identical(@frame, frame)
    and identical(@index, index)
    and identical(@coverage, coverage)
    and @allowance == allowance
}

// It would take any exact place that it came to.
spec fn Search.is_open(self) -> Bool {
  @frame.visible_count > 0 and @doubtful_limit >= 0 and is_fresh(@index, @coverage)
}

spec fn Search.has_found(self) -> Bool { not @candidates.is_empty() or @best_doubtful is not none }

spec fn Search.is_done_with(self, placement: Placement) -> Bool {
  @has_found() or not is_exact_at(@frame, @index.sheet, placement)
}

// It's a later state of the same search.
spec fn Search.follows(self, earlier: Search) -> Bool {
  @is_for(earlier.frame, earlier.index, earlier.coverage, earlier.allowance)
    and (@doubtful_limit >= 0 or earlier.doubtful_limit < 0)
    and (@has_found() or not earlier.has_found())
}

// An area whose count is far off is many steps from any exact place to its right.
proof fn exact_place_is_no_nearer(frame: Frame, sheet: Sheet, placement: Placement, left: Int) {
  require is_exact_at(frame, sheet, placement), left <= placement.x

  spec slide = (placement.x - left) * frame.box.height
  claim frame.visible_count
      - sheet.picture.visible_in(left, placement.y, frame.box.width, frame.box.height)
    <= slide
  claim every piece: PieceId {
    piece == 0
      or sheet.count_in(piece, left, placement.y, frame.box.width, frame.box.height) - slide
        <= max(frame.visible_count, frame.box.width * frame.box.height - frame.visible_count)
  } by {
    if piece != 0 {
      comparison.exact_place_bounds_piece(frame, sheet, placement, piece)
    }

    totals.slid_total(
      left,
      placement.y,
      frame.box.width,
      frame.box.height,
      placement.x - left,
      (x, y) => Int(sheet.piece(x, y) == piece),
    )
  }

  comparison.exact_place_has_enough(frame, sheet, placement)
  totals.slid_total(
    left,
    placement.y,
    frame.box.width,
    frame.box.height,
    placement.x - left,
    (x, y) => sheet.picture.visible(x, y),
  )
}
