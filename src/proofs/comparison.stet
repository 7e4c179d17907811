// Why the search may reject a place by its counts alone.
part of comparison

import ../totals { full_total, mirror, same_total, smaller_total, total }

// An exact place has at least as many visible pixels and as much detail as its frame, whatever its
// flip and colors. Only neighbors add any.
pub proof fn exact_place_has_enough(frame: Frame, sheet: Sheet, placement: Placement) {
  require is_exact_at(frame, sheet, placement)

  spec visible =
    sheet.picture.visible_in(placement.x, placement.y, frame.box.width, frame.box.height)
  spec detail = sheet.picture.detail_in(placement.x, placement.y, frame.box.width, frame.box.height)
  claim visible >= frame.visible_count and detail >= frame.detail
  claim if min(visible, frame.box.width * frame.box.height) <= frame.visible_count {
    detail == frame.detail
  }

  Rect { width, height, .. } = frame.box
  Placement { x: left, y: top, .. } = placement
  laid_has_same_counts(frame, placement)
  prove every y in top..top + height {
    every x in left..left + width {
      laid_visible(frame, placement, x, y) <= sheet.picture.visible(x, y)
    }
  } by {
    exact_place_keeps_pair(frame, sheet, placement, x, y, x, y)
  }

  prove every y in top..top + height {
    every x in left + 1..left + width {
      laid_unlike(frame, placement, x, y, x - 1, y) <= sheet.picture.unlike_left(x, y)
    }
  } by {
    exact_place_keeps_pair(frame, sheet, placement, x, y, x - 1, y)
  }

  prove every y in top + 1..top + height {
    every x in left..left + width {
      laid_unlike(frame, placement, x, y, x, y - 1) <= sheet.picture.unlike_above(x, y)
    }
  } by {
    exact_place_keeps_pair(frame, sheet, placement, x, y, x, y - 1)
  }

  smaller_total(
    left,
    top,
    width,
    height,
    (x, y) => laid_visible(frame, placement, x, y),
    (x, y) => sheet.picture.visible(x, y),
  )

  // The detail is in two totals, of the pairs side by side and of those one above the other.
  smaller_total(
    left + 1,
    top,
    width - 1,
    height,
    (x, y) => laid_unlike(frame, placement, x, y, x - 1, y),
    (x, y) => sheet.picture.unlike_left(x, y),
  )
  smaller_total(
    left,
    top + 1,
    width,
    height - 1,
    (x, y) => laid_unlike(frame, placement, x, y, x, y - 1),
    (x, y) => sheet.picture.unlike_above(x, y),
  )
  full_total(left, top, width, height, (x, y) => sheet.picture.visible(x, y), (_, _) => 0)
  totals.empty_total(left, top, width, height, (_, _) => 0)
  if visible <= frame.visible_count { bare_exact_place_adds_no_detail(frame, sheet, placement) }
}

proof fn bare_exact_place_adds_no_detail(frame: Frame, sheet: Sheet, placement: Placement) {
  require is_exact_at(frame, sheet, placement)
  require sheet.picture.visible_in(placement.x, placement.y, frame.box.width, frame.box.height)
    <= frame.visible_count
  claim sheet.picture.detail_in(placement.x, placement.y, frame.box.width, frame.box.height)
    <= frame.detail

  Rect { width, height, .. } = frame.box
  Placement { x: left, y: top, .. } = placement
  laid_has_same_counts(frame, placement)
  prove every y in top..top + height {
    every x in left..left + width {
      laid_visible(frame, placement, x, y) <= sheet.picture.visible(x, y)
    }
  } by {
    exact_place_keeps_pair(frame, sheet, placement, x, y, x, y)
  }

  // One pixel of a neighbor would be one too many.
  prove every y in top..top + height {
    every x in left..left + width {
      laid_visible(frame, placement, x, y) == sheet.picture.visible(x, y)
    }
  } by {
    totals.pixel_in_total(
      left,
      top,
      width,
      height,
      x,
      y,
      (i, j) => laid_visible(frame, placement, i, j),
      (i, j) => sheet.picture.visible(i, j),
    )
  }

  prove every y in top..top + height {
    every x in left + 1..left + width {
      sheet.picture.unlike_left(x, y) <= laid_unlike(frame, placement, x, y, x - 1, y)
    }
  } by {
    exact_place_keeps_pair(frame, sheet, placement, x, y, x - 1, y)
  }

  prove every y in top + 1..top + height {
    every x in left..left + width {
      sheet.picture.unlike_above(x, y) <= laid_unlike(frame, placement, x, y, x, y - 1)
    }
  } by {
    exact_place_keeps_pair(frame, sheet, placement, x, y, x, y - 1)
  }

  // So no more of the side-by-side pairs differ in the sheet than in the frame.
  smaller_total(
    left + 1,
    top,
    width - 1,
    height,
    (x, y) => sheet.picture.unlike_left(x, y),
    (x, y) => laid_unlike(frame, placement, x, y, x - 1, y),
  )

  // The same goes for the pairs that are one above the other.
  smaller_total(
    left,
    top + 1,
    width,
    height - 1,
    (x, y) => sheet.picture.unlike_above(x, y),
    (x, y) => laid_unlike(frame, placement, x, y, x, y - 1),
  )
}

// In an exact place, a piece keeps either to the frame's visible pixels or to its transparent ones.
pub proof fn exact_place_bounds_piece(
  frame: Frame,
  sheet: Sheet,
  placement: Placement,
  piece: PieceId,
) {
  require is_exact_at(frame, sheet, placement), piece != 0

  spec count = sheet.count_in(piece, placement.x, placement.y, frame.box.width, frame.box.height)
  claim count
    <= if lies_under(frame, sheet, placement, piece) {
      frame.visible_count
    } else {
      frame.box.width * frame.box.height - frame.visible_count
    }

  Rect { width, height, .. } = frame.box
  Placement { x: left, y: top, .. } = placement
  laid_has_same_counts(frame, placement)
  prove every y in top..top + height {
    every x in left..left + width {
      sheet.piece(x, y) != piece
        or (laid(frame, placement, x, y) is not none) == lies_under(frame, sheet, placement, piece)
    }
  } by {
    prove piece_under(sheet, placement, Point { x: x - left, y: y - top }) == sheet.piece(x, y)
  }

  if lies_under(frame, sheet, placement, piece) {
    smaller_total(
      left,
      top,
      width,
      height,
      (x, y) => Int(sheet.piece(x, y) == piece),
      (x, y) => laid_visible(frame, placement, x, y),
    )
  } else {
    full_total(
      left,
      top,
      width,
      height,
      (x, y) => Int(sheet.piece(x, y) == piece),
      (x, y) => laid_visible(frame, placement, x, y),
    )
  }
}

// An exact place of a frame that isn't blank has a pixel in the sheet.
pub proof fn exact_place_overlaps_sheet(frame: Frame, sheet: Sheet, placement: Placement) {
  require is_exact_at(frame, sheet, placement), frame.visible_count > 0
  claim -frame.box.width < placement.x < sheet.picture.width
    and -frame.box.height < placement.y < sheet.picture.height()

  exact_place_has_enough(frame, sheet, placement)
  if not (-frame.box.width < placement.x < sheet.picture.width
      and -frame.box.height < placement.y < sheet.picture.height()) {
    totals.empty_total(
      placement.x,
      placement.y,
      frame.box.width,
      frame.box.height,
      (x, y) => sheet.picture.visible(x, y),
    )
  }
}

// The frame's pixel that lands on x,y in the sheet.
spec fn laid(frame: Frame, placement: Placement, x: Int, y: Int) -> Pixel {
  frame.picture.pixel(
    frame.box.x + mirror(placement.flip is :horizontal | :both, frame.box.width, x - placement.x),
    frame.box.y + mirror(placement.flip is :vertical | :both, frame.box.height, y - placement.y),
  )
}

spec fn laid_visible(frame: Frame, placement: Placement, x: Int, y: Int) -> Int {
  Int(laid(frame, placement, x, y) is not none)
}

spec fn laid_unlike(frame: Frame, placement: Placement, x: Int, y: Int, i: Int, j: Int) -> Int {
  Int(laid(frame, placement, x, y) != laid(frame, placement, i, j))
}

proof fn laid_has_same_counts(frame: Frame, placement: Placement) {
  claim total(
    placement.x,
    placement.y,
    frame.box.width,
    frame.box.height,
    (x, y) => laid_visible(frame, placement, x, y),
  ) == frame.visible_count
  claim total(
    placement.x + 1,
    placement.y,
    frame.box.width - 1,
    frame.box.height,
    (x, y) => laid_unlike(frame, placement, x, y, x - 1, y),
  )
      + total(
        placement.x,
        placement.y + 1,
        frame.box.width,
        frame.box.height - 1,
        (x, y) => laid_unlike(frame, placement, x, y, x, y - 1),
      )
    == frame.detail

  Rect { x: box_x, y: box_y, width, height } = frame.box
  Placement { x: left, y: top, flip } = placement
  mirrors_x = flip is :horizontal | :both
  mirrors_y = flip is :vertical | :both
  same_total(
    width,
    height,
    box_x,
    box_y,
    (x, y) => frame.picture.visible(x, y),
    left,
    top,
    (x, y) => laid_visible(frame, placement, x, y),
    mirrors_x,
    mirrors_y,
  )
  same_total(
    width - 1,
    height,
    box_x + 1,
    box_y,
    (x, y) => frame.picture.unlike_left(x, y),
    left + 1,
    top,
    (x, y) => laid_unlike(frame, placement, x, y, x - 1, y),
    mirrors_x,
    mirrors_y,
  )
  same_total(
    width,
    height - 1,
    box_x,
    box_y + 1,
    (x, y) => frame.picture.unlike_above(x, y),
    left,
    top + 1,
    (x, y) => laid_unlike(frame, placement, x, y, x, y - 1),
    mirrors_x,
    mirrors_y,
  )
}

// Where an exact place has a visible pixel, the one beside it is no neighbor's.
proof fn exact_place_keeps_pair(
  frame: Frame,
  sheet: Sheet,
  placement: Placement,
  x: Int,
  y: Int,
  i: Int,
  j: Int,
) {
  require is_exact_at(frame, sheet, placement)
  require placement.x <= i <= x < placement.x + frame.box.width, x <= i + 1
  require placement.y <= j <= y < placement.y + frame.box.height, y <= j + 1
  claim laid_visible(frame, placement, x, y) <= sheet.picture.visible(x, y)
  claim if laid(frame, placement, x, y) is not none or laid(frame, placement, i, j) is not none {
    (laid(frame, placement, x, y) == laid(frame, placement, i, j))
      == (sheet.picture.pixel(x, y) == sheet.picture.pixel(i, j))
  }

  a = Point { x: x - placement.x, y: y - placement.y }
  b = Point { x: i - placement.x, y: j - placement.y }
  prove frame.pixel(placement.flip, a) == laid(frame, placement, x, y)
    and frame.pixel(placement.flip, b) == laid(frame, placement, i, j)
  prove Point { x, y }.meets(Point { x: i, y: j })
}

proof fn exact_lands_everywhere(
  frame: Frame,
  sheet: Sheet,
  placement: Placement,
  recoloring: Recoloring,
) {
  require every point: Point { not differs(frame, sheet, placement, recoloring, point) }
  claim every y in 0..frame.picture.height() {
    every x in 0..frame.picture.width {
      if frame.picture.at(x, y) is not none {
        is_reproduced(
          frame.picture.at(x, y),
          sheet.picture.pixel(landing_x(frame, placement, x), landing_y(frame, placement, y)),
          recoloring,
        )
      }
    }
  }
}

// The first `count` points, which are in the sheet, are all the sprite's or all other art.
proof fn joined_art_is_on_one_side(
  frame: Frame,
  sheet: Sheet,
  placement: Placement,
  points: [Point],
  count: Int,
) {
  require touches_nothing(frame, sheet, placement),
    geometry.are_joined(points),
    0 < count <= points.size
  require every point in points { sheet.picture.pixel(point.x, point.y) is not none }
  decreases count
  claim every at in 0..count {
    frame.shows(placement.flip, in_frame(placement, points[at]))
      == frame.shows(placement.flip, in_frame(placement, points[0]))
  }

  if count > 1 {
    joined_art_is_on_one_side(frame, sheet, placement, points, count - 1)
    prove every point in points {
      under(sheet, placement, in_frame(placement, point)) is not none
    }
  }
}

spec fn in_frame(placement: Placement, point: Point) -> Point {
  Point { x: point.x - placement.x, y: point.y - placement.y }
}
