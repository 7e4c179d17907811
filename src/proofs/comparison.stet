// Why the search may reject a place by its counts alone.
part of comparison

import ../totals { mirror, same_total }

// A copy has as many visible pixels and as much detail as its frame, whatever its flip and colors.
pub proof fn copy_has_same_counts(frame: Frame, sheet: Sheet, placement: Placement) {
  require is_copy(frame, sheet, placement)
  claim sheet.picture.visible_in(placement.x, placement.y, frame.box.width, frame.box.height)
    == frame.visible_count
  claim sheet.picture.detail_in(placement.x, placement.y, frame.box.width, frame.box.height)
    == frame.detail

  Rect { x: box_x, y: box_y, width, height } = frame.box
  Placement { x: left, y: top, flip } = placement
  mirrors_x = flip is :horizontal | :both
  mirrors_y = flip is :vertical | :both
  prove every y in top..top + height {
    every x in left..left + width {
      sheet.picture.visible(x, y) == frame.picture.visible(
        box_x + mirror(mirrors_x, width, x - left),
        box_y + mirror(mirrors_y, height, y - top),
      )
    }
  } by {
    copy_keeps_pair(
      frame,
      sheet,
      placement,
      Point { x: x - left, y: y - top },
      Point { x: x - left, y: y - top },
    )
  }

  prove every y in top..top + height {
    every x in left + 1..left + width {
      sheet.picture.unlike_left(x, y) == frame.picture.unlike_left(
        box_x + 1 + mirror(mirrors_x, width - 1, x - left - 1),
        box_y + mirror(mirrors_y, height, y - top),
      )
    }
  } by {
    copy_keeps_pair(
      frame,
      sheet,
      placement,
      Point { x: x - left, y: y - top },
      Point { x: x - left - 1, y: y - top },
    )
  }

  prove every y in top + 1..top + height {
    every x in left..left + width {
      sheet.picture.unlike_above(x, y) == frame.picture.unlike_above(
        box_x + mirror(mirrors_x, width, x - left),
        box_y + 1 + mirror(mirrors_y, height - 1, y - top - 1),
      )
    }
  } by {
    copy_keeps_pair(
      frame,
      sheet,
      placement,
      Point { x: x - left, y: y - top },
      Point { x: x - left, y: y - top - 1 },
    )
  }

  same_total(
    width,
    height,
    box_x,
    box_y,
    (x, y) => frame.picture.visible(x, y),
    left,
    top,
    (x, y) => sheet.picture.visible(x, y),
    mirrors_x,
    mirrors_y,
  )
  same_total(
    width - 1,
    height,
    box_x + 1,
    box_y,
    (x, y) => frame.picture.unlike_left(x, y),
    left + 1,
    top,
    (x, y) => sheet.picture.unlike_left(x, y),
    mirrors_x,
    mirrors_y,
  )
  same_total(
    width,
    height - 1,
    box_x,
    box_y + 1,
    (x, y) => frame.picture.unlike_above(x, y),
    left,
    top + 1,
    (x, y) => sheet.picture.unlike_above(x, y),
    mirrors_x,
    mirrors_y,
  )
}

// A copy of a frame that isn't blank has a pixel in the sheet.
pub proof fn copy_overlaps_sheet(frame: Frame, sheet: Sheet, placement: Placement) {
  require is_copy(frame, sheet, placement), frame.visible_count > 0
  claim -frame.box.width < placement.x < sheet.picture.width
    and -frame.box.height < placement.y < sheet.picture.height()

  copy_has_same_counts(frame, sheet, placement)
  if not (-frame.box.width < placement.x < sheet.picture.width
      and -frame.box.height < placement.y < sheet.picture.height()) {
    totals.empty_total(
      placement.x,
      placement.y,
      frame.box.width,
      frame.box.height,
      (x, y) => sheet.picture.visible(x, y),
    )
  }
}

proof fn copy_keeps_pair(frame: Frame, sheet: Sheet, placement: Placement, a: Point, b: Point) {
  require is_copy(frame, sheet, placement), frame.spans(a), frame.spans(b)
  claim (frame.pixel(placement.flip, a) is none) == (under(sheet, placement, a) is none)
  claim (frame.pixel(placement.flip, a) == frame.pixel(placement.flip, b))
    == (under(sheet, placement, a) == under(sheet, placement, b))
}
