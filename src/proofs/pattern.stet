// Why a score of no changes means an exact place, and such a place always gets that score.
part of pattern

// The sheet has one and the same color under all of the points.
spec fn is_solid(points: [Point], sheet: Grid, x: Int, y: Int) -> Bool {
  points.first() is some(first)
    and sheet.pixel(x + first.x, y + first.y) is not none
    and every point in points {
      sheet.pixel(x + point.x, y + point.y) == sheet.pixel(x + first.x, y + first.y)
    }
}

// The whole group landed on the tally's target.
spec fn is_whole_group(tally: Tally, group: Group, sheet: Grid, x: Int, y: Int) -> Bool {
  tally.source == group.color
    and tally.count == group.points.size
    and every point in group.points { sheet.pixel(x + point.x, y + point.y) == tally.target }
}

spec fn are_whole_groups(tallies: [Tally], groups: [Group], sheet: Grid, x: Int, y: Int) -> Bool {
  tallies.size == groups.size
    and every at, group in groups { is_whole_group(tallies[at], group, sheet, x, y) }
}

proof fn exact_place_keeps_group(frame: Frame, sheet: Sheet, placement: Placement, group: Group) {
  require keeps_colors(frame, sheet, placement), not group.points.is_empty()
  require every point in group.points {
    frame.spans(point) and frame.pixel(placement.flip, point) == group.color
  }

  claim is_solid(group.points, sheet.picture, placement.x, placement.y)
}

proof fn exact_place_fills_block(frame: Frame, sheet: Sheet, placement: Placement, block: Block) {
  require is_exact_at(frame, sheet, placement), is_block_of(frame, placement.flip, block)
  claim block.visible_count <= sheet.picture.visible_in(
    placement.x + block.area.x,
    placement.y + block.area.y,
    block.area.width,
    block.area.height,
  )

  area = block.area
  left = placement.x + area.x
  top = placement.y + area.y

  // Move the block to its place in the sheet, which has each of its pixels and perhaps more.
  same_total(
    area.width,
    area.height,
    area.x,
    area.y,
    (x, y) => visible(frame, placement.flip, x, y),
    left,
    top,
    (x, y) => visible(frame, placement.flip, x - placement.x, y - placement.y),
    false,
    false,
  )
  totals.smaller_total(
    left,
    top,
    area.width,
    area.height,
    (x, y) => visible(frame, placement.flip, x - placement.x, y - placement.y),
    (x, y) => sheet.picture.visible(x, y),
  )
}

// Once each group is known to land on one color, the place is exact unless two share it.
proof fn tallies_show_exactness(
  pattern: Pattern,
  sheet: Sheet,
  placement: Placement,
  tallies: [Tally],
  pairs: [Tally],
) {
  require placement.flip == pattern.flip
  require are_whole_groups(tallies, pattern.groups, sheet.picture, placement.x, placement.y)
  require recoloring.is_one_to_one(pairs), every pair in pairs { tallies.has(pair) }
  require if recoloring.is_uncontested(tallies) { pairs == tallies }
  claim pixels_in(pairs) <= pattern.visible_count
  claim (pixels_in(pairs) == pattern.visible_count) == keeps_colors(pattern.frame, sheet, placement)

  recoloring.pairs_are_part(pairs, tallies)
  prove every tally in tallies { tally.count > 0 }
  if keeps_colors(pattern.frame, sheet, placement) {
    prove every i, a in tallies {
      every j, b in tallies { i == j or a.target != b.target }
    } by {
      prove under(sheet, placement, pattern.groups[i].points[0]) == a.target
      prove under(sheet, placement, pattern.groups[j].points[0]) == b.target
    }
  }
}
