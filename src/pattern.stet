// Scores a flipped frame against many places in the sheet, giving up early on the hopeless ones.
part proofs/pattern

import ./comparison { Offset, Placement, adds_nothing, is_exact_at, keeps_colors, under }
import ./frame { Frame }
import ./geometry { Flip, Point, Rect }
import ./grid { Color, Grid }
import ./recoloring { Tally, pixels_in }
import ./sheet { Sheet }
import ./sheet_index { SheetIndex, Slot }
import ./totals { row_total, same_total, total }

// A frame is cut into this many blocks each way, for a rough comparison of its outline.
const blocks_across = 4

data Block { area: Rect, visible_count: Int }

// The pixels that have one color.
data Group { color: Color, points: List<Point> }

pub type Pattern {
  blocks: List<Block>,
  transparent: List<Point>,
  groups: List<Group>,
  visible_count: Size,
  core: Point,  // a visible pixel, so the piece under it is no neighbor
  pub readonly frame: read Frame,
  pub readonly flip: Flip,
}
  claim @frame.shows(@flip, @core)
  claim every block in @blocks { is_block_of(@frame, @flip, block) }
  claim every point: Point {
    @transparent.has(point) == (@frame.spans(point) and @frame.pixel(@flip, point) is none)
  }
  claim every group in @groups {
    not group.points.is_empty() and every point in group.points {
      @frame.spans(point) and @frame.pixel(@flip, point) == group.color
    }
  }
  claim every point: Point {
    not @frame.spans(point)
      or @transparent.has(point)
      or any group in @groups { group.points.has(point) }
  }
  claim every i, a in @groups {
    every j, b in @groups { i == j or a.color != b.color }
  }
  claim @visible_count == @groups.sum(group => Int(group.points.size))

spec fn visible(frame: Frame, flip: Flip, x: Int, y: Int) -> Int {
  if Int.min_value() <= x <= Int.max_value() and Int.min_value() <= y <= Int.max_value() {
    Int(frame.pixel(flip, Point { x, y }) is not none)
  } else {
    0
  }
}

spec fn is_block_of(frame: Frame, flip: Flip, block: Block) -> Bool {
  area = block.area
  area.x >= 0
    and area.y >= 0
    and (area.width == 0 or area.x + area.width <= frame.box.width)
    and (area.height == 0 or area.y + area.height <= frame.box.height)
    and block.visible_count
      == total(area.x, area.y, area.width, area.height, (x, y) => visible(frame, flip, x, y))
}

pub data Score { change_count: Size, swap_count: Size }

pub fn Pattern.new(frame: Frame, flip: Flip) -> Pattern {
  claim identical(result.frame, frame) and result.flip == flip

  var transparent = List<Point>(), by_color = Map<Color, List<Point>>()
  for y in 0..frame.box.height {
    for x in 0..frame.box.width {
      invariant every point: Point {
        transparent.has(point)
          == (frame.spans(point) and point.is_before(x, y) and frame.pixel(flip, point) is none)
      }

      invariant every color, points in by_color {
        not points.is_empty()
          and every point in points { frame.spans(point) and frame.pixel(flip, point) == color }
      }

      invariant every point: Point {
        if frame.spans(point)
            and point.is_before(x, y)
            and frame.pixel(flip, point) is some(color) {
          by_color.get(color) is some(points) and points.has(point)
        }
      }

      match frame.at(flip, x, y) {
        some(color) => by_color.get_or_insert(color, []).push(Point { x, y })
        none => transparent.push(Point { x, y })
      }
    }
  }

  groups = by_color.map((color, points) => Group { color, points })
  Pattern {
    blocks: cut_blocks(frame, flip),
    transparent,
    visible_count: groups.sum(group => Int(group.points.size)),
    core: most_central(groups.flat_map(group => group.points), frame.box),
    groups,
    frame,
    flip,
  }
}

fn most_central(points: [Point], box: Rect) -> Point {
  claim points.has(result)

  points.min_by(point => (2 * point.x - box.width).abs() + (2 * point.y - box.height).abs())
    else panic("a blank frame isn't searched for")
}

fn cut_blocks(frame: Frame, flip: Flip) -> List<Block> {
  claim every block in result { is_block_of(frame, flip, block) }

  width = frame.box.width.ceil_div(blocks_across)
  height = frame.box.height.ceil_div(blocks_across)
  whole = Rect { ..frame.box, x: 0, y: 0 }
  List.filled_by(blocks_across * blocks_across, at => {
    corner = Point { x: at % blocks_across * width, y: at / blocks_across * height }
    area = Rect { x: corner.x, y: corner.y, width, height }.intersection(whole)
    Block { area, visible_count: count_visible(frame, flip, area) }
  })
}

fn count_visible(frame: Frame, flip: Flip, area: Rect) -> Int {
  claim result
    == total(area.x, area.y, area.width, area.height, (x, y) => visible(frame, flip, x, y))

  var count = 0
  for y in area.y..area.y + area.height {
    for x in area.x..area.x + area.width {
      invariant count
        == total(area.x, area.y, area.width, y - area.y, (i, j) => visible(frame, flip, i, j))
          + row_total(area.x, y, x - area.x, (i, j) => visible(frame, flip, i, j))

      count += Int(frame.at(flip, x, y) is not none)
    }
  }

  count
}

// Keeps its lists from one place to the next, so that rejecting a place allocates nothing.
pub type Scorer {
  pub readonly index: read SheetIndex,
  counts: List<Int>,    // for each slot, and all 0 between groups
  counted: List<Slot>,  // the slots whose count isn't 0
  tallies: List<Tally>,
}
  claim @counted.is_empty() and every count in @counts { count == 0 }

pub fn Scorer.new(index: SheetIndex) -> Scorer {
  claim identical(result.index, index)

  Scorer { index, counts: List.filled(index.slot_count(), 0), counted: [], tallies: [] }
}

// Returns none if more than `limit` pixels differ.
pub fn Scorer.score(edit self, pattern: Pattern, x: Offset, y: Offset, limit: Int) -> Score? {
  spec sheet = (old @index).sheet
  spec placement = Placement { x, y, flip: pattern.flip }
  spec is_exact = is_exact_at(pattern.frame, sheet, placement)
  claim identical(@index, old @index)
  claim if is_exact and limit >= 0 { result is some(score) and score.change_count == 0 }
  claim if result is some(score) { score.change_count <= limit and (limit > 0 or is_exact) }

  // Each pixel that a block has too few is a change. Any that it has too many may be a neighbor's.
  // But the piece under the core isn't a neighbor, so its pixels beyond the frame's were added.
  own = @index.sheet.piece_at(x + pattern.core.x, y + pattern.core.y)
  excess = @index.least_of(own, Rect { ..pattern.frame.box, x, y }) - pattern.frame.visible_count
  prove comparison.piece_under(sheet, placement, pattern.core) == own
  prove if is_exact { own != 0 and excess <= 0 } by {
    comparison.exact_place_bounds_piece(pattern.frame, sheet, placement, own)
  }

  var missing = 0
  for block in pattern.blocks {
    invariant missing >= 0 and (missing == 0 or not is_exact)

    in_sheet = @index.visible_count(Rect { ..block.area, x: x + block.area.x, y: y + block.area.y })
    prove if is_exact { in_sheet >= block.visible_count } by {
      exact_place_fills_block(pattern.frame, sheet, placement, block)
    }

    missing += max(block.visible_count - in_sheet, 0)
    if missing + max(missing + excess, 0) > limit { return none }
  }

  // Neighbors are costly to find, so until the end only that piece counts as added.
  var added = 0
  if own != 0 {
    for point in pattern.transparent {
      invariant added >= 0 and (added == 0 or not (is_exact or limit == 0))

      prove comparison.piece_under(sheet, placement, point)
        == @index.sheet.piece(x + point.x, y + point.y)
      added += Int(@index.sheet.piece_at(x + point.x, y + point.y) == own)
      if added + missing > limit { return none }
    }
  }

  @tallies.clear()
  var slack = limit - added
  for at, group in pattern.groups {
    invariant if is_exact or limit == 0 {
      slack == limit and are_whole_groups(@tallies, pattern.groups[..at], sheet.picture, x, y)
    }

    prove if is_exact { is_solid(group.points, sheet.picture, x, y) } by {
      exact_place_keeps_group(pattern.frame, sheet, placement, group)
    }

    slack -= @tally_group(group, x, y, slack)
    if slack < 0 { return none }
  }

  pairs = recoloring.best_pairs(@tallies)
  prove if is_exact or limit == 0 {
    (pixels_in(pairs) >= pattern.visible_count) == keeps_colors(pattern.frame, sheet, placement)
      and pixels_in(pairs) <= pattern.visible_count
  } by {
    tallies_show_exactness(pattern, sheet, placement, @tallies, pairs)
  }

  lost = pattern.visible_count - pairs.sum(pair => Int(pair.count))
  if lost + added > limit { return none }
  change_count = lost + @count_added(pattern, Placement { x, y, flip: pattern.flip })
  if change_count > limit { return none }
  Score { change_count, swap_count: pairs.count(pair => pair.source != pair.target) }
}

// Counts the sheet's pixels over the frame's transparent ones, apart from neighbors.
fn Scorer.count_added(self, pattern: Pattern, placement: Placement) -> Int {
  proved require placement.flip == pattern.flip
  claim result >= 0 and (result == 0) == adds_nothing(pattern.frame, @index.sheet, placement)

  Placement { x, y, .. } = placement
  covered = pattern.transparent.filter(point => @index.slot_at(x + point.x, y + point.y) != 0)
  prove every point: Point {
    covered.has(point)
      == (pattern.transparent.has(point) and under(@index.sheet, placement, point) is not none)
  }

  prove every point: Point {
    if pattern.frame.spans(point) and pattern.frame.pixel(pattern.flip, point) is none {
      under(@index.sheet, placement, point) is none or covered.has(point)
    }
  }

  if covered.is_empty() { return 0 }
  neighbors = comparison.find_neighbors(pattern.frame, @index.sheet, placement)
  added = covered.filter(point => not neighbors.has(Point { x: x + point.x, y: y + point.y }))
  prove every point: Point {
    added.has(point)
      == (covered.has(point)
        and not comparison.is_neighbor(pattern.frame, @index.sheet, placement, point))
  }

  prove added.is_empty() or added.has(added[0])
  added.size
}

// A frame's color can become only one of the sheet's, so at least the pixels that don't have the
// commonest are changed. Returns how many those are, but stops counting once they're over `slack`.
inline fn Scorer.tally_group(edit self, group: Group, x: Offset, y: Offset, slack: Int) -> Int {
  proved require not group.points.is_empty()
  claim identical(@index, old @index)
  claim result >= 0
  claim if slack >= 0 {
    (result == 0) == is_solid(group.points, @index.sheet.picture, x, y)
  }

  claim if slack >= 0 and result == 0 {
    @tallies.size == (old @tallies).size + 1
      and (old @tallies).is_prefix_of(@tallies)
      and is_whole_group(@tallies[@tallies.size - 1], group, @index.sheet.picture, x, y)
  }

  var seen = 0, commonest = 0
  for at, point in group.points {
    invariant seen == at and 0 <= commonest <= seen
    invariant every slot, count in @counts {
      0 <= count <= commonest and (count == 0 or any each in @counted { each == slot })
    }

    invariant at == 0
      or (seen == commonest) == is_solid(group.points[..at], @index.sheet.picture, x, y)
    invariant if at > 0 and seen == commonest {
      @counted.size == 1
        and @counts.get(@counted[0]) == seen
        and @index.pixel_of(@counted[0])
          == @index.sheet.picture.pixel(x + group.points[0].x, y + group.points[0].y)
    }

    slot = @index.slot_at(x + point.x, y + point.y)
    if slot != 0 {
      if @counts[slot] == 0 { @counted.push(slot) }
      @counts[slot] += 1
      commonest = max(commonest, @counts[slot])
    }

    seen += 1
    if seen - commonest > slack { break }
  }

  spec counts = @counts
  for at, slot in @counted {
    invariant every i, count in @counts {
      count == 0 or any each in @counted[at..] { each == i }
    }

    invariant at > 0 or @counts == counts
    invariant if at > 0 and seen == commonest and slack >= 0 {
      is_whole_group(@tallies[@tallies.size - 1], group, @index.sheet.picture, x, y)
    }

    @tallies.push(Tally {
      source: group.color,
      target: @index.color(slot),
      count: replace(edit @counts[slot], 0),
    })
  }

  @counted.clear()
  seen - commonest
}
