// Scores a flipped frame against many places in the sheet, giving up early on the hopeless ones.
import ./frame { Frame }
import ./geometry { Flip, Point, Rect }
import ./grid { Color }
import ./recoloring { Tally }
import ./sheet_index { SheetIndex, Slot }

// A frame is cut into this many blocks each way, for a rough comparison of its outline.
const blocks_across = 4

data Block { area: Rect, visible_count: Int }

pub type Pattern {
  blocks: List<Block>,
  transparent: List<Point>,
  groups: List<(Color, List<Point>)>,
  visible_count: Size,
}

pub data Score { change_count: Size, swap_count: Size }

pub fn Pattern.new(frame: Frame, flip: Flip) -> Pattern {
  var transparent = List<Point>(), by_color = Map<Color, List<Point>>()
  for y in 0..frame.box.height {
    for x in 0..frame.box.width {
      match frame.at(flip, x, y) {
        some(color) => by_color.get_or_insert(color, []).push(Point { x, y })
        none => transparent.push(Point { x, y })
      }
    }
  }

  groups = by_color.map((color, points) => (color, points))
  Pattern {
    blocks: cut_blocks(frame, flip),
    transparent,
    groups,
    visible_count: frame.visible_count,
  }
}

fn cut_blocks(frame: Frame, flip: Flip) -> List<Block> {
  width = frame.box.width.ceil_div(blocks_across)
  height = frame.box.height.ceil_div(blocks_across)
  whole = Rect { ..frame.box, x: 0, y: 0 }
  List.filled_by(blocks_across * blocks_across, at => {
    corner = Point { x: at % blocks_across * width, y: at / blocks_across * height }
    area = Rect { x: corner.x, y: corner.y, width, height }.intersection(whole)
    var visible_count = 0
    for y in area.y..area.y + area.height {
      for x in area.x..area.x + area.width {
        visible_count += Int(frame.at(flip, x, y) is not none)
      }
    }

    Block { area, visible_count }
  })
}

// Keeps its lists from one place to the next, so that rejecting a place allocates nothing.
pub type Scorer {
  index: read SheetIndex,
  counts: List<Int>,    // for each slot, and all 0 between groups
  counted: List<Slot>,  // the slots whose count isn't 0
  tallies: List<Tally>,
}

pub fn Scorer.new(index: SheetIndex) -> Scorer {
  Scorer { index, counts: List.filled(index.slot_count(), 0), counted: [], tallies: [] }
}

// Returns none if more than `limit` pixels differ.
pub fn Scorer.score(edit self, pattern: Pattern, x: Int, y: Int, limit: Int) -> Score? {
  // Each pixel that a block has too many or too few is a change.
  var outline_changes = 0
  for block in pattern.blocks {
    in_sheet = @index.visible_count(Rect { ..block.area, x: x + block.area.x, y: y + block.area.y })
    outline_changes += (in_sheet - block.visible_count).abs()
    if outline_changes > limit { return none }
  }

  var added = 0
  for point in pattern.transparent {
    added += Int(@index.slot_at(x + point.x, y + point.y) != 0)
    if added > limit { return none }
  }

  @tallies.clear()
  var slack = limit - added
  for (color, points) in pattern.groups {
    slack -= @tally_group(color, points, x, y, slack)
    if slack < 0 { return none }
  }

  pairs = recoloring.best_pairs(@tallies)
  change_count = added + pattern.visible_count - pairs.sum(pair => Int(pair.count))
  if change_count > limit { return none }
  Score { change_count, swap_count: pairs.count(pair => pair.source != pair.target) }
}

// A frame's color can become only one of the sheet's, so at least the pixels that don't have the
// commonest are changed. Returns how many those are, but stops counting once they're over `slack`.
inline fn Scorer.tally_group(
  edit self,
  source: Color,
  points: [Point],
  x: Int,
  y: Int,
  slack: Int,
) -> Int {
  var seen = 0, commonest = 0
  for point in points {
    slot = @index.slot_at(x + point.x, y + point.y)
    if slot != 0 {
      if @counts[slot] == 0 { @counted.push(slot) }
      @counts[slot] += 1
      commonest = max(commonest, @counts[slot])
    }

    seen += 1
    if seen - commonest > slack { break }
  }

  for slot in @counted {
    @tallies.push(Tally {
      source,
      target: @index.color(slot),
      count: replace(edit @counts[slot], 0),
    })
  }

  @counted.clear()
  seen - commonest
}
