// Scores a flipped frame against many places in the sheet, giving up early on the hopeless ones.
import ./frame { Frame }
import ./geometry { Flip, Point }
import ./grid { Color }
import ./recoloring { Tally }
import ./sheet_index { SheetIndex, Slot }

pub type Pattern {
  transparent: List<Point>,
  groups: List<(Color, List<Point>)>,
  visible_count: Size,
}

pub data Score { change_count: Size, swap_count: Size }

pub fn Pattern.new(frame: Frame, flip: Flip) -> Pattern {
  var transparent = List<Point>(), by_color = Map<Color, List<Point>>()
  for y in 0..frame.box.height {
    for x in 0..frame.box.width {
      match frame.at(flip, x, y) {
        some(color) => by_color.get_or_insert(color, []).push(Point { x, y })
        none => transparent.push(Point { x, y })
      }
    }
  }

  groups = by_color.map((color, points) => (color, points))
  Pattern { transparent, groups, visible_count: frame.visible_count }
}

// Keeps its lists from one place to the next, so that rejecting a place allocates nothing.
pub type Scorer {
  index: read SheetIndex,
  counts: List<Int>,    // for each slot, and all 0 between groups
  counted: List<Slot>,  // the slots whose count isn't 0
  tallies: List<Tally>,
}

pub fn Scorer.new(index: SheetIndex) -> Scorer {
  Scorer { index, counts: List.filled(index.slot_count(), 0), counted: [], tallies: [] }
}

// Returns none if more than `limit` pixels differ.
pub fn Scorer.score(edit self, pattern: Pattern, x: Int, y: Int, limit: Int) -> Score? {
  var added = 0
  for point in pattern.transparent {
    added += Int(@index.slot_at(x + point.x, y + point.y) != 0)
    if added > limit { return none }
  }

  @tallies.clear()
  var slack = limit - added
  for (color, points) in pattern.groups {
    slack -= @tally_group(color, points, x, y, slack)
    if slack < 0 { return none }
  }

  pairs = recoloring.best_pairs(@tallies)
  change_count = added + pattern.visible_count - pairs.sum(pair => Int(pair.count))
  if change_count > limit { return none }
  Score { change_count, swap_count: pairs.count(pair => pair.source != pair.target) }
}

// A frame's color can become only one of the sheet's, so at least the pixels that don't have the
// commonest are changed. Returns how many those are, but stops counting once they're over `slack`.
inline fn Scorer.tally_group(
  edit self,
  source: Color,
  points: [Point],
  x: Int,
  y: Int,
  slack: Int,
) -> Int {
  var seen = 0, commonest = 0
  for point in points {
    slot = @index.slot_at(x + point.x, y + point.y)
    if slot != 0 {
      if @counts[slot] == 0 { @counted.push(slot) }
      @counts[slot] += 1
      commonest = max(commonest, @counts[slot])
    }

    seen += 1
    if seen - commonest > slack { break }
  }

  for slot in @counted {
    @tallies.push(Tally {
      source,
      target: @index.color(slot),
      count: replace(edit @counts[slot], 0),
    })
  }

  @counted.clear()
  seen - commonest
}
