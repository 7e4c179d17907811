// Lays a frame on the sheet and says which pixels differ. Every match in the report is made here,
// so a slip in the search can miss a match, but can't misdescribe one.
part proofs/comparison

import ./frame { Frame }
import ./geometry { Flip, Point, Rect }
import ./grid { Color, Pixel }
import ./recoloring { Recoloring, Tally }
import ./sheet { PieceId, Sheet }

// A place in the sheet for the top left corner of a trimmed and flipped frame.
pub data Placement { x: Offset, y: Offset, flip: Flip }
pub type Offset = Int where -(1 << 56) <= it <= 1 << 56  // a Size, or the negative of one

pub type Match {
  pub readonly area: Rect,  // in the sheet, whose edges it may overhang
  pub readonly flip: Flip,
  pub readonly recoloring: Recoloring,
  pub readonly changes: List<Point>,   // in the sheet, in reading order
  pub readonly neighbors: Set<Point>,  // the sheet's pixels in the area that aren't part of it
}

pub fn Match.is_exact(self) -> Bool { @changes.is_empty() }

pub fn Match.placement(self) -> Placement { Placement { x: @area.x, y: @area.y, flip: @flip } }

pub spec fn Match.covers(self, point: Point) -> Bool {
  @area.covers(point) and not @neighbors.has(point)
}

// One of the other match's changed pixels is in this one's box, and isn't a neighbor's.
pub fn Match.has_change_of(self, other: Match) -> Bool {
  claim result or every point in other.changes { not (@covers(point) and other.area.covers(point)) }

  overlap = @area.intersection(other.area)
  overlap.width > 0 and overlap.height > 0 and other.changes.any(point => @has(point))
}

pub fn Match.has(self, point: Point) -> Bool {
  @area.has(point.x, point.y) and not @neighbors.has(point)
}

// Returns where in the frame's file a point of the match comes from.
pub fn Match.origin_of(self, point: Point, frame: Frame) -> Point {
  claim @lays(frame, result, point)

  frame.source_of(@flip, point.x - @area.x, point.y - @area.y)
}

// The same for proofs.
pub spec fn Match.lays(self, frame: Frame, origin: Point, point: Point) -> Bool {
  (x, y) = (point.x - @area.x, point.y - @area.y)
  origin.x == frame.box.x + (if @flip is :horizontal | :both { frame.box.width - 1 - x } else { x })
    and origin.y
      == frame.box.y + (if @flip is :vertical | :both { frame.box.height - 1 - y } else { y })
}

// Returns the frame's pixel that lies on a point of the match.
pub fn Match.frame_pixel(self, point: Point, frame: Frame) -> Pixel {
  claim every origin: Point {
    not @lays(frame, origin, point) or result == frame.picture.pixel(origin.x, origin.y)
  }

  @placement().frame_pixel(point, frame)
}

// Returns a pixel of the sheet's sprite, with its flip undone. A neighbor's counts as transparent.
pub fn Match.sprite_pixel(self, sheet: Sheet, point: Point) -> Pixel {
  claim result == @unflipped(sheet, point)

  x = @area.x + if @flip.mirrors_x { @area.width - 1 - point.x } else { point.x }
  y = @area.y + if @flip.mirrors_y { @area.height - 1 - point.y } else { point.y }
  if @neighbors.has(Point { x, y }) { none } else { sheet.picture.at(x, y) }
}

// The same for proofs.
pub spec fn Match.unflipped(self, sheet: Sheet, point: Point) -> Pixel {
  x = @area.x + if @flip is :horizontal | :both { @area.width - 1 - point.x } else { point.x }
  y = @area.y + if @flip is :vertical | :both { @area.height - 1 - point.y } else { point.y }
  if any other in @neighbors { other.x == x and other.y == y } {
    none
  } else {
    sheet.picture.pixel(x, y)
  }
}

// The untrimmed frame fills the cell, which is one of its own grid's.
pub fn Placement.in_cell(cell: Rect, frame: Frame, flip: Flip) -> Placement {
  offset = frame.offset_in_cell(flip)
  Placement { x: cell.x + offset.x, y: cell.y + offset.y, flip }
}

pub fn Placement.area(self, frame: Frame) -> Rect { Rect { ..frame.box, x: @x, y: @y } }

// Returns the frame's pixel that lies on a point of the sheet. All beyond its box is transparent.
pub fn Placement.frame_pixel(self, point: Point, frame: Frame) -> Pixel {
  frame.at(@flip, point.x - @x, point.y - @y)
}

// The frame has a visible pixel at this point of the sheet.
pub fn Placement.shows(self, point: Point, frame: Frame) -> Bool {
  @frame_pixel(point, frame) is not none
}

// A neighbor is a piece that reaches outside the frame's box, and has no pixel under a visible
// pixel of the frame. The point is in the trimmed and flipped frame, as for `under`.
pub spec fn is_neighbor(frame: Frame, sheet: Sheet, placement: Placement, point: Point) -> Bool {
  piece = piece_under(sheet, placement, point)
  piece != 0
    and sheet.reaches_outside(piece, Rect { ..frame.box, x: placement.x, y: placement.y })
    and not lies_under(frame, sheet, placement, piece)
}

pub spec fn lies_under(frame: Frame, sheet: Sheet, placement: Placement, piece: PieceId) -> Bool {
  any point: Point {
    frame.shows(placement.flip, point) and piece_under(sheet, placement, point) == piece
  }
}

// The frame is in the sheet exactly here.
pub spec fn is_exact_at(frame: Frame, sheet: Sheet, placement: Placement) -> Bool {
  keeps_colors(frame, sheet, placement) and adds_nothing(frame, sheet, placement)
}

// This names no recoloring: one exists just when the frame's visible pixels are visible in the
// sheet, and the same pairs of them are alike on both sides.
pub spec fn keeps_colors(frame: Frame, sheet: Sheet, placement: Placement) -> Bool {
  every a: Point {
    if frame.shows(placement.flip, a) {
      under(sheet, placement, a) is not none and every b: Point {
        if frame.shows(placement.flip, b) {
          (frame.pixel(placement.flip, a) == frame.pixel(placement.flip, b))
            == (under(sheet, placement, a) == under(sheet, placement, b))
        }
      }
    }
  }
}

// Any art over the frame's transparent pixels is a neighbor's.
pub spec fn adds_nothing(frame: Frame, sheet: Sheet, placement: Placement) -> Bool {
  every point: Point {
    if frame.spans(point) and frame.pixel(placement.flip, point) is none {
      under(sheet, placement, point) is none or is_neighbor(frame, sheet, placement, point)
    }
  }
}

// So `is_exact_at` asks no more than the spec does, or else a missed match could pass for a near
// one.
pub proof fn any_recoloring_makes_a_place_exact(
  frame: Frame,
  sheet: Sheet,
  placement: Placement,
  recoloring: Recoloring,
) {
  require every point: Point {
    not frame.spans(point)
      or is_neighbor(frame, sheet, placement, point)
      or is_reproduced(
        frame.pixel(placement.flip, point),
        under(sheet, placement, point),
        recoloring,
      )
  }

  claim is_exact_at(frame, sheet, placement)
}

// However tightly it's packed, an unedited sprite is exact if it touches no other art, and has no
// piece of other art wholly inside its box.
pub proof fn packing_spoils_no_exact_place(frame: Frame, sheet: Sheet, placement: Placement) {
  require keeps_colors(frame, sheet, placement), touches_nothing(frame, sheet, placement)
  require every point: Point {
    if frame.spans(point)
        and not frame.shows(placement.flip, point)
        and under(sheet, placement, point) is not none {
      sheet.reaches_outside(piece_under(sheet, placement, point), Rect {
        ..frame.box,
        x: placement.x,
        y: placement.y,
      })
    }
  }

  claim is_exact_at(frame, sheet, placement)

  prove every a: Point {
    every b: Point {
      if frame.shows(placement.flip, a)
          and frame.spans(b)
          and piece_under(sheet, placement, a) == piece_under(sheet, placement, b) {
        frame.shows(placement.flip, b)
      }
    }
  } by {
    spec pixels = sheet.pieces[piece_under(sheet, placement, a) - 1].pixels
    prove pixels.has(Point { x: placement.x + a.x, y: placement.y + a.y })
    prove pixels.has(Point { x: placement.x + b.x, y: placement.y + b.y })
    prove every point in pixels { sheet.piece(point.x, point.y) != 0 }
    joined_art_is_on_one_side(frame, sheet, placement, pixels, pixels.size)
  }
}

// No other art meets the frame's visible pixels at a side or a corner.
pub spec fn touches_nothing(frame: Frame, sheet: Sheet, placement: Placement) -> Bool {
  every a: Point {
    every b: Point {
      if frame.shows(placement.flip, a) and a.meets(b) {
        frame.shows(placement.flip, b) or under(sheet, placement, b) is none
      }
    }
  }
}

pub spec fn has_exact_place(frame: Frame, sheet: Sheet) -> Bool {
  any placement: Placement { is_exact_at(frame, sheet, placement) }
}

// The match is what laying this frame on this sheet shows, as `compare`'s claims say.
pub spec fn Match.is_true_of(self, frame: Frame, sheet: Sheet) -> Bool {
  any placement: Placement {
    @flip == placement.flip
      and @area
        == Rect { x: placement.x, y: placement.y, width: frame.box.width, height: frame.box.height }
      and @changes.is_empty() == is_exact_at(frame, sheet, placement)
      and are_neighbors(@neighbors, frame, sheet, placement)
      and every point: Point {
        @changes.has(point) == differs(frame, sheet, placement, @recoloring, point)
      }
  }
}

// The same, in terms of the frame's file.
pub proof fn changes_are_differences(found: Match, frame: Frame, sheet: Sheet) {
  require found.is_true_of(frame, sheet)
  claim every point in found.changes { found.covers(point) }
  claim every point: Point {
    every origin: Point {
      if found.covers(point) and found.lays(frame, origin, point) {
        found.changes.has(point)
          or is_reproduced(
            frame.picture.pixel(origin.x, origin.y),
            sheet.picture.pixel(point.x, point.y),
            found.recoloring,
          )
      }
    }
  }
}

// The sheet's pixel under a point of the trimmed and flipped frame.
pub spec fn under(sheet: Sheet, placement: Placement, point: Point) -> Pixel {
  sheet.picture.pixel(placement.x + point.x, placement.y + point.y)
}

pub spec fn piece_under(sheet: Sheet, placement: Placement, point: Point) -> PieceId {
  sheet.piece(placement.x + point.x, placement.y + point.y)
}

// The points, which are in the sheet, are the neighbors' pixels in the frame's box.
pub spec fn are_neighbors(
  points: Set<Point>,
  frame: Frame,
  sheet: Sheet,
  placement: Placement,
) -> Bool {
  every point: Point {
    x = point.x - placement.x
    y = point.y - placement.y
    points.has(point)
      == (0 <= x < frame.box.width
        and 0 <= y < frame.box.height
        and is_neighbor(frame, sheet, placement, Point { x, y }))
  }
}

pub fn compare(frame: Frame, sheet: Sheet, placement: Placement) -> Match {
  claim result.flip == placement.flip
  claim result.area
    == Rect { x: placement.x, y: placement.y, width: frame.box.width, height: frame.box.height }

  // The changes are the pixels of the area that differ, apart from neighbors, and no others.
  claim every point: Point {
    result.changes.has(point) == differs(frame, sheet, placement, result.recoloring, point)
  }

  // An exact place is never taken for a near match, nor the reverse.
  claim result.is_exact() == is_exact_at(frame, sheet, placement)
  claim result.is_true_of(frame, sheet)

  // The spec's promise, stated for the untrimmed frame as the artist drew it.
  claim if result.is_exact() {
    every y in 0..frame.picture.height() {
      every x in 0..frame.picture.width {
        frame.picture.at(x, y) is none
          or is_reproduced(
            frame.picture.at(x, y),
            sheet.picture.at(landing_x(frame, placement, x), landing_y(frame, placement, y)),
            result.recoloring,
          )
      }
    }
  } by {
    if result.is_exact() {
      exact_lands_everywhere(frame, sheet, placement, result.recoloring)
    }
  }

  recoloring = Recoloring.best(tally_colors(frame, sheet, placement))
  neighbors = find_neighbors(frame, sheet, placement)
  Match {
    area: placement.area(frame),
    flip: placement.flip,
    recoloring,
    changes: find_changes(frame, sheet, placement, recoloring, neighbors),
    neighbors,
  }
}

pub fn find_neighbors(frame: Frame, sheet: Sheet, placement: Placement) -> Set<Point> {
  claim are_neighbors(result, frame, sheet, placement)

  area = placement.area(frame)
  var underlying = Set<PieceId>(), reaching_out = List<Point>()
  for y in 0..frame.box.height {
    for x in 0..frame.box.width {
      invariant every piece: PieceId {
        underlying.has(piece) == any point: Point {
          point.is_before(x, y)
            and frame.shows(placement.flip, point)
            and piece_under(sheet, placement, point) == piece
        }
      }

      invariant every point: Point {
        reaching_out.has(point)
          == (area.covers(point)
            and point.is_before(placement.x + x, placement.y + y)
            and not frame.shows(placement.flip, Point {
              x: point.x - placement.x,
              y: point.y - placement.y,
            })
            and sheet.piece(point.x, point.y) != 0
            and sheet.reaches_outside(sheet.piece(point.x, point.y), area))
      }

      piece = sheet.piece_at(placement.x + x, placement.y + y)
      prove piece == piece_under(sheet, placement, Point { x, y })
      if frame.at(placement.flip, x, y) is not none {
        underlying.add(piece)
      } else if piece != 0 and sheet.has_part_outside(piece, area) {
        reaching_out.push(Point { x: placement.x + x, y: placement.y + y })
      }
    }
  }

  Set.of(reaching_out.filter(point => not underlying.has(sheet.piece_at(point.x, point.y))))
}

fn find_changes(
  frame: Frame,
  sheet: Sheet,
  placement: Placement,
  recoloring: Recoloring,
  neighbors: Set<Point>,
) -> List<Point> {
  proved require are_neighbors(neighbors, frame, sheet, placement)
  claim every point: Point {
    result.has(point) == differs(frame, sheet, placement, recoloring, point)
  }

  var changes = List<Point>()
  for y in 0..frame.box.height {
    for x in 0..frame.box.width {
      invariant every point: Point {
        changes.has(point)
          == ((point.y < placement.y + y
              or (point.y == placement.y + y and point.x < placement.x + x))
            and differs(frame, sheet, placement, recoloring, point))
      }

      here = Point { x: placement.x + x, y: placement.y + y }
      if is_changed(frame.at(placement.flip, x, y), sheet.picture.at(here.x, here.y), recoloring)
          and not neighbors.has(here) {
        changes.push(here)
      }
    }
  }

  changes
}

fn is_changed(source: Pixel, target: Pixel, recoloring: Recoloring) -> Bool {
  color = source else return target is not none
  expected = recoloring.colors.get(color) else return true
  target != expected
}

fn tally_colors(frame: Frame, sheet: Sheet, placement: Placement) -> List<Tally> {
  claim if is_exact_at(frame, sheet, placement) { recoloring.is_uncontested(result) }
  claim every point: Point {
    if frame.spans(point)
        and frame.pixel(placement.flip, point) is some(source)
        and under(sheet, placement, point) is some(target) {
      any tally in result { tally.source == source and tally.target == target }
    }
  }

  var counts = Map<(Color, Color), Int>()
  for y in 0..frame.box.height {
    for x in 0..frame.box.width {
      invariant every pair, count in counts {
        count > 0 and any point: Point {
          frame.spans(point)
            and frame.pixel(placement.flip, point) == pair.0
            and under(sheet, placement, point) == pair.1
        }
      }

      invariant every point: Point {
        if frame.spans(point)
            and point.is_before(x, y)
            and frame.pixel(placement.flip, point) is some(source)
            and under(sheet, placement, point) is some(target) {
          counts.has((source, target))
        }
      }

      spec here = Point { x, y }
      prove under(sheet, placement, here) == sheet.picture.at(placement.x + x, placement.y + y)
      source = frame.at(placement.flip, x, y) else continue
      target = sheet.picture.at(placement.x + x, placement.y + y) else continue
      counts.increment((source, target))
    }
  }

  counts.map(((source, target), count) => Tally { source, target, count })
}

pub spec fn is_reproduced(source: Pixel, target: Pixel, recoloring: Recoloring) -> Bool {
  match source {
    none => target is none
    some(color) => target is not none and recoloring.colors.get(color) == target
  }
}

spec fn differs(
  frame: Frame,
  sheet: Sheet,
  placement: Placement,
  recoloring: Recoloring,
  point: Point,
) -> Bool {
  x = point.x - placement.x
  y = point.y - placement.y
  0 <= x < frame.box.width
    and 0 <= y < frame.box.height
    and not is_neighbor(frame, sheet, placement, Point { x, y })
    and not is_reproduced(
      frame.pixel(placement.flip, Point { x, y }),
      sheet.picture.pixel(point.x, point.y),
      recoloring,
    )
}

// These say where a column and a row of the frame's file land in the sheet.
spec fn landing_x(frame: Frame, placement: Placement, x: Int) -> Int {
  is_mirrored = placement.flip is :horizontal | :both
  placement.x + if is_mirrored { frame.box.x + frame.box.width - 1 - x } else { x - frame.box.x }
}

spec fn landing_y(frame: Frame, placement: Placement, y: Int) -> Int {
  is_mirrored = placement.flip is :vertical | :both
  placement.y + if is_mirrored { frame.box.y + frame.box.height - 1 - y } else { y - frame.box.y }
}
