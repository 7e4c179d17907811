// Positions count from 0 at the top left, with x to the right and y down.

pub data Point { x: Int, y: Int }

// In reading order.
pub spec fn Point.is_before(self, x: Int, y: Int) -> Bool { @y < y or (@y == y and @x < x) }

// The two are the same, or meet at a side or a corner.
pub spec fn Point.meets(self, other: Point) -> Bool {
  (@x - other.x).abs() <= 1 and (@y - other.y).abs() <= 1
}

pub data Rect { x: Int, y: Int, width: Size, height: Size }

pub fn Rect.has(self, x: Int, y: Int) -> Bool { @x <= x < @x + @width and @y <= y < @y + @height }

// The same for proofs, where the sums can't overflow.
pub spec fn Rect.covers(self, point: Point) -> Bool {
  @x <= point.x < @x + @width and @y <= point.y < @y + @height
}

pub fn Rect.any(self, is_wanted: fn(Point) -> Bool) -> Bool {
  for y in @y..@y + @height {
    for x in @x..@x + @width {
      if is_wanted(Point { x, y }) { return true }
    }
  }

  false
}

pub fn Rect.encloses(self, other: Rect) -> Bool {
  @x <= other.x <= @x + @width - other.width and @y <= other.y <= @y + @height - other.height
}

pub fn Rect.grown(self, margin: Size) -> Rect {
  Rect { x: @x - margin, y: @y - margin, width: @width + 2 * margin, height: @height + 2 * margin }
}

// It has no width or no height if the two don't overlap.
pub fn Rect.intersection(self, other: Rect) -> Rect {
  x = max(@x, other.x)
  y = max(@y, other.y)
  right = min(@x + @width, other.x + other.width)
  bottom = min(@y + @height, other.y + other.height)
  Rect { x, y, width: max(right - x, 0), height: max(bottom - y, 0) }
}

// Each of its four edges has one of the points.
pub spec fn Rect.is_tight_on(self, points: [Point]) -> Bool {
  (any point in points { point.x == @x })
    and (any point in points { point.y == @y })
    and (any point in points { point.x == @x + @width - 1 })
    and (any point in points { point.y == @y + @height - 1 })
}

// Each point after the first meets an earlier one, so they're all joined.
pub spec fn are_joined(points: [Point]) -> Bool {
  every at in 1..points.size {
    any earlier in 0..at { points[earlier].meets(points[at]) }
  }
}

// Returns the smallest rectangle that has all the points. It's empty if there are none.
pub fn bounds(points: [Point]) -> Rect {
  claim every point in points { result.covers(point) }
  claim if points.is_empty() {
    result == Rect { x: 0, y: 0, width: 0, height: 0 }
  } else {
    result.is_tight_on(points)
  }

  first = points.first() else return Rect { x: 0, y: 0, width: 0, height: 0 }
  var left = first.x, right = first.x, top = first.y, bottom = first.y
  for point in points {
    left = min(left, point.x)
    right = max(right, point.x)
    top = min(top, point.y)
    bottom = max(bottom, point.y)
  }

  Rect { x: left, y: top, width: right - left + 1, height: bottom - top + 1 }
}

// Where several flips fit equally well, the earliest one here is reported.
pub table Flip | mirrors_x: Bool | mirrors_y: Bool | description: Str {
  unflipped    | false           | false           | "not flipped"
  horizontal   | true            | false           | "flipped horizontally"
  vertical     | false           | true            | "flipped vertically"
  both         | true            | true            | "flipped both ways"
}
