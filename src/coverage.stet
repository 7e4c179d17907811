// Keeps track of which frame accounts for each visible pixel of the sheet, and groups the rest.
import ./geometry { Point, Rect }
import ./grid { Grid }

// A frame's position on the command line.
pub type FrameId = u32

// A match that holds pixels. `size` is the number of visible pixels in its frame.
pub data Holder { frame: FrameId, area: Rect, size: Size, is_exact: Bool }

// A position in the coverage's list of holders.
pub type HolderId = u32

type Cell = empty | free | held(HolderId)

pub type Coverage {
  width: Size,
  height: Size,
  cells: List<Cell>,
  pub readonly holders: List<Holder> = [],
}
  claim @cells.size == @width * @height

// Sheet pixels with no source, which are connected by their sides or corners.
pub data Region { area: Rect, pixels: List<Point>, touches: List<FrameId> }

// Its area is the smallest that has all of its pixels. Those are joined, and each is listed once.
pub spec fn Region.is_consistent(self) -> Bool {
  (every pixel in @pixels { @area.covers(pixel) })
    and @area.is_tight_on(@pixels)
    and geometry.are_joined(@pixels)
    and every i, a in @pixels {
      every j, b in @pixels { i == j or a != b }
    }
}

// No free pixel is missing beside these.
pub spec fn Coverage.is_whole(self, points: [Point]) -> Bool {
  every point in points {
    every other: Point {
      points.has(other) or not (@has_free(other) and point.meets(other))
    }
  }
}

pub spec fn are_apart(regions: [Region]) -> Bool {
  every i, a in regions {
    every j, b in regions {
      i == j or every point in a.pixels { not b.pixels.has(point) }
    }
  }
}

pub fn Coverage.new(sheet: Grid) -> Coverage {
  claim result.is_untouched(sheet)

  var cells = List<Cell>()
  for y in 0..sheet.height() {
    for x in 0..sheet.width {
      invariant every j in 0..y {
        every i in 0..sheet.width { cells.get(j * sheet.width + i) == first_cell(sheet, i, j) }
      }

      cells.push(if sheet.at(x, y) is none { :empty } else { :free })
    }
  }

  Coverage { width: sheet.width, height: sheet.height(), cells }
}

// Every visible pixel of the sheet is free.
pub spec fn Coverage.is_untouched(self, sheet: Grid) -> Bool {
  every y: Int {
    every x: Int { @cell(x, y) == first_cell(sheet, x, y) }
  }
}

pub spec fn Coverage.keeps_holders(self, earlier: Coverage) -> Bool {
  every y: Int {
    every x: Int {
      earlier.cell(x, y) is :free or @cell(x, y) == earlier.cell(x, y)
    }
  }
}

pub spec fn Coverage.has_free(self, point: Point) -> Bool { @cell(point.x, point.y) is :free }

spec fn first_cell(sheet: Grid, x: Int, y: Int) -> Cell {
  if sheet.pixel(x, y) is none { :empty } else { :free }
}

spec fn Coverage.cell(self, x: Int, y: Int) -> Cell {
  if 0 <= x < @width and 0 <= y < @height { @cells.get(y * @width + x) else :empty } else { :empty }
}

fn Coverage.at(self, x: Int, y: Int) -> Cell {
  claim result == @cell(x, y)

  if 0 <= x < @width and 0 <= y < @height { @cells[y * @width + x] } else { :empty }
}

pub fn Coverage.is_free(self, x: Int, y: Int) -> Bool { @at(x, y) is :free }

pub fn Coverage.holder(self, x: Int, y: Int) -> HolderId? {
  if @at(x, y) is :held(holder) { holder } else { none }
}

pub fn Coverage.holds_any(self, area: Rect) -> Bool {
  for y in area.y..area.y + area.height {
    for x in area.x..area.x + area.width {
      if @holder(x, y) is not none { return true }
    }
  }

  false
}

pub fn Coverage.free_points(self, area: Rect) -> List<Point> {
  var points = List<Point>()
  for y in area.y..area.y + area.height {
    for x in area.x..area.x + area.width {
      if @is_free(x, y) { points.push(Point { x, y }) }
    }
  }

  points
}

// Gives the match the visible pixels in its area, apart from its neighbors'. One that's already
// held stays with its holder.
pub fn Coverage.hold(edit self, holder: Holder, neighbors: Set<Point> = Set()) {
  claim @keeps_holders(old self)
  claim every point: Point {
    @has_free(point)
      == ((old self).has_free(point) and (neighbors.has(point) or not holder.area.covers(point)))
  }

  area = holder.area
  id = HolderId(@holders.size)
  @holders.push(holder)
  for y in area.y..area.y + area.height {
    for x in area.x..area.x + area.width {
      invariant every point: Point {
        @has_free(point)
          == ((old self).has_free(point)
            and (neighbors.has(point) or not (area.covers(point) and point.is_before(x, y))))
      }

      if @is_free(x, y) and not neighbors.has(Point { x, y }) { @cells[y * @width + x] = :held(id) }
    }
  }
}

// Returns the regions in the reading order of their first pixels.
pub fn Coverage.free_regions(self) -> List<Region> {
  claim every point: Point {
    @has_free(point) == any region in result { region.pixels.has(point) }
  }

  claim every region in result { region.is_consistent() and @is_whole(region.pixels) }
  claim are_apart(result)

  var regions = List<Region>(), is_seen = List.filled(@cells.size, false)
  for at, cell in @cells {
    invariant every point: Point {
      @is_marked(is_seen, point) == any region in regions { region.pixels.has(point) }
    }

    invariant are_apart(regions) and @has_marked_whole(is_seen)

    if cell is :free and not is_seen[at] {
      regions.push(@flood(Point { x: at % @width, y: at / @width }, edit is_seen))
    }
  }

  regions
}

fn Coverage.flood(self, start: Point, edit is_seen: List<Bool>) -> Region {
  proved require @has_free(start) and is_seen.size == @cells.size
  proved require not @is_marked(is_seen, start) and @has_marked_whole(is_seen)
  claim is_seen.size == @cells.size
  claim result.is_consistent() and result.pixels.has(start) and @is_whole(result.pixels)
  claim every point in result.pixels { not @is_marked(old is_seen, point) }
  claim every point: Point {
    @is_marked(is_seen, point) == (@is_marked(old is_seen, point) or result.pixels.has(point))
  }

  var points: List<Point> = [start], next = 0, touches = List<FrameId>()
  is_seen[start.y * @width + start.x] = true
  while points.get(next) is some(point) {
    invariant @is_flooding(points, is_seen, old is_seen) and points.has(start)
    invariant every done in points[..next] { @has_marked_around(is_seen, done) }

    next += 1
    for y in point.y - 1..point.y + 2 {
      for x in point.x - 1..point.x + 2 {
        invariant @is_flooding(points, is_seen, old is_seen) and points.has(start)
        invariant next <= points.size and points[next - 1] == point
        invariant every other: Point {
          @is_marked(is_seen, other)
            or not (@has_free(other) and point.meets(other) and other.is_before(x, y))
        }

        match @at(x, y) {
          :empty => {}
          :held(holder) => touches.push_unique(@holders[holder].frame)
          :free => if not replace(edit is_seen[y * @width + x], true) {
            points.push(Point { x, y })
          }
        }
      }
    }
  }

  Region { area: geometry.bounds(points), pixels: points, touches: touches.sorted() }
}

spec fn Coverage.is_marked(self, is_seen: [Bool], point: Point) -> Bool {
  @has_free(point) and is_seen.get(point.y * @width + point.x) == true
}

spec fn Coverage.has_marked_around(self, is_seen: [Bool], point: Point) -> Bool {
  every other: Point {
    @is_marked(is_seen, other) or not (@has_free(other) and point.meets(other))
  }
}

spec fn Coverage.has_marked_whole(self, is_seen: [Bool]) -> Bool {
  every point: Point {
    not @is_marked(is_seen, point) or @has_marked_around(is_seen, point)
  }
}

// The points are what has been seen since the flood began, once each.
spec fn Coverage.is_flooding(self, points: [Point], is_seen: [Bool], was_seen: [Bool]) -> Bool {
  is_seen.size == @cells.size
    and (every point: Point {
      @is_marked(is_seen, point) == (@is_marked(was_seen, point) or points.has(point))
    })
    and (every point in points { not @is_marked(was_seen, point) })
    and geometry.are_joined(points)
    and every i, a in points {
      every j, b in points { i == j or a != b }
    }
}
