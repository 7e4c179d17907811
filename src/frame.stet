// A source frame, seen without its transparent margins and under each flip.
import ./cells { CellGrid }
import ./geometry { Flip, Point, Rect }
import ./grid { Grid, Pixel }
import ./totals { row_total }

// A smaller frame has no grid, since it would often land on one by chance inside other art.
const min_tile_pixels = 16

pub type Frame {
  pub readonly name: Text,
  pub readonly picture: Grid,
  pub readonly box: Rect,  // the part of the picture that's left after trimming
  pub readonly visible_count: Size,
  pub readonly detail: Size,  // how many pairs of adjacent pixels in the box differ
}
  // Trimming never cuts off a visible pixel.
  claim every y in 0..@picture.height() {
    every x in 0..@picture.width { @picture.at(x, y) is none or @box.has(x, y) }
  }

  // The box is the smallest that does that, since each of its four edges has a visible pixel.
  claim if @visible_count == 0 {
    @box == Rect { x: 0, y: 0, width: 0, height: 0 }
  } else {
    column_is_used(@picture, @box.x)
      and column_is_used(@picture, @box.x + @box.width - 1)
      and row_is_used(@picture, @box.y)
      and row_is_used(@picture, @box.y + @box.height - 1)
  }

  claim @visible_count == @picture.visible_in(@box.x, @box.y, @box.width, @box.height)
  claim @detail == @picture.detail_in(@box.x, @box.y, @box.width, @box.height)

spec fn column_is_used(picture: Grid, x: Int) -> Bool {
  0 <= x < picture.width and any y in 0..picture.height() { picture.at(x, y) is not none }
}

spec fn row_is_used(picture: Grid, y: Int) -> Bool {
  0 <= y < picture.height() and any x in 0..picture.width { picture.at(x, y) is not none }
}

pub fn Frame.new(name: Str, take picture: Grid) -> Frame {
  claim identical(result.picture, old picture)

  visible = visible_points(picture)
  box = geometry.bounds(visible)
  proof totals.trimmed_total(
    picture.width,
    picture.height(),
    box.x,
    box.y,
    box.width,
    box.height,
    (x, y) => picture.visible(x, y),
  )
  Frame { name, picture, box, visible_count: visible.size, detail: count_detail(picture, box) }
}

fn count_detail(picture: Grid, box: Rect) -> Size {
  claim result == picture.detail_in(box.x, box.y, box.width, box.height)

  var count = 0
  for y in box.y..box.y + box.height {
    for x in box.x..box.x + box.width {
      invariant count
        == picture.detail_in(box.x, box.y, box.width, y - box.y)
          + row_total(box.x + 1, y, x - box.x - 1, (i, j) => picture.unlike_left(i, j))
          + if y > box.y {
            row_total(box.x, y, x - box.x, (i, j) => picture.unlike_above(i, j))
          } else {
            0
          }

      if x > box.x and picture.at(x, y) != picture.at(x - 1, y) { count += 1 }
      if y > box.y and picture.at(x, y) != picture.at(x, y - 1) { count += 1 }
    }
  }

  count
}

fn visible_points(picture: Grid) -> List<Point> {
  claim every y in 0..picture.height() {
    every x in 0..picture.width { picture.at(x, y) is none or result.has(Point { x, y }) }
  }

  claim every point in result { picture.at(point.x, point.y) is not none }
  claim result.size == picture.visible_in(0, 0, picture.width, picture.height())

  var points = List<Point>()
  for y in 0..picture.height() {
    for x in 0..picture.width {
      invariant points.size
        == picture.visible_in(0, 0, picture.width, y)
          + row_total(0, y, x, (i, j) => picture.visible(i, j))

      if picture.at(x, y) is not none { points.push(Point { x, y }) }
    }
  }

  points
}

pub fn Frame.is_blank(self) -> Bool {
  claim result == every y in 0..@picture.height() {
    every x in 0..@picture.width { @picture.at(x, y) is none }
  }

  @visible_count == 0
}

pub fn Frame.has_same_grid(self, other: Frame) -> Bool {
  @box == other.box and @picture.has_same_pixels(other.picture)
}

// Returns where in the frame's file a pixel of the trimmed and flipped frame comes from.
pub fn Frame.source_of(self, flip: Flip, x: Int, y: Int) -> Point {
  Point {
    x: @box.x + if flip.mirrors_x { @box.width - 1 - x } else { x },
    y: @box.y + if flip.mirrors_y { @box.height - 1 - y } else { y },
  }
}

pub fn Frame.cell_grid(self) -> CellGrid? {
  if @visible_count < min_tile_pixels { return none }
  CellGrid { width: @picture.width, height: @picture.height() }
}

// Returns how far the trimmed and flipped frame is from the top left of its cell.
pub fn Frame.offset_in_cell(self, flip: Flip) -> Point {
  Point {
    x: if flip.mirrors_x { @picture.width - @box.x - @box.width } else { @box.x },
    y: if flip.mirrors_y { @picture.height() - @box.y - @box.height } else { @box.y },
  }
}

// With the trimmed frame at x,y, the untrimmed one may fill a cell of its grid.
pub fn Frame.cell_at(self, flip: Flip, x: Int, y: Int) -> Rect? {
  cell_grid = try @cell_grid()
  offset = @offset_in_cell(flip)
  cell_grid.cell_from(x - offset.x, y - offset.y)
}

pub fn Frame.is_on_grid(self, flip: Flip, x: Int, y: Int) -> Bool {
  @cell_at(flip, x, y) is not none
}

// Returns the visible pixels of the trimmed and flipped frame, in reading order.
pub fn Frame.art(self, flip: Flip) -> List<Point> {
  var points = List<Point>()
  for y in 0..@box.height {
    for x in 0..@box.width {
      if @at(flip, x, y) is not none { points.push(Point { x, y }) }
    }
  }

  points
}

// Returns a pixel of the trimmed and flipped frame.
pub fn Frame.at(self, flip: Flip, x: Int, y: Int) -> Pixel {
  claim result == @pixel(flip, Point { x, y })

  source = @source_of(flip, x, y)
  @picture.at(source.x, source.y)
}

// The same for proofs. It doesn't use the table of flips, so a slip there can't hide.
pub spec fn Frame.pixel(self, flip: Flip, point: Point) -> Pixel {
  @picture.pixel(
    @box.x + if flip is :horizontal | :both { @box.width - 1 - point.x } else { point.x },
    @box.y + if flip is :vertical | :both { @box.height - 1 - point.y } else { point.y },
  )
}

// The point is in the trimmed frame.
pub spec fn Frame.spans(self, point: Point) -> Bool {
  0 <= point.x < @box.width and 0 <= point.y < @box.height
}

// The trimmed and flipped frame has a visible pixel there.
pub spec fn Frame.shows(self, flip: Flip, point: Point) -> Bool {
  @spans(point) and @pixel(flip, point) is not none
}
