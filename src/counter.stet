// Counts the marked pixels in any rectangle of the sheet, in constant time.
import ./geometry { Rect }
import ./grid { Grid }
import ./totals { row_total, total }

// A summed-area table. It covers one more column and row than the sheet, since a pixel there can
// differ from the one beside it.
pub type Counter { width: Size, height: Size, sums: List<Int> }

// It's 1 if the pixel is marked, and otherwise 0.
pub spec fn Counter.mark(self, x: Int, y: Int) -> Int {
  @corner(x + 1, y + 1) - @corner(x, y + 1) - @corner(x + 1, y) + @corner(x, y)
}

spec fn Counter.corner(self, x: Int, y: Int) -> Int {
  entry(@sums, @width + 1, min(max(x, 0), @width), min(max(y, 0), @height))
}

spec fn entry(sums: [Int], stride: Int, x: Int, y: Int) -> Int { sums.get(y * stride + x) else 0 }

spec fn step(sums: [Int], stride: Int, x: Int, y: Int) -> Int {
  entry(sums, stride, x + 1, y + 1)
    - entry(sums, stride, x, y + 1)
    - entry(sums, stride, x + 1, y)
    + entry(sums, stride, x, y)
}

pub fn Counter.new(sheet: Grid, is_marked: fn(Int, Int) -> Bool) -> Counter {
  claim every y: Int {
    every x: Int {
      result.mark(x, y)
        == Int(0 <= x <= sheet.width and 0 <= y <= sheet.height() and is_marked(x, y))
    }
  }

  width = sheet.width + 1
  height = sheet.height() + 1
  stride = width + 1
  var sums = List.filled(stride * (height + 1), 0)
  for y in 0..height {
    var in_row = 0
    for x in 0..width {
      invariant every j in 0..=height { entry(sums, stride, 0, j) == 0 }
      invariant every j in 0..y {
        every i in 0..width { step(sums, stride, i, j) == Int(is_marked(i, j)) }
      }

      invariant every i in 0..x { step(sums, stride, i, y) == Int(is_marked(i, y)) }
      invariant in_row == entry(sums, stride, x, y + 1) - entry(sums, stride, x, y)

      in_row += Int(is_marked(x, y))
      sums[(y + 1) * stride + x + 1] = sums[y * stride + x + 1] + in_row
    }
  }

  Counter { width, height, sums }
}

// Nothing is marked beyond the table, so the area is cut to fit it.
pub inline fn Counter.count(self, area: Rect) -> Int {
  claim result == total(area.x, area.y, area.width, area.height, (x, y) => @mark(x, y))

  proof corners_give_total(self, area.x, area.y, area.width, area.height)
  left = area.x.clamp(0, @width)
  right = (area.x + area.width).clamp(0, @width)
  top = area.y.clamp(0, @height) * (@width + 1)
  bottom = (area.y + area.height).clamp(0, @height) * (@width + 1)
  @sums[bottom + right] - @sums[bottom + left] - @sums[top + right] + @sums[top + left]
}

proof fn corners_give_total(counter: Counter, left: Int, top: Int, width: Int, height: Int) {
  require width >= 0, height >= 0
  decreases height
  claim total(left, top, width, height, (x, y) => counter.mark(x, y))
    == counter.corner(left + width, top + height)
      - counter.corner(left, top + height)
      - counter.corner(left + width, top)
      + counter.corner(left, top)

  if height > 0 {
    corners_give_total(counter, left, top, width, height - 1)
    corners_give_row(counter, left, top + height - 1, width)
  }
}

proof fn corners_give_row(counter: Counter, left: Int, top: Int, width: Int) {
  require width >= 0
  claim row_total(left, top, width, (x, y) => counter.mark(x, y))
    == counter.corner(left + width, top + 1)
      - counter.corner(left, top + 1)
      - counter.corner(left + width, top)
      + counter.corner(left, top)
}
