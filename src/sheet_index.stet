// The sheet, arranged so that the search can reject most places after a few lookups.
import ./coverage { Coverage }
import ./geometry { Rect }
import ./grid { Color, Grid }

// A color's position in the index's palette. 0 is transparent.
pub type Slot = u32

pub type SheetIndex {
  pub readonly width: Size,
  pub readonly height: Size,
  slots: List<Slot>,
  colors: List<Color>,
  visible: Counter,
  free: Counter,
  unlike_left: Counter,
  unlike_above: Counter,
}

pub fn SheetIndex.new(sheet: Grid, coverage: Coverage) -> SheetIndex {
  var slots = List<Slot>(), slot_of = Map<Color, Slot>()
  for y in 0..sheet.height() {
    for x in 0..sheet.width {
      next = Slot(slot_of.size + 1)
      slots.push(if sheet.at(x, y) is some(color) { slot_of.get_or_insert(color, next) } else { 0 })
    }
  }

  SheetIndex {
    width: sheet.width,
    height: sheet.height(),
    slots,
    colors: slot_of.keys(),
    visible: Counter(sheet, (x, y) => sheet.at(x, y) is not none),
    free: Counter(sheet, (x, y) => coverage.is_free(x, y)),
    unlike_left: Counter(sheet, (x, y) => sheet.at(x, y) != sheet.at(x - 1, y)),
    unlike_above: Counter(sheet, (x, y) => sheet.at(x, y) != sheet.at(x, y - 1)),
  }
}

pub fn SheetIndex.slot_count(self) -> Int { @colors.size + 1 }

pub fn SheetIndex.color(self, slot: Slot) -> Color { @colors[slot - 1] }

pub inline fn SheetIndex.slot_at(self, x: Int, y: Int) -> Slot {
  if 0 <= x < @width and 0 <= y < @height { @slots[y * @width + x] } else { 0 }
}

pub inline fn SheetIndex.visible_count(self, area: Rect) -> Int { @visible.count(area) }

// Counts the pixels that were free when the index was made.
pub inline fn SheetIndex.free_count(self, area: Rect) -> Int { @free.count(area) }

// Counts the pairs of neighboring pixels that differ, as `Frame.detail` does.
pub inline fn SheetIndex.detail(self, area: Rect) -> Int {
  @unlike_left.count(Rect { ..area, x: area.x + 1, width: area.width - 1 })
    + @unlike_above.count(Rect { ..area, y: area.y + 1, height: area.height - 1 })
}

// A summed-area table, which counts the marked pixels in any rectangle in constant time. It covers
// one more column and row than the sheet, since a pixel there can differ from its neighbor.
type Counter { width: Size, height: Size, sums: List<Int> }

fn Counter.new(sheet: Grid, is_marked: fn(Int, Int) -> Bool) -> Counter {
  width = sheet.width + 1
  height = sheet.height() + 1
  stride = width + 1
  var sums = List.filled(stride * (height + 1), 0)
  for y in 0..height {
    var in_row = 0
    for x in 0..width {
      in_row += Int(is_marked(x, y))
      sums[(y + 1) * stride + x + 1] = sums[y * stride + x + 1] + in_row
    }
  }

  Counter { width, height, sums }
}

// Nothing is marked beyond the table, so the area is cut to fit it.
inline fn Counter.count(self, area: Rect) -> Int {
  left = area.x.clamp(0, @width)
  right = (area.x + area.width).clamp(0, @width)
  top = area.y.clamp(0, @height) * (@width + 1)
  bottom = (area.y + area.height).clamp(0, @height) * (@width + 1)
  @sums[bottom + right] - @sums[bottom + left] - @sums[top + right] + @sums[top + left]
}
