// The sheet, arranged so that the search can reject most places after a few lookups.
import ./counter { Counter }
import ./coverage { Coverage }
import ./geometry { Point, Rect }
import ./grid { Color, Pixel }
import ./sheet { PieceId, Sheet }
import ./totals { row_total }

// A color's position in the index's palette. 0 is transparent.
pub type Slot = u32

pub type SheetIndex {
  pub readonly width: Size,
  pub readonly height: Size,
  slots: List<Slot>,
  colors: List<Color>,
  visible: Counter,
  free: Counter,
  holder_count: Size,  // how many matches the coverage had when the free pixels were counted
  unlike_left: Counter,
  unlike_above: Counter,
  intruders: List<Int>,  // for each piece, how many pixels of other pieces are in its box
  pub readonly sheet: read Sheet,
}
  claim @width == @sheet.picture.width
    and @height == @sheet.picture.height()
    and @slots.size == @width * @height
  claim every y in 0..@height {
    every x in 0..@width {
      stands_for(@slots.get(y * @width + x), @colors, @sheet.picture.pixel(x, y))
    }
  }
  claim every i, a in @colors {
    every j, b in @colors { i == j or a != b }
  }
  claim are_intruders(@intruders, @sheet)
  claim every y: Int {
    every x: Int {
      @visible.mark(x, y) == @sheet.picture.visible(x, y)
        and @unlike_left.mark(x, y) == @sheet.picture.unlike_left(x, y)
        and @unlike_above.mark(x, y) == @sheet.picture.unlike_above(x, y)
    }
  }

spec fn stands_for(slot: Slot?, colors: [Color], pixel: Pixel) -> Bool {
  slot is some(at) and at <= colors.size and pixel == colors.get(at - 1)
}

spec fn are_intruders(counts: [Int], sheet: Sheet) -> Bool {
  counts.size == sheet.boxes.size and every at, box in sheet.boxes {
    counts[at]
      == sheet.picture.visible_in(box.x, box.y, box.width, box.height)
        - sheet.count_in(at + 1, 0, 0, sheet.picture.width, sheet.picture.height())
  }
}

// No pixel was held when the free ones were counted.
pub spec fn SheetIndex.is_all_free(self) -> Bool {
  every y: Int {
    every x: Int { @free.mark(x, y) == @sheet.picture.visible(x, y) }
  }
}

// Says what a slot stands for.
pub spec fn SheetIndex.pixel_of(self, slot: Slot) -> Pixel { @colors.get(slot - 1) }

pub fn SheetIndex.new(sheet: Sheet, coverage: Coverage) -> SheetIndex {
  from sheet
  claim identical(result.sheet, sheet)
  claim if coverage.is_untouched(sheet.picture) { result.is_all_free() }

  picture = sheet.picture
  var slots = List<Slot>(), slot_of = Map<Color, Slot>()
  for y in 0..picture.height() {
    invariant slots.size == y * picture.width
    invariant every color, slot in slot_of { slot > 0 and slot_of.keys().get(slot - 1) == color }
    invariant every j in 0..y {
      every i in 0..picture.width {
        stands_for(slots.get(j * picture.width + i), slot_of.keys(), picture.pixel(i, j))
      }
    }

    for x in 0..picture.width {
      invariant every j in 0..y {
        every i in 0..picture.width {
          stands_for(slots.get(j * picture.width + i), slot_of.keys(), picture.pixel(i, j))
        }
      }

      invariant every i in 0..x {
        stands_for(slots.get(y * picture.width + i), slot_of.keys(), picture.pixel(i, y))
      }

      next = Slot(slot_of.size + 1)
      slots.push(
        if picture.at(x, y) is some(color) { slot_of.get_or_insert(color, next) } else { 0 }
      )
    }
  }

  visible = Counter(picture, (x, y) => picture.at(x, y) is not none)
  SheetIndex {
    width: picture.width,
    height: picture.height(),
    slots,
    colors: slot_of.keys(),
    intruders: count_intruders(sheet, visible),
    visible,
    free: Counter(picture, (x, y) => coverage.is_free(x, y)),
    holder_count: coverage.holders.size,
    unlike_left: Counter(picture, (x, y) => picture.at(x, y) != picture.at(x - 1, y)),
    unlike_above: Counter(picture, (x, y) => picture.at(x, y) != picture.at(x, y - 1)),
    sheet,
  }
}

fn count_intruders(sheet: Sheet, visible: Counter) -> List<Int> {
  proved require every y: Int {
    every x: Int { visible.mark(x, y) == sheet.picture.visible(x, y) }
  }

  claim are_intruders(result, sheet)

  var counts = sheet.boxes.map(box => visible.count(box))
  for y in 0..sheet.picture.height() {
    for x in 0..sheet.picture.width {
      invariant counts.size == sheet.boxes.size and every at, box in sheet.boxes {
        counts[at]
          == sheet.picture.visible_in(box.x, box.y, box.width, box.height)
            - sheet.count_in(at + 1, 0, 0, sheet.picture.width, y)
            - row_total(0, y, x, (i, j) => Int(sheet.piece(i, j) == at + 1))
      }

      piece = sheet.piece_at(x, y)
      if piece != 0 { counts[piece - 1] -= 1 }
    }
  }

  counts
}

// The coverage is an earlier or a later state of the one that the index was made from. It changes
// only by gaining a holder, so their number tells whether there's anything to do.
pub fn SheetIndex.recount_free(edit self, coverage: Coverage) {
  claim identical(@sheet, old @sheet)
  claim if (old self).is_all_free() and coverage.is_untouched(@sheet.picture) { @is_all_free() }

  if @holder_count == coverage.holders.size { return }
  @holder_count = coverage.holders.size
  @free = Counter(@sheet.picture, (x, y) => coverage.is_free(x, y))
}

pub fn SheetIndex.slot_count(self) -> Int { @colors.size + 1 }

pub fn SheetIndex.color(self, slot: Slot) -> Color {
  claim result == @pixel_of(slot)

  @colors[slot - 1]
}

pub inline fn SheetIndex.slot_at(self, x: Int, y: Int) -> Slot {
  claim @pixel_of(result) == @sheet.picture.pixel(x, y)
  claim every other: Slot {
    result == 0 or other == result or @pixel_of(other) != @pixel_of(result)
  }

  claim (result == 0) == (@sheet.picture.pixel(x, y) is none)

  if 0 <= x < @width and 0 <= y < @height { @slots[y * @width + x] } else { 0 }
}

pub inline fn SheetIndex.visible_count(self, area: Rect) -> Int {
  claim result == @sheet.picture.visible_in(area.x, area.y, area.width, area.height)

  @visible.count(area)
}

// The piece has at least this many pixels in the area.
pub inline fn SheetIndex.least_of(self, piece: PieceId, area: Rect) -> Int {
  claim if piece == 0 {
    result == 0
  } else {
    result <= @sheet.count_in(piece, area.x, area.y, area.width, area.height)
  }

  if piece == 0 { return 0 }
  common = area.intersection(@sheet.box_of(piece))
  proof box_bounds_count(@sheet, piece, area, common)
  @visible_count(common) - @intruders[piece - 1]
}

// The piece's pixels outside the area are among the visible ones in the rest of its box.
proof fn box_bounds_count(sheet: Sheet, piece: PieceId, area: Rect, common: Rect) {
  require 0 < piece <= sheet.boxes.size

  spec box = sheet.boxes[piece - 1]

  require common.x == max(area.x, box.x) and common.y == max(area.y, box.y)
  require common.width == max(min(area.x + area.width, box.x + box.width) - common.x, 0)
  require common.height == max(min(area.y + area.height, box.y + box.height) - common.y, 0)

  claim sheet.count_in(piece, 0, 0, sheet.picture.width, sheet.picture.height())
      - sheet.count_in(piece, area.x, area.y, area.width, area.height)
    <= sheet.picture.visible_in(box.x, box.y, box.width, box.height)
      - sheet.picture.visible_in(common.x, common.y, common.width, common.height)

  prove every y in 0..sheet.picture.height() {
    every x in 0..sheet.picture.width { sheet.piece(x, y) != piece or box.covers(Point { x, y }) }
  }

  totals.trimmed_total(
    sheet.picture.width,
    sheet.picture.height(),
    box.x,
    box.y,
    box.width,
    box.height,
    (x, y) => Int(sheet.piece(x, y) == piece),
  )
  totals.outer_total(
    box.x,
    box.y,
    box.width,
    box.height,
    common.x,
    common.y,
    common.width,
    common.height,
    (x, y) => Int(sheet.piece(x, y) == piece),
    (x, y) => sheet.picture.visible(x, y),
  )
  totals.outer_total(
    area.x,
    area.y,
    area.width,
    area.height,
    common.x,
    common.y,
    common.width,
    common.height,
    (_, _) => 0,
    (x, y) => Int(sheet.piece(x, y) == piece),
  )
  totals.empty_total(area.x, area.y, area.width, area.height, (_, _) => 0)
  totals.empty_total(common.x, common.y, common.width, common.height, (_, _) => 0)
}

// Counts the pixels that were free when the index was made, or last recounted them.
pub inline fn SheetIndex.free_count(self, area: Rect) -> Int {
  claim if @is_all_free() {
    result == @sheet.picture.visible_in(area.x, area.y, area.width, area.height)
  }

  @free.count(area)
}

// Counts the pairs of adjacent pixels that differ, as `Frame.detail` does.
pub inline fn SheetIndex.detail(self, area: Rect) -> Int {
  claim result == @sheet.picture.detail_in(area.x, area.y, area.width, area.height)

  @unlike_left.count(Rect { ..area, x: area.x + 1, width: area.width - 1 })
    + @unlike_above.count(Rect { ..area, y: area.y + 1, height: area.height - 1 })
}
