// Totals over a rectangle of pixels, and the facts about them that proofs need. Nothing here runs.

// The sum of `value` over the rectangle whose top left is x, y.
pub spec fn total(x: Int, y: Int, width: Int, height: Int, value: fn(Int, Int) -> Int) -> Int {
  if height <= 0 { return 0 }
  total(x, y, width, height - 1, value) + row_total(x, y + height - 1, width, value)
}

pub spec fn row_total(x: Int, y: Int, width: Int, value: fn(Int, Int) -> Int) -> Int {
  if width <= 0 { return 0 }
  row_total(x, y, width - 1, value) + value(x + width - 1, y)
}

pub spec fn mirror(is_mirrored: Bool, size: Int, at: Int) -> Int {
  if is_mirrored { size - 1 - at } else { at }
}

// Moving or mirroring a rectangle's values doesn't change their total.
pub proof fn same_total(
  width: Int,
  height: Int,
  from_x: Int,
  from_y: Int,
  from: fn(Int, Int) -> Int,
  to_x: Int,
  to_y: Int,
  to: fn(Int, Int) -> Int,
  mirrors_x: Bool,
  mirrors_y: Bool,
) {
  require every y in to_y..to_y + height {
    every x in to_x..to_x + width {
      to(x, y) == from(
        from_x + mirror(mirrors_x, width, x - to_x),
        from_y + mirror(mirrors_y, height, y - to_y),
      )
    }
  }

  decreases height
  claim total(to_x, to_y, width, height, to) == total(from_x, from_y, width, height, from)

  if height > 0 {
    last = from_y + mirror(mirrors_y, height, height - 1)
    same_row_total(width, from_x, last, from, to_x, to_y + height - 1, to, mirrors_x)
    same_total(
      width,
      height - 1,
      from_x,
      from_y + Int(mirrors_y),
      from,
      to_x,
      to_y,
      to,
      mirrors_x,
      mirrors_y,
    )
    first_row(from_x, from_y, width, height, from)
  }
}

proof fn same_row_total(
  width: Int,
  from_x: Int,
  from_y: Int,
  from: fn(Int, Int) -> Int,
  to_x: Int,
  to_y: Int,
  to: fn(Int, Int) -> Int,
  mirrors_x: Bool,
) {
  require every x in to_x..to_x + width {
    to(x, to_y) == from(from_x + mirror(mirrors_x, width, x - to_x), from_y)
  }

  decreases width
  claim row_total(to_x, to_y, width, to) == row_total(from_x, from_y, width, from)

  if width > 0 {
    same_row_total(width - 1, from_x + Int(mirrors_x), from_y, from, to_x, to_y, to, mirrors_x)
    first_column(from_x, from_y, width, from)
  }
}

pub proof fn empty_total(x: Int, y: Int, width: Int, height: Int, value: fn(Int, Int) -> Int) {
  require every row in y..y + height {
    every column in x..x + width { value(column, row) == 0 }
  }

  claim total(x, y, width, height, value) == 0
}

// Margins where every value is 0 add nothing.
pub proof fn trimmed_total(
  outer_width: Int,
  outer_height: Int,
  x: Int,
  y: Int,
  width: Int,
  height: Int,
  value: fn(Int, Int) -> Int,
) {
  require 0 <= x <= x + width <= outer_width, 0 <= y <= y + height <= outer_height
  require every row in 0..outer_height {
    every column in 0..outer_width {
      value(column, row) == 0 or (x <= column < x + width and y <= row < y + height)
    }
  }

  decreases outer_height
  claim total(0, 0, outer_width, outer_height, value) == total(x, y, width, height, value)

  if outer_height > 0 {
    row = outer_height - 1
    is_margin = height == 0 or y + height < outer_height
    trimmed_row_total(outer_width, x, row, if is_margin { 0 } else { width }, value)
    trimmed_total(
      outer_width,
      row,
      x,
      min(y, row),
      width,
      if is_margin { height } else { height - 1 },
      value,
    )
  }
}

proof fn trimmed_row_total(
  outer_width: Int,
  x: Int,
  y: Int,
  width: Int,
  value: fn(Int, Int) -> Int,
) {
  require 0 <= x <= x + width <= outer_width
  require every column in 0..outer_width { value(column, y) == 0 or x <= column < x + width }
  decreases outer_width
  claim row_total(0, y, outer_width, value) == row_total(x, y, width, value)

  if outer_width > 0 {
    is_margin = width == 0 or x + width < outer_width
    trimmed_row_total(
      outer_width - 1,
      min(x, outer_width - 1),
      y,
      if is_margin { width } else { width - 1 },
      value,
    )
  }
}

// Outside the inner rectangle, `low` is nowhere above `high`. The inner one may be empty.
pub proof fn outer_total(
  x: Int,
  y: Int,
  width: Int,
  height: Int,
  inner_x: Int,
  inner_y: Int,
  inner_width: Int,
  inner_height: Int,
  low: fn(Int, Int) -> Int,
  high: fn(Int, Int) -> Int,
) {
  require width >= 0, height >= 0, inner_width >= 0, inner_height >= 0
  require inner_width == 0
    or inner_height == 0
    or (x <= inner_x <= x + width - inner_width and y <= inner_y <= y + height - inner_height)
  require every row in y..y + height {
    every column in x..x + width {
      low(column, row) <= high(column, row)
        or (inner_x <= column < inner_x + inner_width and inner_y <= row < inner_y + inner_height)
    }
  }

  decreases height
  claim total(x, y, width, height, low) - total(inner_x, inner_y, inner_width, inner_height, low)
    <= total(x, y, width, height, high) - total(inner_x, inner_y, inner_width, inner_height, high)

  if inner_width == 0 {
    // An inner rectangle with no width takes nothing from the lower total,
    empty_total(inner_x, inner_y, 0, inner_height, low)

    // or from the higher one.
    empty_total(inner_x, inner_y, 0, inner_height, high)
  }

  if height > 0 {
    is_shared = inner_height > 0 and inner_y + inner_height == y + height
    outer_row_total(
      x,
      width,
      inner_x,
      if is_shared { inner_width } else { 0 },
      y + height - 1,
      low,
      high,
    )
    outer_total(
      x,
      y,
      width,
      height - 1,
      inner_x,
      inner_y,
      inner_width,
      inner_height - Int(is_shared),
      low,
      high,
    )
  }
}

proof fn outer_row_total(
  outer_x: Int,
  outer_width: Int,
  inner_x: Int,
  inner_width: Int,
  y: Int,
  low: fn(Int, Int) -> Int,
  high: fn(Int, Int) -> Int,
) {
  require outer_width >= 0, inner_width >= 0
  require inner_width == 0 or outer_x <= inner_x <= outer_x + outer_width - inner_width
  require every x in outer_x..outer_x + outer_width {
    low(x, y) <= high(x, y) or inner_x <= x < inner_x + inner_width
  }

  decreases outer_width
  claim row_total(outer_x, y, outer_width, low) - row_total(inner_x, y, inner_width, low)
    <= row_total(outer_x, y, outer_width, high) - row_total(inner_x, y, inner_width, high)

  if outer_width > 0 {
    is_shared = inner_width > 0 and inner_x + inner_width == outer_x + outer_width
    outer_row_total(outer_x, outer_width - 1, inner_x, inner_width - Int(is_shared), y, low, high)
  }
}

pub proof fn smaller_total(
  x: Int,
  y: Int,
  width: Int,
  height: Int,
  low: fn(Int, Int) -> Int,
  high: fn(Int, Int) -> Int,
) {
  require every row in y..y + height {
    every column in x..x + width { low(column, row) <= high(column, row) }
  }

  claim total(x, y, width, height, low) <= total(x, y, width, height, high)
}

// Where one total is nowhere above another, they differ by at least what any one pixel does.
pub proof fn pixel_in_total(
  x: Int,
  y: Int,
  width: Int,
  height: Int,
  at_x: Int,
  at_y: Int,
  low: fn(Int, Int) -> Int,
  high: fn(Int, Int) -> Int,
) {
  require x <= at_x < x + width, y <= at_y < y + height
  require every row in y..y + height {
    every column in x..x + width { low(column, row) <= high(column, row) }
  }

  claim total(x, y, width, height, low) - low(at_x, at_y)
    <= total(x, y, width, height, high) - high(at_x, at_y)

  outer_total(x, y, width, height, at_x, at_y, 1, 1, low, high)
}

// Two kinds of pixel that are never in the same spot can at most fill the rectangle.
pub proof fn full_total(
  x: Int,
  y: Int,
  width: Int,
  height: Int,
  a: fn(Int, Int) -> Int,
  b: fn(Int, Int) -> Int,
) {
  require width >= 0, height >= 0
  require every row in y..y + height {
    every column in x..x + width { a(column, row) + b(column, row) <= 1 }
  }

  decreases height
  claim total(x, y, width, height, a) + total(x, y, width, height, b) <= width * height

  if height > 0 {
    full_total(x, y, width, height - 1, a, b)
    full_row_total(x, y + height - 1, width, a, b)
  }
}

proof fn full_row_total(
  x: Int,
  y: Int,
  width: Int,
  a: fn(Int, Int) -> Int,
  b: fn(Int, Int) -> Int,
) {
  require width >= 0, every column in x..x + width { a(column, y) + b(column, y) <= 1 }
  decreases width
  claim row_total(x, y, width, a) + row_total(x, y, width, b) <= width

  if width > 0 { full_row_total(x, y, width - 1, a, b) }
}

// Each step to the right changes a count by at most one column's worth.
pub proof fn slid_total(
  x: Int,
  y: Int,
  width: Int,
  height: Int,
  steps: Int,
  value: fn(Int, Int) -> Int,
) {
  require steps >= 0, height >= 0
  require every row in y..y + height {
    every column in x..x + width + steps { 0 <= value(column, row) <= 1 }
  }

  decreases height
  claim (total(x + steps, y, width, height, value) - total(x, y, width, height, value)).abs()
    <= steps * height

  if height > 0 {
    slid_total(x, y, width, height - 1, steps, value)
    slid_row_total(x, y + height - 1, width, steps, value)
  }
}

proof fn slid_row_total(x: Int, y: Int, width: Int, steps: Int, value: fn(Int, Int) -> Int) {
  require steps >= 0, every column in x..x + width + steps { 0 <= value(column, y) <= 1 }
  decreases steps
  claim (row_total(x + steps, y, width, value) - row_total(x, y, width, value)).abs() <= steps

  if steps > 0 and width > 0 {
    slid_row_total(x, y, width, steps - 1, value)
    first_column(x + steps - 1, y, width, value)
  }
}

proof fn first_row(x: Int, y: Int, width: Int, height: Int, value: fn(Int, Int) -> Int) {
  require height > 0
  claim total(x, y, width, height, value)
    == row_total(x, y, width, value) + total(x, y + 1, width, height - 1, value)
}

proof fn first_column(x: Int, y: Int, width: Int, value: fn(Int, Int) -> Int) {
  require width > 0
  claim row_total(x, y, width, value) == value(x, y) + row_total(x + 1, y, width - 1, value)
}
