// Consistent color swaps, and the choice of the ones that explain the most pixels.
import graph
import ./grid { Color, Pixel }

// Says what each of a frame's colors became in the sheet. A color that was lost has no entry.
pub type Recoloring { pub readonly colors: Map<Color, Color> }
  // Two colors never become one.
  claim every a, new_a in @colors {
    every b, new_b in @colors { a == b or new_a != new_b }
  }

// `count` pixels have the color `source` in the frame and `target` in the sheet.
pub data Tally { source: Color, target: Color, count: Size }

// No two of the tallies have the same source or the same target.
pub spec fn is_one_to_one(tallies: [Tally]) -> Bool {
  every i, a in tallies {
    every j, b in tallies { i == j or (a.source != b.source and a.target != b.target) }
  }
}

// There's nothing to choose between, so all of the tallies can be explained at once.
pub spec fn is_uncontested(tallies: [Tally]) -> Bool {
  is_one_to_one(tallies) and every tally in tallies { tally.count > 0 }
}

pub fn Recoloring.best(tallies: [Tally]) -> Recoloring {
  claim if is_uncontested(tallies) {
    every tally in tallies { result.colors.get(tally.source) == tally.target }
  }

  pairs = best_pairs(tallies).sorted_by(pair => pair.source)
  var colors = Map<Color, Color>()
  for at, pair in pairs {
    invariant every done in pairs[..at] { colors.get(done.source) == done.target }
    invariant every source, target in colors {
      any chosen in pairs { chosen.source == source and chosen.target == target }
    }

    colors[pair.source] = pair.target
  }

  Recoloring { colors }
}

pub fn Recoloring.source_of(self, target: Color) -> Color? {
  for source, became in @colors {
    if became == target { return source }
  }

  none
}

// Returns the recoloring that leads from the sheet back to the frame.
pub fn Recoloring.inverse(self) -> Recoloring {
  claim every source: Color {
    every target: Color {
      (result.colors.get(target) == source) == (@colors.get(source) == target)
    }
  }

  var colors = Map<Color, Color>()
  for source, target in @colors {
    invariant every to, from in colors { @colors.get(from) == to }

    colors[target] = source
  }

  Recoloring { colors }
}

// A color with no entry keeps its number.
pub fn Recoloring.translate(self, pixel: Pixel) -> Pixel {
  color = try pixel
  @colors.get(color) else color
}

// The color would keep its number, but another color has become that.
pub fn Recoloring.is_taken(self, color: Color) -> Bool {
  not @colors.has(color) and @source_of(color) is not none
}

// Returns the colors that changed, each with what it became.
pub fn Recoloring.swaps(self) -> List<(Color, Color)> {
  claim every source: Color {
    every target: Color {
      result.has((source, target)) == (source != target and @colors.get(source) == target)
    }
  }

  @colors.filter_map((source, target) => if source == target {
    none
  } else {
    some((source, target))
  })
}

// Chooses the tallies that add up to the most pixels, using no source or target twice. Among equal
// choices, it keeps the most colors as they are. Each pair of colors may have only one tally.
pub fn best_pairs(tallies: [Tally]) -> List<Tally> {
  claim is_one_to_one(result)
  claim every pair in result { tallies.has(pair) }
  claim if is_uncontested(tallies) { result == tallies }

  clear = clear_pairs(tallies)
  if clear.size == tallies.size { return clear }  // as in every exact place
  sources = Set.of(clear.map(tally => tally.source))
  targets = Set.of(clear.map(tally => tally.target))
  contested =
    tallies.filter(tally => not sources.has(tally.source) and not targets.has(tally.target))
  if contested.is_empty() { return clear }

  // The solver breaks ties by position, and the search and the comparison tally in different
  // orders.
  clear + solve_assignment(contested.sorted_by(tally => (tally.source, tally.target)))
}

// A pair that outweighs all the others that share a color with it is in every best choice. That
// usually settles everything, and spares the cubic search.
fn clear_pairs(tallies: [Tally]) -> List<Tally> {
  claim is_one_to_one(result)
  claim every pair in result { tallies.has(pair) }
  claim if is_uncontested(tallies) { result == tallies }

  by_source = totals(tallies, tally => tally.source)
  by_target = totals(tallies, tally => tally.target)
  tallies.filter(tally => {
    conflicting = by_source[tally.source] + by_target[tally.target] - 2 * tally.count
    tally.count > conflicting
  })
}

fn totals(tallies: [Tally], color: fn(Tally) -> Color) -> Map<Color, Int> {
  claim every tally in tallies {
    result.get(color(tally)) is some(total) and total >= tally.count
  }

  claim every i, a in tallies {
    every j, b in tallies {
      i == j or color(a) != color(b) or result[color(a)] >= a.count + b.count
    }
  }

  claim if has_no_repeats(tallies, color) {
    every tally in tallies { result.get(color(tally)) == tally.count }
  }

  var sums = Map<Color, Int>()
  for at, tally in tallies {
    invariant if has_no_repeats(tallies, color) {
      every i, each in tallies {
        sums.get(color(each)) == if i < at { some(each.count) } else { none }
      }
    }

    invariant every _, total in sums { total >= 0 }
    invariant every done in tallies[..at] {
      sums.get(color(done)) is some(total) and total >= done.count
    }

    invariant every i, a in tallies[..at] {
      every j, b in tallies[..at] {
        i == j or color(a) != color(b) or sums[color(a)] >= a.count + b.count
      }
    }

    sums.get_or_insert(color(tally), 0) += tally.count
  }

  sums
}

spec fn has_no_repeats(tallies: [Tally], color: fn(Tally) -> Color) -> Bool {
  every i, a in tallies {
    every j, b in tallies { i == j or color(a) != color(b) }
  }
}

fn solve_assignment(tallies: [Tally]) -> List<Tally> {
  claim is_one_to_one(result)
  claim every pair in result { tallies.has(pair) }

  var rows = Map<Color, Int>(), columns = Map<Color, Int>()
  for tally in tallies {
    invariant every _, column in columns { column < columns.size }
    invariant every a, column_a in columns {
      every b, column_b in columns { a == b or column_a != column_b }
    }

    if not rows.has(tally.source) { rows[tally.source] = rows.size }
    if not columns.has(tally.target) { columns[tally.target] = columns.size }
  }

  // One pixel is worth more than keeping every color, so that only breaks ties.
  pixel_gain = tallies.count(tally => tally.source == tally.target) + 1
  gains = tallies.map(tally => tally.count * pixel_gain + Int(tally.source == tally.target))
  top_gain = gains.max() else return []
  var costs = List.filled(rows.size * columns.size, u32(top_gain))
  for at, tally in tallies {
    costs[rows[tally.source] * columns.size + columns[tally.target]] = u32(top_gain - gains[at])
  }

  // The solver's answer has one column for each row, and this map has one pair for each target.
  // So the pairs are one-to-one by their shape, and only their being the best rests on the solver.
  chosen = graph.min_cost_assignment(rows.size, columns.size, costs)
  var by_target = Map<Color, Tally>()
  for tally in tallies {
    invariant every target, pair in by_target {
      pair.target == target
        and tallies.has(pair)
        and rows.has(pair.source)
        and columns.has(target)
        and chosen.get(rows[pair.source]) is some(some(column))
        and column == columns[target]
    }

    if chosen[rows[tally.source]] == u32(columns[tally.target]) { by_target[tally.target] = tally }
  }

  by_target.values()
}

pub spec fn pixels_in(tallies: [Tally]) -> Int { tallies.sum(tally => Int(tally.count)) }

// Pairs explain at most the tallies' pixels, and fall short by any tally that they leave out.
pub proof fn pairs_are_part(pairs: [Tally], tallies: [Tally]) {
  require is_one_to_one(pairs), every pair in pairs { tallies.has(pair) }
  decreases pairs.size
  claim pixels_in(pairs) <= pixels_in(tallies)
  claim every tally in tallies {
    pairs.has(tally) or pixels_in(pairs) + tally.count <= pixels_in(tallies)
  }

  if pairs.last() is some(last) and tallies.find(last) is some(at) {
    pairs_are_part(pairs[..pairs.size - 1], tallies.without(at))
  }
}
