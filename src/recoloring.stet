// Consistent color swaps, and the choice of the ones that explain the most pixels.
import graph
import ./grid { Color }

// Says what each of a frame's colors became in the sheet. A color that was lost has no entry.
pub type Recoloring { pub readonly colors: Map<Color, Color> }
  // Two colors never become one.
  claim every a, new_a in @colors {
    every b, new_b in @colors { a == b or new_a != new_b }
  }

// `count` pixels have the color `source` in the frame and `target` in the sheet.
pub data Tally { source: Color, target: Color, count: Size }

pub fn Recoloring.best(tallies: [Tally]) -> Recoloring {
  var colors = Map<Color, Color>()
  for tally in best_pairs(tallies).sorted_by(pair => pair.source) {
    if colors.any((_, target) => target == tally.target) { panic("two colors became one") }
    colors[tally.source] = tally.target
  }

  Recoloring { colors }
}

pub fn Recoloring.source_of(self, target: Color) -> Color? {
  for source, became in @colors {
    if became == target { return source }
  }

  none
}

// Returns the colors that changed, each with what it became.
pub fn Recoloring.swaps(self) -> List<(Color, Color)> {
  @colors.filter_map((source, target) => if source == target {
    none
  } else {
    some((source, target))
  })
}

// Chooses the tallies that add up to the most pixels, using no source or target twice. Among equal
// choices, it keeps the most colors as they are. Each pair of colors may have only one tally.
pub fn best_pairs(tallies: [Tally]) -> List<Tally> {
  var by_source = Map<Color, Int>(), by_target = Map<Color, Int>()
  for tally in tallies {
    by_source.get_or_insert(tally.source, 0) += tally.count
    by_target.get_or_insert(tally.target, 0) += tally.count
  }

  // A pair that outweighs all of its rivals together is in every best choice. That usually settles
  // everything, and spares the cubic search.
  clear = tallies.filter(tally => {
    rivals = by_source[tally.source] + by_target[tally.target] - 2 * tally.count
    tally.count > rivals
  })

  sources = Set.of(clear.map(tally => tally.source))
  targets = Set.of(clear.map(tally => tally.target))
  contested =
    tallies.filter(tally => not sources.has(tally.source) and not targets.has(tally.target))
  if contested.is_empty() { return clear }

  // The solver breaks ties by position, and the search and the comparison tally in different
  // orders.
  clear + solve_assignment(contested.sorted_by(tally => (tally.source, tally.target)))
}

fn solve_assignment(tallies: [Tally]) -> List<Tally> {
  var rows = Map<Color, Int>(), columns = Map<Color, Int>()
  for tally in tallies {
    if not rows.has(tally.source) { rows[tally.source] = rows.size }
    if not columns.has(tally.target) { columns[tally.target] = columns.size }
  }

  // One pixel is worth more than keeping every color, so that only breaks ties.
  pixel_gain = tallies.count(tally => tally.source == tally.target) + 1
  gains = tallies.map(tally => tally.count * pixel_gain + Int(tally.source == tally.target))
  top_gain = gains.max() else return []
  var costs = List.filled(rows.size * columns.size, u32(top_gain))
  for at, tally in tallies {
    costs[rows[tally.source] * columns.size + columns[tally.target]] = u32(top_gain - gains[at])
  }

  chosen = graph.min_cost_assignment(rows.size, columns.size, costs)
  tallies.filter(tally => chosen[rows[tally.source]] == u32(columns[tally.target]))
}
