fn best_of(counts: [(Color, Color, Size)]) -> List<(Color, Color)> {
  tallies = counts.map(((source, target, count)) => Tally { source, target, count })
  Recoloring.best(tallies).colors.map((source, target) => (source, target))
}

expect best_of([]).is_empty()
expect best_of([(2, 1, 5), (1, 2, 5)]) == [(1, 2), (2, 1)]

test "when two colors collapse, the commoner one is kept" {
  expect best_of([(1, 7, 2), (2, 7, 3)]) == [(2, 7)]
}

test "a tie goes to the color that didn't change" {
  expect best_of([(1, 2, 3), (2, 2, 3)]) == [(2, 2)]
  expect best_of([(2, 1, 3), (2, 2, 3)]) == [(2, 2)]
}

test "the commonest pair gives way to two that explain more" {
  expect best_of([(1, 1, 5), (1, 2, 3), (2, 1, 3)]) == [(1, 2), (2, 1)]
}

test "a tie between one swap and two is settled the same way, whatever the order" {
  counts: List<(Color, Color, Size)> = [(1, 5, 2), (1, 6, 1), (2, 5, 1)]
  expect best_of(counts.reversed()) == best_of(counts)
}

type Count = Size where it <= 4

// Tries every way to pair the sources from `source` on. Returns (pixels, unchanged colors).
fn best_by_trial(counts: [[Count; 4]; 4], source: Int, used: [Int]) -> (Int, Int) {
  if source == 4 { return (0, 0) }
  var best = best_by_trial(counts, source + 1, used)
  for target, count in counts[source] {
    if count == 0 or used.has(target) { continue }
    (pixels, kept) = best_by_trial(counts, source + 1, used + [target])
    option = (pixels + count, kept + Int(source == target))
    if option > best { best = option }
  }

  best
}

test "no other recoloring does better" (counts: [[Count; 4]; 4]) {
  var tallies = List<Tally>()
  for source, row in counts {
    for target, count in row {
      if count > 0 {
        tallies.push(Tally { source: u32(source), target: u32(target), count })
      }
    }
  }

  pairs = best_pairs(tallies)
  expect Set.of(pairs.map(pair => pair.source)).size == pairs.size
  expect Set.of(pairs.map(pair => pair.target)).size == pairs.size
  expect (pairs.sum(pair => Int(pair.count)), pairs.count(pair => pair.source == pair.target))
    == best_by_trial(counts, 0, [])
}
