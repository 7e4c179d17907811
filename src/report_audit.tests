// Holds a report that was read back against the pictures that it's about.
import ./model { Picture, Scene }
import ./report_reader { Area, Change, ChangeMap, Entry, Place, Report }

pub fn check_frames(report: Report, scene: Scene, tolerance: Int) {
  expect (report.width, report.height) == (scene.sheet[0].size, scene.sheet.size)
  expect report.entries.size == scene.frames.size
  for at, entry in report.entries { check_entry(entry, scene.frames[at]) }
  places = report.entries.flat_map(entry => entry.places) + report.lookalikes
  for place in places {
    check_place(place, scene.frames[place.frame], scene.sheet, tolerance)
  }

  expect report.lookalikes.all(place => place.map is not none)
  expect report.has_legend == places.any(place => place.map is not none)
}

fn check_entry(entry: Entry, frame: Picture) {
  expect (entry.verdict is :blank) == (model.visible_count(frame) == 0)
  expect match entry.verdict {
    :blank | :missing => entry.places.is_empty()
    :exact => not entry.places.is_empty() and entry.places.all(place => place.map is none)
    :near | :resembling => entry.places.size == 1 and entry.places[0].map is not none
  }

  if entry.verdict is :exact | :near {
    top = entry.margins.get("top") else 0
    bottom = frame.size - (entry.margins.get("bottom") else 0)
    left = entry.margins.get("left") else 0
    right = frame[0].size - (entry.margins.get("right") else 0)
    expect frame[top..bottom].map(row => copy row[left..right]) == model.flips(frame)[0]
  }
}

// Flipping, recoloring and touching up the frame as the report says must give the sheet's pixels.
fn check_place(place: Place, frame: Picture, sheet: Picture, tolerance: Int) {
  sprite = model.flips(frame)[place.flip]
  area = place.area
  expect (area.width, area.height) == (sprite[0].size, sprite.size)
  expect place.swaps.all((from, to) => from != 0 and to != 0 and from != to)

  changes = place.map?.changes else []
  var rebuilt = sprite.map(row => row.map(color => place.swaps.get(color) else color))
  for change in changes {
    rebuilt[change.y - area.y][change.x - area.x] = change.in_sheet else 0
  }

  seen = model.without_neighbors(sprite, sheet, area.x, area.y)
  expect rebuilt == List.filled_by(area.height, y => {
    List.filled_by(area.width, x => model.pixel(seen, area.x + x, area.y + y))
  })

  // What the frame's colors became, in the pixels that are called unchanged.
  var became = Map<Int, Int>()
  for y, row in sprite {
    for x, color in row {
      is_changed = changes.any(change => change.x == area.x + x and change.y == area.y + y)
      if color != 0 and not is_changed { became[color] = rebuilt[y][x] }
    }
  }

  expect Set.of(became.values()).size == became.size
  expect place.swaps.all((from, to) => became.get(from) == to)

  // The changes that were listed are enough, so if they're the fewest, each is needed.
  expect changes.size == model.fewest_changes(sprite, sheet, area.x, area.y)
  expect 100 * changes.size <= tolerance * model.visible_count(sprite)
  for change in changes { check_change(change, place, frame, sheet, became) }
  if place.map is some(map) { check_map(map, area, sprite) }
}

fn check_change(
  change: Change,
  place: Place,
  frame: Picture,
  sheet: Picture,
  became: Map<Int, Int>,
) {
  expect change.in_sheet == sheet.get(change.y)?.get(change.x)
  expect change.in_frame == frame[change.frame_y][change.frame_x]
  expect (change.frame_x, change.frame_y)
    == model.origins(frame, place.flip)[change.y - place.area.y][change.x - place.area.x]

  in_sheet = change.in_sheet else 0
  expect change.mark == if change.in_frame == 0 { "+" } else if in_sheet == 0 { "-" } else { "X" }
  is_repainted = change.mark == "X"
  expect change.became == if is_repainted { place.swaps.get(change.in_frame) } else { none }
  expect (change.merged_with is not none) == (is_repainted and not became.has(change.in_frame))
  if change.merged_with is some(other) { expect became.get(other) == in_sheet }
}

// A map has every change, and up to two more pixels on each side.
fn check_map(map: ChangeMap, area: Area, sprite: Picture) {
  points = map.changes.map(change => (change.y, change.x))
  expect points.is_sorted()
  columns = points.map(point => point.1).sorted()
  left = max(columns[0] - 2, area.x)
  right = min(columns[columns.size - 1] + 3, area.x + area.width)
  top = max(points[0].0 - 2, area.y)
  bottom = min(points[points.size - 1].0 + 3, area.y + area.height)
  expect (map.x, map.y) == (left, top)

  var marks: List<List<Text>> = sprite[top - area.y..bottom - area.y].map(row => {
    row[left - area.x..right - area.x].map(color => if color == 0 { "." } else { "o" })
  })

  for change in map.changes { marks[change.y - top][change.x - left] = change.mark }
  expect map.rows == marks
}

// The regions are the visible pixels that are left after the matches and the lookalikes.
pub fn check_regions(report: Report, scene: Scene) {
  matched = report.entries.filter(entry => entry.verdict is :exact | :near)
  places = matched.flat_map(entry => entry.places) + report.lookalikes
  arts = places.map(place => {
    sprite = model.flips(scene.frames[place.frame])[place.flip]
    (place.frame, Set.of(model.art_of(sprite, scene.sheet, place.area.x, place.area.y)))
  })

  visible = model.visible_points(scene.sheet)
  clusters = model.clusters(visible.filter(point => frames_over(point, arts).is_empty()))
  expect report.regions.size == clusters.size
  for at, region in report.regions {
    cluster = clusters[at]
    expect region.area == bounds(cluster) and region.pixel_count == cluster.size

    // Where matches overlap, the report doesn't say which of them got the pixel.
    adjacent = visible.filter(point => cluster.any(other => model.points_meet(point, other)))
    beside = adjacent.map(point => frames_over(point, arts)).filter(over => not over.is_empty())
    expect beside.all(over => over.any(frame => region.touches.has(frame)))
    expect region.touches.all(frame => beside.any(over => over.has(frame)))
    expect region.touches == Set.of(region.touches).keys().sorted()
  }
}

fn frames_over(point: (Int, Int), arts: [(Int, Set<(Int, Int)>)]) -> List<Int> {
  arts.filter(((_, art)) => art.has(point)).map(((frame, _)) => frame)
}

fn bounds(points: [(Int, Int)]) -> Area {
  columns = points.map(point => point.0).sorted()
  rows = points.map(point => point.1).sorted()
  last = points.size - 1
  Area {
    x: columns[0],
    y: rows[0],
    width: columns[last] - columns[0] + 1,
    height: rows[last] - rows[0] + 1,
  }
}

pub fn check_totals(report: Report) {
  verdicts = report.entries.map(entry => entry.verdict)
  exact = verdicts.count(verdict => verdict is :exact)
  near = verdicts.count(verdict => verdict is :near)
  missing = verdicts.count(verdict => verdict is :missing | :resembling)
  blank = verdicts.count(verdict => verdict is :blank)
  blanks = if blank == 0 { "" } else { ", {blank} blank" }
  frames = verdicts.size.with_noun("frame").replace(",", "")
  regions = (report.lookalikes.size + report.regions.size).with_noun("region").replace(",", "")
  expect report.totals
    == "{frames}: {exact} exact, {near} near, {missing} not found{blanks}. {regions} with no source."
}

pub fn check_unconfirmed(report: Report, scene: Scene) {
  sizes = scene.frames.map(model.visible_count)
  matched = report.entries.filter(entry => entry.verdict is :exact | :near)
  places = matched.flat_map(entry => entry.places)
  expect report.unconfirmed == report.entries.filter_map(entry => {
    [only] = entry.places else return none
    is_shared = not only.shares_with.is_empty()
      or places.any(
        other => sizes[other.frame] > sizes[only.frame] and other.shares_with.has(only.frame)
      )
    if entry.verdict is :exact and only.is_doubtful and is_shared { some(only.frame) } else { none }
  })
}
