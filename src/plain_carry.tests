// A slow model of the rules for carrying, which starts from a report that was read back. Only the
// search for a rival calls any of the program's code.
import ./model { Picture, Scene }
import ./plain_rivals
import ./report_reader { Change, Place, Report, frame_names }

// `scene` has the pictures once the copies are adopted, and `lines` are those before the total.
pub data Expected { scene: Scene, lines: List<Text> = [], carried: List<Place> = [] }

// `transparent` is the number that means transparent in the files that are copied.
pub fn carry(
  report: Report,
  scene: Scene,
  tolerance: Int,
  to_sheet: Bool,
  transparent: Int,
) -> Expected {
  near = report.entries.filter(entry => entry.verdict is :near).map(entry => entry.places[0])
  exact = report.entries.filter(entry => entry.verdict is :exact).flat_map(entry => entry.places)
  variants = report.lookalikes.filter(lookalike => {
    to_sheet and near.any(place => {
      place.frame == lookalike.frame
        and positions(place) == positions(lookalike)
        and is_same_sprite(place, lookalike, scene)
    })
  })

  all = exact + near + report.lookalikes
  var expected = Expected { scene }
  for place in near + variants {
    subject = "{frame_names[place.frame]} at {place.area.x},{place.area.y}"
    if reason_to_skip(place, all, scene, to_sheet, transparent) is some(reason) {
      expected.lines.push("Skipped {subject}: {reason}")
      continue
    }

    if plain_rivals.rival_of(place, all, scene, tolerance) is some((x, y)) {
      expected.lines.push("Skipped {subject}: may belong at {x},{y}")
      continue
    }

    colors = translation(place, scene, to_sheet)
    for change in changes(place) {
      color = colors.get(brought(change, to_sheet)) else brought(change, to_sheet)
      if to_sheet {
        expected.scene.sheet[change.y][change.x] = color
      } else {
        expected.scene.frames[place.frame][change.frame_y][change.frame_x] = color
      }
    }

    expected.lines.push("Carried {subject}: {changes(place).size.with_noun("pixel")}")
    expected.carried.push(place)
  }

  expected
}

fn reason_to_skip(
  place: Place,
  all: [Place],
  scene: Scene,
  to_sheet: Bool,
  transparent: Int,
) -> Text? {
  if place.is_doubtful { return "may be a coincidence" }
  for other in all {
    is_twin = (other.area, other.flip) == (place.area, place.flip)
      and scene.frames[other.frame] == scene.frames[place.frame]
    if not is_twin and changes(place).any(change => belongs_to(other, change.x, change.y, scene)) {
      return "shared pixels"
    }
  }

  colors = translation(place, scene, to_sheet)
  kept = changes(place)
    .map(change => brought(change, to_sheet))
    .filter(color => color != 0 and not colors.has(color))
  in_use = colors.values() + [transparent]
  if kept.sorted().first_where(color => in_use.has(color)) is some(color) {
    return "color {color} is taken"
  }

  if not to_sheet { return none }
  if changes(place).any(change => change.in_sheet is none) { return "past the edge" }
  other_art =
    model.visible_points(scene.sheet).filter(((x, y)) => not belongs_to(place, x, y, scene))
  touches = changes(place).any(change => {
    change.mark != "X" and other_art.any(point => model.points_meet(point, (change.x, change.y)))
  })

  if touches { "touches other art" } else { none }
}

fn changes(place: Place) -> List<Change> { place.map?.changes else [] }

fn positions(place: Place) -> List<(Int, Int)> {
  changes(place).map(change => (change.frame_x, change.frame_y)).sorted()
}

fn is_same_sprite(a: Place, b: Place, scene: Scene) -> Bool {
  in_b = pixels_by_origin(b, scene)
  pairs = pixels_by_origin(a, scene).map((origin, color) => (color, in_b[origin]))
  is_one_to_one(Set.of(pairs + [(0, 0)]))
}

// The sheet's pixel that lies on each position of the frame's file, with 0 for a neighbor's.
fn pixels_by_origin(place: Place, scene: Scene) -> Map<(Int, Int), Int> {
  seen = model.without_neighbors(sprite_of(place, scene), scene.sheet, place.area.x, place.area.y)
  var pixels = Map<(Int, Int), Int>()
  for y, row in model.origins(scene.frames[place.frame], place.flip) {
    for x, origin in row {
      pixels[origin] = model.pixel(seen, place.area.x + x, place.area.y + y)
    }
  }

  pixels
}

fn is_one_to_one(pairs: Set<(Int, Int)>) -> Bool {
  pairs.all(a => pairs.all(b => (a.0 == b.0) == (a.1 == b.1)))
}

fn brought(change: Change, to_sheet: Bool) -> Int {
  if to_sheet { change.in_frame } else { change.in_sheet else 0 }
}

fn sprite_of(place: Place, scene: Scene) -> Picture {
  model.flips(scene.frames[place.frame])[place.flip]
}

// The point is in the match's box, and isn't a pixel of a neighbor.
fn belongs_to(place: Place, x: Int, y: Int, scene: Scene) -> Bool {
  area = place.area
  if not model.encloses((area.x, area.y, area.width, area.height), (x, y, 1, 1)) { return false }
  seen = model.without_neighbors(sprite_of(place, scene), scene.sheet, area.x, area.y)
  model.pixel(seen, x, y) == model.pixel(scene.sheet, x, y)
}

// What each color of the unchanged pixels is on the side that's written.
fn translation(place: Place, scene: Scene, to_sheet: Bool) -> Map<Int, Int> {
  sprite = sprite_of(place, scene)
  var colors = Map<Int, Int>()
  for (x, y) in model.visible_points(sprite) {
    (sheet_x, sheet_y) = (place.area.x + x, place.area.y + y)
    if changes(place).any(change => (change.x, change.y) == (sheet_x, sheet_y)) { continue }
    (in_frame, in_sheet) = (sprite[y][x], scene.sheet[sheet_y][sheet_x])
    if to_sheet { colors[in_frame] = in_sheet } else { colors[in_sheet] = in_frame }
  }

  colors
}

// This doesn't look at the rules: the two sides must be alike wherever the match was.
pub fn agree(place: Place, before: Scene, after: Scene) -> Bool {
  var pairs: Set<(Int, Int)> = Set.of([(0, 0)])
  for y, row in model.origins(before.frames[place.frame], place.flip) {
    for x, (frame_x, frame_y) in row {
      (sheet_x, sheet_y) = (place.area.x + x, place.area.y + y)
      in_sheet = if belongs_to(place, sheet_x, sheet_y, before) {
        model.pixel(after.sheet, sheet_x, sheet_y)
      } else {
        0
      }

      pairs.add((after.frames[place.frame][frame_y][frame_x], in_sheet))
    }
  }

  is_one_to_one(pairs)
}
