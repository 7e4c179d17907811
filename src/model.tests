// A slow model of the spec's words, which calls none of the program's code. A picture is a list of
// rows, in which 0 is transparent.

pub type Picture = List<List<Int>>

pub data Scene { sheet: Picture, frames: List<Picture> }

pub const color_count = 4

pub fn pixel(picture: Picture, x: Int, y: Int) -> Int { picture.get(y)?.get(x) else 0 }

pub fn visible_count(picture: Picture) -> Int { picture.sum(row => row.count(color => color != 0)) }

pub fn sketch(picture: Picture) -> Text {
  picture.map(row => row.map(color => "{color}").join("")).join("/")
}

fn transposed(picture: Picture) -> Picture {
  first = picture.first() else return []
  List.filled_by(first.size, x => picture.map(row => row[x]))
}

// Returns the numbers of the rows from the first that has a visible pixel to the last.
fn used_rows(picture: Picture) -> List<Int> {
  top = picture.find_where(row => row.any(color => color != 0)) else return []
  bottom = picture.find_last_where(row => row.any(color => color != 0)) else return []
  List.filled_by(bottom - top + 1, at => top + at)
}

fn without_blank_rows(picture: Picture) -> Picture { used_rows(picture).map(y => picture[y]) }

// Returns the trimmed frame as it is, mirrored left to right, upside down, and both.
pub fn flips(frame: Picture) -> List<Picture> {
  trimmed = transposed(without_blank_rows(transposed(without_blank_rows(frame))))
  mirrored = trimmed.map(row => row.reversed())
  [trimmed, mirrored, trimmed.reversed(), mirrored.reversed()]
}

// Returns where in the frame's file each pixel of `flips(frame)[flip]` comes from.
pub fn origins(frame: Picture, flip: Int) -> List<List<(Int, Int)>> {
  var columns = used_rows(transposed(frame)), rows = used_rows(frame)
  if flip is 1 | 3 { columns.reverse() }
  if flip is 2 | 3 { rows.reverse() }
  rows.map(y => columns.map(x => (x, y)))
}

// Item c of a palette is what color c becomes. Transparency stays as it is.
fn make_palettes() -> List<List<Int>> {
  var started: List<List<Int>> = [[0]]
  for _ in 0..color_count {
    started = started.flat_map(palette => {
      unused = List.filled_by(color_count, at => at + 1).filter(color => not palette.has(color))
      unused.map(color => palette + [color])
    })
  }

  started
}

pub const palettes: List<List<Int>> = make_palettes()

// Returns the sheet as it is for one place, where the pieces that are neighbors don't count.
pub fn without_neighbors(sprite: Picture, sheet: Picture, left: Int, top: Int) -> Picture {
  var seen = sheet
  for piece in clusters(visible_points(sheet)) {
    above = piece.map(((x, y)) => sprite.get(y - top)?.get(x - left))
    if above.has(none) and above.all(color => (color else 0) == 0) {
      for (x, y) in piece { seen[y][x] = 0 }
    }
  }

  seen
}

// Returns the visible pixels of the sheet that are part of a match at this place.
pub fn art_of(sprite: Picture, sheet: Picture, left: Int, top: Int) -> List<(Int, Int)> {
  visible_points(without_neighbors(sprite, sheet, left, top))
    .filter(((x, y)) => sprite.get(y - top)?.get(x - left) is not none)
}

pub fn fewest_changes(sprite: Picture, sheet: Picture, left: Int, top: Int) -> Int {
  seen = without_neighbors(sprite, sheet, left, top)
  var fewest = Int.max_value()
  for palette in palettes {
    var count = 0
    for y, row in sprite {
      for x, color in row {
        count += Int(palette[color] != pixel(seen, left + x, top + y))
      }
    }

    fewest = min(fewest, count)
  }

  fewest
}

pub fn fewest_changes_anywhere(frame: Picture, sheet: Picture) -> Int {
  var fewest = Int.max_value()
  for sprite in flips(frame) {
    for top in -sprite.size..sheet.size {
      for left in -sprite[0].size..sheet[0].size {
        fewest = min(fewest, fewest_changes(sprite, sheet, left, top))
      }
    }
  }

  fewest
}

// The two are the same, or meet at a side or a corner.
pub fn points_meet(a: (Int, Int), b: (Int, Int)) -> Bool {
  (a.0 - b.0).abs() <= 1 and (a.1 - b.1).abs() <= 1
}

// Returns the (x, y) of each visible pixel, in reading order.
pub fn visible_points(picture: Picture) -> List<(Int, Int)> {
  var points = List<(Int, Int)>()
  for y, row in picture {
    for x, color in row {
      if color != 0 { points.push((x, y)) }
    }
  }

  points
}

// Groups the points that meet at a side or a corner, in the order of each group's first point.
pub fn clusters(points: [(Int, Int)]) -> List<List<(Int, Int)>> {
  var groups = List<List<(Int, Int)>>()
  for point in points {
    met = groups.map(group => group.any(other => points_meet(point, other)))
    first = met.find(true) else groups.size
    groups.grow_to(first + 1, [])
    for at in reverse first + 1..met.size {
      if met[at] { groups[first] += groups.remove(at) }
    }

    groups[first].push(point)
  }

  groups
}

pub fn encloses(outer: (Int, Int, Int, Int), inner: (Int, Int, Int, Int)) -> Bool {
  (x, y, width, height) = outer
  x <= inner.0 <= x + width - inner.2 and y <= inner.1 <= y + height - inner.3
}
