// Small random sheets and their frames. They're made without any of the program's code.
import random
import ./model { Picture, Scene, color_count, flips, palettes, visible_points }

pub type Kind = small | large | packed

pub fn Kind.random(self, seed: u64) -> Scene {
  match self {
    :small => random_scene(seed)
    :large => random_large_scene(seed)
    :packed => random_edited_packing(seed)
  }
}

// Pastes flipped and recolored frames anywhere, even over each other, and then touches up both
// sides.
pub fn random_scene(seed: u64, max_frames: Int = 3) -> Scene {
  var rng = random.new(seed)
  width = 1 + rng.below(10)
  var sheet: Picture = List.filled(1 + rng.below(7), List.filled(width, 0))
  var frames = List<Picture>()
  for _ in 0..1 + rng.below(max_frames) {
    var frame = if frames.last() is some(last) and rng.below(3) == 0 {
      last
    } else {
      random_frame(edit rng)
    }

    for _ in 0..rng.below(3) { paste(flips(frame)[rng.below(4)], edit sheet, edit rng) }
    if rng.below(2) == 0 { touch_up(edit frame, edit rng) }
    frames.push(frame)
  }

  for _ in 0..rng.below(3) { touch_up(edit sheet, edit rng) }
  Scene { sheet, frames }
}

// Like `random_scene`, but with frames of 5 to 18 pixels a side, and touch-ups that are patches.
// Sprites may hang over the sheet's edges.
pub fn random_large_scene(seed: u64) -> Scene {
  var rng = random.new(seed)
  frames = List.filled_by(1 + rng.below(2), _ => random_sprite(edit rng))
  var sheet: Picture = List.filled(12 + rng.below(10), List.filled(16 + rng.below(20), 0))
  for _ in 0..1 + rng.below(3) {
    var sprite = copy flips(frames[rng.below(frames.size)])[rng.below(4)]
    for _ in 0..rng.below(4) {
      paint_patch(edit sprite, 4, rng.below(color_count + 1), edit rng)
    }

    palette = palettes[rng.below(palettes.size)]
    left = rng.below(max(sheet[0].size - sprite[0].size, 0) + 3) - 1
    top = rng.below(max(sheet.size - sprite.size, 0) + 3) - 1
    for y, edit row in sheet {
      for x, edit color in row {
        if sprite.get(y - top)?.get(x - left) is some(source) { color = palette[source] }
      }
    }
  }

  Scene { sheet, frames }
}

// An opaque sheet of a few flat patches, and small frames that are flat or nearly so.
pub fn random_plain_scene(seed: u64) -> Scene {
  var rng = random.new(seed)
  var sheet: Picture = List.filled(4 + rng.below(7), List.filled(4 + rng.below(11), 1))
  for _ in 0..rng.below(5) { paint_patch(edit sheet, 6, 1 + rng.below(3), edit rng) }
  frames = List.filled_by(1 + rng.below(6), _ => {
    color = 1 + rng.below(3)
    side = 2 + 2 * rng.below(2)
    var frame: Picture = List.filled(side, List.filled(side + rng.below(2), color))
    for _ in 0..rng.below(3) { touch_up(edit frame, edit rng) }
    frame
  })

  Scene { sheet, frames }
}

// `boxes` has the x, y, width and height of each sprite in the sheet.
pub data Packing { scene: Scene, boxes: List<(Int, Int, Int, Int)> }

// Unedited sprites of one piece each, flipped and recolored, and some of them repeated. Each goes
// to the first spot where it touches no other, and where neither has the other wholly inside its
// box.
pub fn random_packing(seed: u64) -> Packing {
  var rng = random.new(seed)
  frames = List.filled_by(2 + rng.below(5), _ => random_scribble(edit rng))
  width = 9 + rng.below(12)
  var sheet = Picture(), boxes = List<(Int, Int, Int, Int)>()
  for frame in frames + List.filled_by(rng.below(4), _ => frames[rng.below(frames.size)]) {
    sprite = flips(frame)[rng.below(4)]
    art = visible_points(sprite)
    box = first_spot(sprite, width, visible_points(sheet), boxes)
    (left, top, _, height) = box
    palette = palettes[rng.below(palettes.size)]
    sheet.grow_to(top + height, List.filled(width, 0))
    for (x, y) in art { sheet[top + y][left + x] = palette[sprite[y][x]] }
    boxes.push(box)
  }

  Packing { scene: Scene { sheet, frames }, boxes }
}

// A tight packing, with touch-ups on both sides. Some of those join two pieces, or split one.
pub fn random_edited_packing(seed: u64) -> Scene {
  var scene = random_packing(seed).scene, rng = random.new(seed)
  for _ in 0..rng.below(12) { touch_up(edit scene.sheet, edit rng) }
  touch_up(edit scene.frames[0], edit rng)
  scene
}

// A row of flipped sprites of one outlined frame, each of which shares a column with the next.
// The other frames are that frame with touch-ups, which the sheet doesn't have.
pub fn random_chain(seed: u64, side: Int) -> Scene {
  var rng = random.new(seed)
  frame: Picture = List.filled_by(side, y => List.filled_by(side, x => {
    if 0 < x < side - 1 and 0 < y < side - 1 { 1 + rng.below(color_count) } else { 1 }
  }))

  var sheet: Picture = List.filled(side, [1])
  for _ in 0..2 + rng.below(3) {
    sprite = flips(frame)[rng.below(4)]
    for y, edit row in sheet { row.extend(sprite[y][1..]) }
  }

  var frames = List.filled(1 + rng.below(3), frame)
  for edit variant in frames { touch_up(edit variant, edit rng) }
  frames.insert(rng.below(frames.size + 1), frame)
  Scene { sheet, frames }
}

// The first frame is in the sheet twice, with a touch-up each time. The others are cut from above
// its last two rows, and the second touch-up is in those rows. The parts may overlap.
pub fn random_whole_and_parts(seed: u64) -> Scene {
  var rng = random.new(seed)
  whole: Picture = List.filled_by(8, _ => List.filled_by(8, _ => rng.below(color_count + 1)))
  parts = List.filled_by(1 + rng.below(3), _ => {
    (width, height) = (3 + rng.below(6), 3 + rng.below(4))
    (left, top) = (rng.below(9 - width), rng.below(7 - height))
    whole[top..top + height].map(row => copy row[left..left + width])
  })

  var first = whole, second = whole
  touch_up(edit first, edit rng)
  second[6 + rng.below(2)][rng.below(8)] = rng.below(color_count + 1)
  sprites = [first, second].map(sprite => flips(sprite)[rng.below(4)])
  sheet = List.filled_by(8, y => List.filled_by(24, x => model.pixel(sprites[x / 16], x % 16, y)))
  Scene { sheet, frames: [whole] + parts }
}

// A sheet whose cells are square tiles that touch, each flipped and recolored. Every frame has a
// cell, and those with a horizon may have more. They share a background, as in a real tile set.
pub fn random_tile_set(seed: u64, side: Int) -> Scene {
  var rng = random.new(seed)
  horizon = 1 + rng.below(side - 1)
  ground: Picture = List.filled_by(side, y => List.filled(side, if y < horizon { 1 } else { 2 }))
  sky: Picture = List.filled(side, List.filled(side, 1))
  var frames = List.filled_by(1 + rng.below(4), _ => decorated(ground, edit rng))
  frames.push(ground)

  columns = 2 + rng.below(3)
  rows = (frames.size + 2).ceil_div(columns) + rng.below(2)
  repeats = List.filled_by(columns * rows - frames.size - 2, _ => frames[rng.below(frames.size)])
  frames += [sky, decorated(sky, edit rng)]
  rng.shuffle(edit frames)
  var tiles = frames + repeats
  rng.shuffle(edit tiles)

  // With only two palettes, adjacent tiles often have the same background.
  seasons = [palettes[0], palettes[rng.below(palettes.size)]]
  cells = tiles.map(tile => {
    palette = seasons[rng.below(2)]
    flips(tile)[rng.below(4)].map(row => row.map(color => palette[color]))
  })

  Scene { sheet: tiled(cells, columns, side), frames }
}

// A sheet whose cells repeat plain sky, plain ground and a detailed brick. Each tile has one
// palette throughout, and any flip.
pub fn random_level(seed: u64, side: Int) -> Scene {
  var rng = random.new(seed)
  horizon = 1 + rng.below(side - 1)
  var frames: List<Picture> = [
    List.filled(side, List.filled(side, 1)),
    List.filled_by(side, y => List.filled(side, if y < horizon { 1 } else { 2 })),
    List.filled_by(side, _ => List.filled_by(side, _ => 1 + rng.below(color_count))),
  ]

  rng.shuffle(edit frames)
  recolored = frames.map(frame => {
    palette = palettes[rng.below(palettes.size)]
    frame.map(row => row.map(color => palette[color]))
  })

  (columns, rows) = (2 + rng.below(3), 2 + rng.below(2))
  var cells = List.filled_by(columns * rows, at => {
    flips(recolored[if at < frames.size { at } else { rng.below(frames.size) }])[rng.below(4)]
  })

  rng.shuffle(edit cells)
  Scene { sheet: tiled(cells, columns, side), frames }
}

// An unedited level in which a tile can fit across two others: a horizon across sky and ground, and
// a platform's middle across its ends, which are smaller by their rounded corners.
pub fn random_terrain(seed: u64, side: Int) -> Scene {
  var rng = random.new(seed)
  skyline = 1 + rng.below(side - 1)
  [sky, ground, horizon] = [side, 0, skyline].map(top => {
    List.filled_by(side, y => List.filled(side, if y < top { 1 } else { 2 }))
  }) else panic("there are three")

  middle: Picture = List.filled_by(side, _ => List.filled(side, 1 + rng.below(color_count)))
  var left = middle, right = middle
  left[0][0] = 0
  for y in [0, side - 1] { right[y][side - 1] = 0 }

  var frames = [sky, ground, horizon, middle, left, right]
  pairs = [[sky, ground], [left, right], [horizon, middle], [sky, sky], [middle, middle]]
  var runs = pairs[..3] + List.filled_by(3, _ => pairs[rng.below(pairs.size)])
  rng.shuffle(edit runs)
  rng.shuffle(edit frames)
  Scene { sheet: tiled(runs.flat_map(run => run), 2 + rng.below(3), side), frames }
}

// A row of tiles with one repeating texture, so that each nearly fits across two others. One is
// bare, and the others have a mark. The sheet has touch-ups, and may repeat a tile or lack its
// frame.
pub fn random_similar_tiles(seed: u64) -> Scene {
  var rng = random.new(seed)
  (side, period) = (6, 1 + rng.below(3))
  texture: Picture = List.filled_by(side, y => {
    unit = List.filled_by(period, _ => 1 + if rng.below(3) == 0 { rng.below(3) } else { y % 3 })
    List.filled_by(side, x => unit[x % period])
  })

  var frames = [texture] + List.filled_by(1 + rng.below(3), _ => decorated(texture, edit rng))
  var cells = frames + List.filled_by(rng.below(2), _ => frames[rng.below(frames.size)])
  for edit cell in cells {
    for _ in 0..rng.below(4) { touch_up(edit cell, edit rng) }
    if rng.below(4) == 0 { cell = cell.map(row => row.reversed()) }
  }

  rng.shuffle(edit cells)
  rng.shuffle(edit frames)
  if rng.below(3) == 0 { _ = frames.pop() }
  Scene { sheet: tiled(cells, cells.size, side), frames }
}

// One sprite in several flips and recolorings, some of which touch or overhang the sheet. The
// frames are that sprite with touch-ups, and are often identical.
pub fn random_variants(seed: u64) -> Scene {
  var rng = random.new(seed)
  sprite: Picture = List.filled_by(5, _ => List.filled_by(5, _ => rng.below(color_count)))
  var sheet: Picture = List.filled(5 + rng.below(3), List.filled(6 + rng.below(16), 0)), left = 0
  while left < sheet[0].size {
    palette = palettes[rng.below(palettes.size)]
    variant = flips(sprite)[rng.below(4)]
    top = rng.below(2)
    for (x, y) in visible_points(variant) {
      if top + y < sheet.size and left + x < sheet[0].size {
        sheet[top + y][left + x] = palette[variant[y][x]]
      }
    }

    left += 5 + rng.below(3)
  }

  for _ in 0..rng.below(3) { touch_up(edit sheet, edit rng) }
  var frame = sprite
  touch_up(edit frame, edit rng)
  frames = List.filled_by(1 + rng.below(3), _ => {
    if rng.below(2) == 0 { touch_up(edit frame, edit rng) }
    frame
  })

  Scene { sheet, frames }
}

// A row of flipped and recolored poses that differ in at most one pixel, where the frame has a new
// color.
pub fn random_poses(seed: u64) -> Scene {
  var rng = random.new(seed)
  var frame: Picture = List.filled_by(6, y => List.filled_by(6, x => {
    if x == 5 or y == 5 { 0 } else { 1 + rng.below(color_count) }
  }))

  (x, y) = (rng.below(5), rng.below(5))
  cells = List.filled_by(2 + rng.below(3), _ => {
    if rng.below(2) == 0 { frame[y][x] = rng.below(color_count + 1) }
    palette = palettes[rng.below(palettes.size)]
    sprite = flips(frame)[rng.below(4)]
    List.filled_by(6, j => List.filled_by(6, i => palette[model.pixel(sprite, i, j)]))
  })

  frame[y][x] = new_color_of(0)
  Scene { sheet: tiled(cells, cells.size, 6), frames: [frame] }
}

// `sources` has the frame that each cell of the sheet was drawn from.
pub data Animation { scene: Scene, sources: List<Int> }

// One frame is a figure, and the others add something just outside its box. The sheet is a row of
// their cells, flipped, recolored and repeated. Each frame then gets one pixel in its own new
// color.
pub fn random_animation(seed: u64) -> Animation {
  var rng = random.new(seed)
  side = 9
  bare: Picture = List.filled_by(side, y => List.filled_by(side, x => {
    if 3 <= x <= 5 and 3 <= y <= 5 { 2 + rng.below(3) } else { Int(2 <= x <= 6 and 2 <= y <= 6) }
  }))

  var extras: List<List<(Int, Int)>> = [
    [(3, 1), (4, 1), (5, 1)],
    [(1, 2), (1, 3)],
    [(7, 5), (7, 6), (7, 7), (6, 7)],
  ]
  rng.shuffle(edit extras)
  var frames = [bare] + extras[..1 + rng.below(3)].map(extra => {
    var frame = bare
    for (x, y) in extra { frame[y][x] = 4 }
    frame
  })

  rng.shuffle(edit frames)
  var sources = List.filled_by(frames.size + rng.below(4), at => {
    if at < frames.size { at } else { rng.below(frames.size) }
  })

  rng.shuffle(edit sources)
  cells = sources.map(source => {
    palette = palettes[rng.below(2) * rng.below(palettes.size)]
    var cell = frames[source].map(row => row.map(color => palette[color]))
    if rng.below(2) == 0 { cell = cell.map(row => row.reversed()) }
    cell
  })

  for at, edit frame in frames {
    frame[2 + rng.below(5)][2 + 4 * rng.below(2)] = new_color_of(at)
  }

  Animation { scene: Scene { sheet: tiled(cells, cells.size, side), frames }, sources }
}

pub fn new_color_of(frame: Int) -> Int { color_count + 1 + frame }

// Gives a color a number that no random picture has, so that a file can use its old one for
// transparency.
pub fn with_number_freed(picture: Picture, number: Int) -> Picture {
  picture.map(row => row.map(color => if color != 0 and color == number {
    color_count + 1
  } else {
    color
  }))
}

fn random_frame(edit rng: random.Rng) -> Picture {
  width = 1 + rng.below(4)
  colors = 1 + rng.below(color_count)
  List.filled_by(1 + rng.below(4), _ => List.filled_by(width, _ => rng.below(colors + 1)))
}

fn paste(sprite: Picture, edit sheet: Picture, edit rng: random.Rng) {
  if sprite.is_empty() or sprite.size > sheet.size or sprite[0].size > sheet[0].size { return }
  palette = palettes[rng.below(palettes.size)]
  left = rng.below(sheet[0].size - sprite[0].size + 1)
  top = rng.below(sheet.size - sprite.size + 1)
  for y, row in sprite {
    for x, color in row { sheet[top + y][left + x] = palette[color] }
  }
}

fn touch_up(edit picture: Picture, edit rng: random.Rng) {
  y = rng.below(picture.size)
  x = rng.below(picture[y].size)
  picture[y][x] = rng.below(color_count + 1)
}

// A heap of rectangles, which is sometimes an opaque tile, and sometimes has hardly any detail.
fn random_sprite(edit rng: random.Rng) -> Picture {
  background = if rng.below(4) == 0 { 1 } else { 0 }
  var sprite: Picture = List.filled(5 + rng.below(14), List.filled(5 + rng.below(14), background))
  for _ in 0..1 + rng.below(12) {
    paint_patch(edit sprite, 9, 1 + rng.below(color_count), edit rng)
  }

  sprite
}

fn paint_patch(edit picture: Picture, max_side: Int, color: Int, edit rng: random.Rng) {
  left = rng.below(picture[0].size)
  top = rng.below(picture.size)
  right = min(left + 1 + rng.below(max_side), picture[0].size)
  bottom = min(top + 1 + rng.below(max_side), picture.size)
  for y in top..bottom {
    for x in left..right { picture[y][x] = color }
  }
}

fn tiled(cells: [Picture], columns: Int, side: Int) -> Picture {
  List.filled_by(cells.size / columns * side, y => {
    List.filled_by(columns * side, x => cells[y / side * columns + x / side][y % side][x % side])
  })
}

fn decorated(take tile: Picture, edit rng: random.Rng) -> Picture {
  paint_patch(edit tile, 2, 3 + rng.below(2), edit rng)
  tile
}

// A random walk, which is sometimes so short or so plain that it has little detail.
fn random_scribble(edit rng: random.Rng) -> Picture {
  var picture: Picture = List.filled(9, List.filled(9, 0)), x = 4, y = 4
  colors = 1 + rng.below(color_count)
  for _ in 0..1 + rng.below(4 << rng.below(4)) {
    picture[y][x] = 1 + rng.below(colors)
    x = (x + rng.below(3) - 1).clamp(0, 8)
    y = (y + rng.below(3) - 1).clamp(0, 8)
  }

  picture
}

fn first_spot(
  sprite: Picture,
  sheet_width: Int,
  taken: [(Int, Int)],
  boxes: [(Int, Int, Int, Int)],
) -> (Int, Int, Int, Int) {
  art = visible_points(sprite)
  var top = 0
  loop {
    for left in 0..=sheet_width - sprite[0].size {
      box = (left, top, sprite[0].size, sprite.size)
      touches =
        art.any(((x, y)) => taken.any(other => model.points_meet((left + x, top + y), other)))
      if not touches
          and not boxes.any(other => model.encloses(box, other) or model.encloses(other, box)) {
        return box
      }
    }

    top += 1
  }
}
