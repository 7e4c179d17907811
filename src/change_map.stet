// Shows where a near match differs from its frame, as a small map and as a list of pixels.
import ./comparison { Match }
import ./frame { Frame }
import ./geometry { Point, Rect }
import ./grid { Color, Grid, Pixel }
import ./recoloring { Recoloring }
import ./wording { counted }

// How many unchanged pixels a map shows around the changed ones.
const context = 2

table Mark   | symbol: Str | meaning: Str {
  sheet_only | "+"         | "only in the sheet"
  frame_only | "-"         | "only in the frame"
  repainted  | "X"         | "another color"
  unchanged  | "o"         | "unchanged"
  empty      | "."         | "transparent"
}

table mark(is_changed: Bool, source: Pixel, target: Pixel) -> Mark {
  false | none    | _       => :empty
  false | some(_) | _       => :unchanged
  true  | none    | _       => :sheet_only
  true  | some(_) | none    => :frame_only
  true  | some(_) | some(_) => :repainted
}

pub fn legend() -> Text {
  Mark.all.map(each_mark => "{each_mark.symbol} {each_mark.meaning}").join(", ")
}

// The map is drawn the way the sheet has the sprite.
pub fn lines(found: Match, frame: Frame, sheet: Grid) -> List<Text> {
  require not found.is_exact()

  window = geometry.bounds(found.changes).grown(context).intersection(found.area)
  changes = Set.of(found.changes)
  var output: List<Text> = [
    "{counted(changes.size, "changed pixel")}, in a map whose top left is {window.x},{window.y}:",
  ]

  for y in window.y..window.y + window.height {
    var row = " "
    for x in window.x..window.x + window.width {
      point = Point { x, y }
      row.add(" {mark(changes.has(point), found.frame_pixel(point, frame), sheet.at(x, y)).symbol}")
    }

    output.push(row)
  }

  output + found.changes.map(point => describe_change(point, found, frame, sheet))
}

// Gives the pixel's position in both files, so that either can be corrected.
fn describe_change(point: Point, found: Match, frame: Frame, sheet: Grid) -> Text {
  origin = found.origin_of(point, frame)
  source = frame.picture.at(origin.x, origin.y)
  target = sheet.at(point.x, point.y)
  in_sheet = if sheet.has(point.x, point.y) { describe_pixel(target) } else { "past the edge" }
  var text = "{mark(true, source, target).symbol} sheet {point.x},{point.y} is {in_sheet}, "
  text.add("frame {origin.x},{origin.y} is {describe_pixel(source)}")
  if source is some(from) and target is some(to) {
    text.add(color_note(from, to, found.recoloring))
  }

  text
}

fn describe_pixel(pixel: Pixel) -> Text { pixel.map(color => "{color}") else "transparent" }

// After a recoloring, the two numbers alone don't show why the pixel counts as changed.
fn color_note(source: Color, target: Color, recoloring: Recoloring) -> Text {
  if recoloring.colors.get(source) is some(usual) {
    return if usual == source { "" } else { " (which became {usual} elsewhere)" }
  }

  other = recoloring.source_of(target) else panic("a better recoloring was missed")
  " (merged with the frame's color {other})"
}
