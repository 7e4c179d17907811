// Pictures made of palette numbers, and the text format that they're kept in.
import ./geometry { Point }
import ./totals { total }
import ./wording { counted }

pub type Color = u32

// A transparent pixel is none, so code that handles colors can't mistake it for one.
pub type Pixel = Color?

// New values for some of a grid's pixels.
pub type Edits = Map<Point, Pixel>

pub type Grid {
  pub readonly width: Size,
  rows: List<List<Pixel>>,
  text: Text,                       // what it was read from
  pub readonly transparent: Color,  // the number that means transparent there
}
  claim every row in @rows { row.size == @width }

pub fn Grid.height(self) -> Size { @rows.size }

pub fn Grid.has(self, x: Int, y: Int) -> Bool { 0 <= x < @width and 0 <= y < @rows.size }

pub fn Grid.has_same_pixels(self, other: Grid) -> Bool {
  claim if result {
    every point: Point { @pixel(point.x, point.y) == other.pixel(point.x, point.y) }
  }

  @rows == other.rows
}

// Everything beyond the edges is transparent.
pub fn Grid.at(self, x: Int, y: Int) -> Pixel {
  claim result == @pixel(x, y)

  if @has(x, y) { @rows[y][x] } else { none }
}

// The same for proofs, whose numbers have no limit.
pub spec fn Grid.pixel(self, x: Int, y: Int) -> Pixel {
  if 0 <= y < @rows.size and 0 <= x < @rows[y].size { @rows[y][x] } else { none }
}

// The pixel once the edits are made. A color that's written as the transparent number is lost.
pub spec fn Grid.edited(self, edits: Edits, point: Point) -> Pixel {
  pixel = edits.get(point) else return @pixel(point.x, point.y)
  if pixel == @transparent { none } else { pixel }
}

// Each of these is 1 or 0, so that they can be added up.
pub spec fn Grid.visible(self, x: Int, y: Int) -> Int { Int(@pixel(x, y) is not none) }
pub spec fn Grid.unlike_left(self, x: Int, y: Int) -> Int { Int(@pixel(x, y) != @pixel(x - 1, y)) }
pub spec fn Grid.unlike_above(self, x: Int, y: Int) -> Int { Int(@pixel(x, y) != @pixel(x, y - 1)) }

pub spec fn Grid.visible_in(self, left: Int, top: Int, width: Int, height: Int) -> Int {
  total(left, top, width, height, (x, y) => @visible(x, y))
}

// How many pairs of adjacent pixels in the rectangle differ.
pub spec fn Grid.detail_in(self, left: Int, top: Int, width: Int, height: Int) -> Int {
  total(left + 1, top, width - 1, height, (x, y) => @unlike_left(x, y))
    + total(left, top + 1, width, height - 1, (x, y) => @unlike_above(x, y))
}

const min_unseparated_digits = 4

pub type ParseError =
  | no_rows
  | unseparated
  | bad_pixel(line: Int, position: Int)
  | uneven_row(line: Int, found: Int, expected: Int)
  | gap(line: Int)

pub fn ParseError.message(self) -> Text {
  match self {
    :no_rows => "there are no rows of pixels"
    :unseparated => "pixels must be separated by spaces, tabs or commas. If this picture is one pixel wide, end its rows with commas"
    :bad_pixel(line, position) =>
      "line {line}: pixel {position} isn't a dot or a number from 0 to {Color.max_value()}"
    :uneven_row(line, found, expected) =>
      "line {line}: this row has {counted(found, "pixel")}, but the first has {expected}"
    :gap(line) => "line {line}: a second grid starts after a blank line, but a file holds only one"
  }
}

// Reads one row from each line. A dot and the number `transparent` both mean a transparent pixel.
// A `known_number` is one that the user says is in this file, so it's one pixel however long it is.
pub fn parse(text: Str, transparent: Color, known_number: Color? = none) -> Grid {
  lines = split_lines(text)
  if is_unseparated(lines, known_number) { fail ParseError.unseparated }

  var rows = List<List<Pixel>>(), width = 0, has_ended = false
  for index, line in lines {
    line_number = index + 1
    if line.is_blank() and not rows.is_empty() { has_ended = true }
    (content, _) = line.cut('#')
    if content.is_blank() { continue }
    if has_ended { fail ParseError.gap(line_number) }

    row = parse_row(content, transparent, line_number)
    if rows.is_empty() { width = row.size }
    if row.size != width { fail ParseError.uneven_row(line_number, row.size, width) }
    rows.push(row)
  }

  if rows.is_empty() { fail ParseError.no_rows }
  Grid { width, rows, text, transparent }
}

// A carriage return alone ends a line too, or else it would pass for a space between two pixels.
fn split_lines(text: Str) -> List<Str> {
  text.lines().flat_map(line => line.trim_end_chars("\r").split('\r').list())
}

// Each row would be read as one pixel, but one is so long that it's more likely a row of digits.
fn is_unseparated(lines: [Str], known_number: Color?) -> Bool {
  known_row = known_number.map(number => "{number}")
  rows = lines.map(line => line.cut('#').0.trim()).filter(row => not row.is_blank())
  rows.all(row => row == "." or row.bytes.all(byte => byte.is_digit()))
    and rows.any(row => row.size >= min_unseparated_digits and known_row != row)
}

fn parse_row(line: Str, transparent: Color, line_number: Int) -> List<Pixel> {
  // A tab at the start, or two with only spaces between them, is an empty field, as with commas.
  if line.cut('\t').0.is_blank() { fail ParseError.bad_pixel(line_number, 1) }
  cells = line.trim().trim_suffix(",").trim_end().split('\t')
  fields = cells.map(cell => if cell.is_blank() { ",," } else { cell }).join(" ")

  var row = List<Pixel>()
  for field in fields.split(',') {
    // Skipping an empty field would shift the rest of the row to the left.
    if field.is_blank() { fail ParseError.bad_pixel(line_number, row.size + 1) }
    for word in field.words() {
      color = if word == "." {
        transparent
      } else {
        parse_color(word) else fail ParseError.bad_pixel(line_number, row.size + 1)
      }

      row.push(if color == transparent { none } else { some(color) })
    }
  }

  row
}

fn parse_color(word: Str) -> Color? { Color.of(try word.parse_digits(10)) }

// Returns the text that the grid was read from, with nothing changed but the edited pixels.
pub fn Grid.edited_text(self, edits: Edits) -> Text {
  words = pixel_words(@text)
  has_dot = words.any(((start, _)) => @text[start] == '.')
  blank = if has_dot { "." } else { "{@transparent}" }
  var output = "", copied = 0
  for point in edits.keys().sorted_by(point => (point.y, point.x)) {
    if not @has(point.x, point.y) { panic("an edit is outside the grid") }
    (start, end) = words[point.y * @width + point.x]
    output.add(@text[copied..start])
    output.add(edits[point].map(color => "{color}") else blank)
    copied = end
  }

  output + @text[copied..]
}

const pixel_bytes = ascii_set("0123456789.")
const line_ends = ascii_set("\r\n")

// Returns where each pixel starts and ends, in reading order. The text has been parsed, so outside
// its comments, each dot and each run of digits is a pixel.
fn pixel_words(text: [u8]) -> List<(Int, Int)> {
  var words = List<(Int, Int)>(), at = 0
  while text.get(at) is some(byte) {
    if pixel_bytes.has(byte) {
      end = text.skip(at, pixel_bytes)
      words.push((at, end))
      at = end
    } else if byte == '#' {
      at += text[at..].find_in(line_ends) else break
    } else {
      at += 1
    }
  }

  words
}
