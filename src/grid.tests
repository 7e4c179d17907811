import tasks

test "spaces, tabs and commas all separate pixels" {
  text = each(
    "1 0\n. 20",
    "  1\t0 \r\n0   020\r\n",
    "1,0,\n., 20,\n",
    "\u{feff}# a hero\n\n1 0  # hat\n# body\n0 20\n\n# the end\n",
  )

  grid = parse(text, 0)
  expect (grid.width, grid.height()) == (2, 2)
  expect grid.at(0, 0) == 1 and grid.at(1, 1) == 20
  expect grid.at(1, 0) is none and grid.at(0, 1) is none
}

test "0 is a color when another number is transparent" {
  grid = parse("0 255 .", 255)
  expect grid.at(0, 0) == 0 and grid.at(1, 0) is none and grid.at(2, 0) is none
}

test "everything beyond the edges is transparent" {
  (x, y) = each((-1, 0), (0, -1), (1, 0), (0, 1))
  expect parse("7", 0).at(x, y) is none
}

test "a carriage return alone ends a row" {
  grid = parse("1 2\r3 4\r", 0)
  expect (grid.width, grid.height()) == (2, 2)
}

expect parse("4294967295,", 0).at(0, 0) == 4294967295
expect parse("4294967296,", 0) fails :bad_pixel(1, 1)
expect parse("1 2\n1 -2", 0) fails :bad_pixel(2, 2)
expect parse("1,,2", 0) fails :bad_pixel(1, 2)
expect parse(",", 0) fails :bad_pixel(1, 1)
expect parse("1 2\n# note\n3", 0) fails :uneven_row(3, 1, 2)
expect parse("1\n\n2", 0) fails :gap(3)
expect parse("", 0) fails :no_rows
expect parse("# nothing\n \n", 0) fails :no_rows

test "a file of single pixels is refused if one has four digits, however many more it has" {
  text = each("0110", ".\n1000\n2", "# a, b\n0110  # c, d\n\n", "0110011001100110\n0")
  expect parse(text, 0) fails :unseparated
}

test "a picture may be one pixel wide if its numbers are short, or a row has a comma" {
  expect parse(each("999\n.", "1000,\n2000,", "1000\n2,"), 0).width == 1
}

test "a known number isn't taken for a row of digits, but any other spelling or number is" {
  expect parse("1\n1000  # gap\n.", 1000, known_number: 1000).width == 1
  expect parse(each("1000\n1001", "1000\n01000"), 1000, known_number: 1000) fails :unseparated
}

test "a tab at the start of a row, or two between pixels, is an empty cell" {
  (row, position) = each(("\t1", 1), (" \t1", 1), ("1\t\t2", 2), ("1 2,\t\t3", 3), ("1\t\t,2", 2))
  expect parse(row, 0) fails :bad_pixel(1, reported) and reported == position
}

test "a cell of only spaces between two tabs is empty, unless it ends the row" {
  (row, position) = each(("1\t \t2", 2), ("1\t2 \t   \t 3", 3), ("1,\t \t2", 2))
  expect parse(row, 0) fails :bad_pixel(1, reported) and reported == position
  expect parse(each("1\t2\t \t", "1\t2\t \t # note", "1\t 2 \t"), 0).width == 2
}

test "other tabs are just space" {
  text = each("1,\t2", "1\t,\t2", "1\t2\t\t", "1\t2\t\t,", "1\t2\t\t# note", "\t# note\n1\t2\n\t\t")
  expect parse(text, 0).width == 2
}

// Some Windows programs write the last of these by accident.
table LineEnd | text: Str {
  lf          | "\n"
  cr_lf       | "\r\n"
  cr          | "\r"
  cr_cr_lf    | "\r\r\n"
}

test "a grid reads back as it was written, however each line ends" (
  rows: List<[Pixel; 3]>,
  transparent: Color,
  ends: [(Bool, LineEnd); 3],
  has_last_end: Bool,
) {
  if rows.is_empty() { return }
  var text = ""
  for y, row in rows {
    (has_comment, end) = ends[y % ends.size]
    text.add(row.map(pixel => pixel.map(color => "{color}") else ".").join(" "))
    if has_comment { text.add(" # 7") }
    if y < rows.size - 1 or has_last_end { text.add(end.text) }
  }

  grid = parse(text, transparent)
  expect (grid.width, grid.height()) == (3, rows.size)
  for y, row in rows {
    for x, pixel in row {
      expect grid.at(x, y) == if pixel == transparent { none } else { pixel }
    }
  }
}

table Layout  | separator: Str | transparent: Str {
  unseparated | ""             | "0"
  tabs        | "\t"           | ""
  padded_tabs | "\t"           | " "
  commas      | ","            | ""
}

// A row may end with a separator, so an empty last cell can't be noticed, and this has none.
test "a grid that's written in another layout is refused, or else read as it was meant" (
  rows: List<[u8?; 4]>,
  layout: Layout,
) {
  digits =
    rows.map(row => row.map(pixel => pixel.map(number => Color(1 + number % 9))) + [some(Color(7))])
  lines = digits.map(row => {
    row.map(pixel => pixel.map(color => "{color}") else layout.transparent).join(layout.separator)
  })

  grid = parse(lines.join("\n"), 0) catch _ { return }
  expect (grid.width, grid.height()) == (5, rows.size)
  for y, row in digits {
    for x, pixel in row { expect grid.at(x, y) == pixel }
  }
}

test "damaged input is read or refused, with no panic" (position: u16, new_byte: u8?) {
  var input = copy "# hero\n1, 0, .\r\n20 3 4 # hat\n\n".bytes
  index = Int(position) % input.size
  if new_byte is some(byte) { input[index] = byte } else { input.truncate(index) }
  _ = tasks.isolated(
    limits: tasks.Limits { cpu: :total(1s), memory: 1 << 28 },
    () => parse(input.utf8_lossy(), 0).width catch _ { 0 },
  )
}

fn edit_at(x: Int, y: Int, pixel: Pixel) -> Edits { Map.of_pairs([(Point { x, y }, pixel)]) }

test "an edit leaves the comments, the separators and the other numbers as they're written" {
  grid = parse("\u{feff}# v1.2 é\r\n007,\t0, # 3\r 12  00", 0)
  expect grid.edited_text(edit_at(0, 1, 5)) == "\u{feff}# v1.2 é\r\n007,\t0, # 3\r 5  00"
  expect grid.edited_text(edit_at(1, 1, 300)) == "\u{feff}# v1.2 é\r\n007,\t0, # 3\r 12  300"
}

test "transparency is written as a dot only if a pixel already is" {
  expect parse("1 0 .", 0).edited_text(edit_at(0, 0, none)) == ". 0 ."
  expect parse("1 2 # v1.2", 0).edited_text(edit_at(0, 0, none)) == "0 2 # v1.2"
  expect parse("1 0", 255).edited_text(edit_at(0, 0, none)) == "255 0"

  // The dot counts even if it's edited too.
  edits: Edits =
    Map.of_pairs([(Point { x: 1, y: 0 }, some(Color(2))), (Point { x: 0, y: 0 }, none)])
  expect parse("1 .", 0).edited_text(edits) == ". 2"
}

table Separator | text: Str {
  space         | " "
  spaces        | "  \u{c}"
  tab           | "\t"
  comma         | ","
  padded_comma  | "\t, "
}

table Comment | text: Str {
  absent      | ""
  after_row   | " # é 1.5, #2"
  on_own_line | "#\r# 4 . 4"
}

data Cell { old_number: u8?, is_padded: Bool, new_pixel: Pixel?, separator: Separator }

test "editing a text gives the same layout, written with the new pixels" (
  rows: List<([Cell; 3], Comment, LineEnd)>,
  has_header: Bool,
) {
  if rows.is_empty() { return }
  has_dot = rows.any(row => row.0.any(cell => cell.old_number is none))
  header = if has_header { "\u{feff}\u{a0}\n# 8.\n" } else { "" }
  var before: Text = header, after: Text = header, edits = Edits()
  for y, (cells, comment, end) in rows {
    for x, cell in cells {
      word =
        cell.old_number.map(number => number.zero_pad(if cell.is_padded { 4 } else { 1 })) else "."
      before.add(word + cell.separator.text)
      after.add(match cell.new_pixel {
        none => word
        some(none) => if has_dot { "." } else { "9" }
        some(some(color)) => "{color}"
      })

      after.add(cell.separator.text)
      if cell.new_pixel is some(pixel) { edits[Point { x, y }] = pixel }
    }

    before.add(comment.text + end.text)
    after.add(comment.text + end.text)
  }

  expect parse(before, 9).edited_text(edits) == after
}
