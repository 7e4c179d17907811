// Reads a printed report back as a person would, and panics at anything that it doesn't expect.
// It calls none of the program's code. As in the model, color 0 is transparent.

// A file's name has no digits, so the numbers in a line can be read without knowing its form.
pub const frame_names: List<Text> = ["a", "b", "c", "d", "e", "f", "g"]

pub table Verdict | words: Str {
  blank           | "blank, so there's nothing to find"
  exact           | "exact match"
  near            | "near match"
  missing         | "not found"
  resembling      | "not found, but it resembles art that another frame accounts for"
}

pub data Area { x: Int, y: Int, width: Int, height: Int }

pub data Place {
  frame: Int,
  area: Area,
  flip: Int,  // a position in `model.flips`
  swaps: Map<Int, Int>,
  shares_with: List<Int>,
  is_doubtful: Bool,
  map: ChangeMap?,
}

pub data ChangeMap { x: Int, y: Int, rows: List<List<Text>>, changes: List<Change> }

pub data Change {
  mark: Text,
  x: Int,
  y: Int,
  in_sheet: Int?,  // none if it's past the edge
  frame_x: Int,
  frame_y: Int,
  in_frame: Int,
  became: Int?,
  merged_with: Int?,
}

pub data Entry { verdict: Verdict, margins: Map<Text, Int>, places: List<Place> }

pub data Region { area: Area, pixel_count: Int, touches: List<Int> }

pub data Report {
  width: Int,
  height: Int,
  entries: List<Entry>,
  lookalikes: List<Place>,
  regions: List<Region>,
  has_legend: Bool,
  totals: Text,
  unconfirmed: List<Int>,
}

pub fn read(text: Str) -> Report {
  var lines = Lines { unread: text.lines().map(line => "{line}").reversed() }
  [width, height, ..] = numbers(lines.next("Sheet sheet is ")) else panic("no size")
  lines.skip_blank()
  var entries = List<Entry>(), lookalikes = List<Place>(), regions = List<Region>()
  while lines.next_if("{frame_names[entries.size]}: ") is some(heading) {
    entries.push(lines.entry(entries.size, heading))
  }

  lines.skip_blank()
  if lines.next_if("Sheet regions with no source:") is not none {
    while lines.next_if("  at ") is some(line) {
      if line.cut_text(", resembles ") is (_, some(rest)) {
        lookalikes.push(lines.place(frame_ids(rest.cut(',').0)[0], line))
      } else {
        touches = frame_ids(line.cut_text(", touches ").1 else "")
        regions.push(Region { area: area(line), pixel_count: numbers(line)[4], touches })
      }
    }

    lines.skip_blank()
  }

  has_legend = lines.next_if("In the maps: ") is not none
  totals = lines.next("")
  unconfirmed = frame_ids(lines.next_if("Unconfirmed: ") else "")
  if not lines.unread.is_empty() { panic("there are lines after the totals") }
  Report { width, height, entries, lookalikes, regions, has_legend, totals, unconfirmed }
}

type Lines { unread: List<Text> }  // last first

// Takes the next line if it has the prefix, and returns the rest of it.
fn Lines.next_if(edit self, prefix: Str) -> Text? {
  rest = "{try @unread.last()?.strip_prefix(prefix)}"
  _ = @unread.pop()
  rest
}

fn Lines.next(edit self, prefix: Str) -> Text { @next_if(prefix) else panic("no '{prefix}' line") }

fn Lines.skip_blank(edit self) {
  if @next("") != "" { panic("expected a blank line") }
}

fn Lines.entry(edit self, frame: Int, heading: Str) -> Entry {
  (words, trimmed) = heading.cut_text(" (trimmed ")
  verdict = Verdict.all.first_where(verdict => verdict.words == words) else panic("no verdict")
  var margins = Map<Text, Int>(), places = List<Place>()
  if trimmed is some(list) {
    for margin in list.split(',') { margins[margin.trim().cut(' ').0] = numbers(margin)[0] }
  }

  while @next_if("  at ") is some(line) { places.push(@place(frame, line)) }
  Entry { verdict, margins, places }
}

const flips: List<Text> = [
  "not flipped",
  "flipped horizontally",
  "flipped vertically",
  "flipped both ways",
]

fn Lines.place(edit self, frame: Int, line: Str) -> Place {
  flip = flips.find_where(words => line.contains(", {words}, ")) else panic("no flip")
  swaps = Map.of(numbers(line)[4..].chunks(2).list(), pair => (pair[0], pair[1]))
  colors = if swaps.is_empty() {
    "same colors"
  } else {
    "colors " + swaps.map((from, to) => "{from}->{to}").join(" ")
  }

  if not line.ends_with(", {colors}") { panic("bad colors") }
  shares_with = frame_ids(@next_if("    shares pixels with ") else "")
  is_doubtful = @next_if("    may be a coincidence: ") is not none
  Place { frame, area: area(line), flip, swaps, shares_with, is_doubtful, map: @change_map() }
}

fn Lines.change_map(edit self) -> ChangeMap? {
  [count, x, y] = numbers(try @next_if("    ")) else panic("bad map heading")
  var rows = List<List<Text>>()
  while @next_if("      ") is some(row) { rows.push(row.words().map(mark => "{mark}")) }
  ChangeMap { x, y, rows, changes: List.filled_by(count, _ => change(@next("    "))) }
}

fn change(line: Str) -> Change {
  (sheet_part, some(frame_part)) =
    line.replace("transparent", "0").cut_text(", frame ") else panic("bad change")
  in_sheet = numbers(sheet_part)
  in_frame = numbers(frame_part)
  if (in_sheet.size == 2) != sheet_part.ends_with(" is past the edge") { panic("bad pixel") }
  Change {
    mark: sheet_part.cut(' ').0,
    x: in_sheet[0],
    y: in_sheet[1],
    in_sheet: in_sheet.get(2),
    frame_x: in_frame[0],
    frame_y: in_frame[1],
    in_frame: in_frame[2],
    became: if frame_part.contains("(which became ") { in_frame[3] } else { none },
    merged_with: if frame_part.contains("(merged with ") { in_frame[3] } else { none },
  }
}

fn area(line: Str) -> Area {
  [x, y, width, height, ..] = numbers(line) else panic("bad area")
  Area { x, y, width, height }
}

fn frame_ids(names: Str) -> List<Int> {
  names.words().map(name => frame_names.find(name.trim_suffix(",")) else panic("unknown frame"))
}

const separators = ascii_set(" ,.:x()")

fn numbers(line: Str) -> List<Int> {
  line.replace("->", " ").split_in(separators).filter_map(word => word.to_int())
}
