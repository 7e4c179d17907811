// Helpers for writing small pictures in tests.
import ./coverage { FrameId, Holder }
import ./frame { Frame }
import ./geometry { Rect }
import ./grid { Grid }
import ./sheet { Sheet }

// Turns a sketch such as "12/.3", with a digit for each pixel and a slash between rows, into the
// text of a grid file.
pub fn grid_text(sketch: Str) -> Text {
  sketch.split('/').map(row => row.char_list().map(pixel => "{pixel}").join(" ") + "\n").join("")
}

pub fn grid_of(sketch: Str) -> Grid {
  grid.parse(grid_text(sketch), 0) catch e { panic("bad sketch: {e.message()}") }
}

pub fn frame_of(sketch: Str) -> Frame { Frame(sketch, grid_of(sketch)) }

pub fn sheet_of(sketch: Str) -> Sheet { Sheet(grid_of(sketch)) }

// A match of an opaque frame.
pub fn holder_of(area: Rect, frame: FrameId, is_exact: Bool = false) -> Holder {
  Holder { frame, area, size: area.width * area.height, is_exact }
}
