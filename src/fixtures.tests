// Helpers for writing small pictures in tests.
import ./coverage { FrameId, Holder }
import ./frame { Frame }
import ./geometry { Rect }
import ./grid { Color, Grid }
import ./sheet { Sheet }

// Turns a sketch such as "12/.3", with a digit for each pixel and a slash between rows, into the
// text of a grid file.
pub fn grid_text(sketch: Str) -> Text {
  sketch.split('/').map(row => row.char_list().map(pixel => "{pixel}").join(" ") + "\n").join("")
}

pub fn grid_of(sketch: Str, transparent: Color = 0) -> Grid {
  grid.parse(grid_text(sketch), transparent) catch e { panic("bad sketch: {e.message()}") }
}

pub fn frame_of(sketch: Str) -> Frame { Frame(sketch, grid_of(sketch)) }

pub fn sheet_of(sketch: Str, transparent: Color = 0) -> Sheet {
  Sheet(grid_of(sketch, transparent))
}

// A match of an opaque frame.
pub fn holder_of(area: Rect, frame: FrameId, is_exact: Bool = false) -> Holder {
  Holder { frame, area, size: area.width * area.height, is_exact }
}
