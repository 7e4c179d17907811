// A frame's grid, which cuts the sheet into cells of the frame's file's size from 0,0.
import ./geometry { Rect }

pub data CellGrid { width: Size, height: Size }

// Returns the cell that has its top left corner there, if any does.
pub fn CellGrid.cell_from(self, x: Int, y: Int) -> Rect? {
  if x % @width != 0 or y % @height != 0 { return none }
  Rect { x, y, width: @width, height: @height }
}

// Returns the cells that overlap an area of the sheet, in reading order.
pub fn CellGrid.cells_under(self, area: Rect) -> Cells {
  left = area.x - area.x % @width
  first = Rect { x: left, y: area.y - area.y % @height, width: @width, height: @height }
  Cells { upcoming: first, left, right: area.x + area.width, bottom: area.y + area.height }
}

// This isn't a list, since every plain frame goes through all the cells of the sheet.
pub type Cells { upcoming: Rect, left: Int, right: Int, bottom: Int }

pub Cells is Iterator {
  fn next(edit self) -> Rect? {
    if @upcoming.y >= @bottom { return none }
    cell = @upcoming
    @upcoming.x += cell.width
    if @upcoming.x >= @right {
      @upcoming = Rect { ..cell, x: @left, y: cell.y + cell.height }
    }

    cell
  }
}
