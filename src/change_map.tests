import ./comparison { Placement }
import ./fixtures { frame_of, grid_of, sheet_of }

fn lines_at(placement: Placement, frame: Str, sheet: Str) -> List<Text> {
  found = comparison.compare(frame_of(frame), sheet_of(sheet), placement)
  lines(found, frame_of(frame), grid_of(sheet))
}

const corner = Placement { x: 0, y: 0, flip: :unflipped }

test "each kind of change has its mark" {
  expect lines_at(corner, "111./1.22", "1317/1.2.") == [
    "3 changed pixels, in a map whose top left is 0,0:",
    "  o X o +",
    "  o . o -",
    "X sheet 1,0 is 3, frame 1,0 is 1",
    "+ sheet 3,0 is 7, frame 3,0 is transparent",
    "- sheet 3,1 is transparent, frame 3,1 is 2",
  ]
}

test "a change is traced back through the flip, the margins and the recoloring" {
  expect lines_at(Placement { x: 1, y: 0, flip: :both }, "...../..111/..22.", "..22/.551") == [
    "1 changed pixel, in a map whose top left is 1,0:",
    "  . o o",
    "  o o X",
    "X sheet 3,1 is 1, frame 2,1 is 1 (which became 5 elsewhere)",
  ]
}

test "a merged color is explained, and the map is cropped around it" {
  expect lines_at(corner, "111121111", "222222222") == [
    "1 changed pixel, in a map whose top left is 2,0:",
    "  o o X o o",
    "X sheet 4,0 is 2, frame 4,0 is 2 (merged with the frame's color 1)",
  ]
}

test "a pixel past the sheet's edge is shown as such" {
  expect lines_at(corner, "122", "12").last() == "- sheet 2,0 is past the edge, frame 2,0 is 2"
}

test "a large count of changes has no separator" {
  expect lines_at(corner, "1".repeat(1025), "1")[0].starts_with("1024 changed pixels, ")
}
