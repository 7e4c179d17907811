import ./coverage { Coverage }
import ./fixtures { frame_of, sheet_of }

// It has a margin on the right, and a notch in its box.
const boot = "11.../11.../1111./1111./1111."

// Returns the rules by which the boot at 0,0 touches other art. The pixel is the notch's corner.
fn rules_that_apply(sheet_sketch: Str) -> List<Text> {
  frame = frame_of(boot)
  sheet = sheet_of(sheet_sketch)
  index = SheetIndex(sheet, Coverage(sheet.picture))
  placement = Placement { x: 0, y: 0, flip: :unflipped }
  found = comparison.compare(frame, sheet, placement)
  answers: List<(Text, Bool)> = [
    ("box", not is_box_isolated(found.area, index)),
    ("cell", lacks_own_cell(frame, placement, index)),
    ("sprite", sprite_meets_other_art(frame, placement, sheet)),
    ("pixel", pixel_meets_other_art(Point { x: 3, y: 0 }, found, sheet)),
  ]

  answers.filter(((_, applies)) => applies).map(((rule, _)) => rule)
}

test "a sprite that's alone touches nothing by any rule" {
  expect rules_that_apply(boot).is_empty()
}

test "art beside the box needn't meet the sprite" {
  expect rules_that_apply("11..9/11.../1111./1111./1111.") == ["box", "cell", "pixel"]
}

test "art in the next cell leaves a sprite its own" {
  expect rules_that_apply("{boot}/9....") == ["box", "sprite"]
}

test "art that's wholly inside the box is the match's own, but can still meet the sprite" {
  expect rules_that_apply("119../11.../1111./1111./1111.") == ["sprite"]
}
