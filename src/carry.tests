import ./fixtures { frame_of, grid_text, sheet_of }

// Returns for each transfer the sketch of its frame's copy, or else why it's skipped.
fn new_frames(sheet_sketch: Str, frame_sketches: [Str]) -> List<Text> {
  sheet = sheet_of(sheet_sketch)
  frames = frame_sketches.map(frame_of)
  to_frames(sheet, frames, Survey(sheet, frames, 25)).map(transfer => match transfer.verdict {
    :carried(edits) => sketch_of(frames[transfer.finding.frame].picture.edited_text(edits))
    :skipped(skip) => "{skip}"
  })
}

fn sketch_of(text: Str) -> Text { text.lines().join("/").replace(" ", "") }

test "a frame gets the touch-ups in its own orientation, margins and colors" {
  sheet = each("5565/6775/5.78", "5655/5776/87.5", "5.78/6775/5565", "87.5/5776/5655")
  expect new_frames(sheet, ["...../.1121/.2331/.1134"]) == ["...../.1121/.2331/.1.34"]
  expect new_frames(sheet, ["1121../2331../1.14.."]) == ["1121../2331../1.34.."]
}

test "a color that no unchanged pixel has keeps its number" {
  expect new_frames("5565/6775/5978", ["1121/2331/1134"]) == ["1121/2331/1934"]
}

test "a color is taken only if an unchanged pixel uses it, and the lowest is named" {
  expect new_frames("55655/67756/53218", ["11211/23312/11114"]) == ["color_taken(1)"]

  // The frame's 9 is only in the pixel that's replaced, so it's free for the sheet's 9.
  expect new_frames("11219/23312/11134", ["11211/23312/19134"]) == ["11219/23312/11134"]
}

test "a pixel past the sheet's edge becomes transparent" {
  expect new_frames("787/898/787/.9./.99", ["787./898./787./.9../.998"])
    == ["787./898./787./.9../.99."]
}

test "a possible coincidence is skipped before anything else is looked at" {
  expect new_frames("77778/77179", ["1111/1111"]) == ["coincidence"]
}

test "frames that share a sprite block each other, unless their grids are identical" {
  sheet = "1221/2342/2442/1231"
  frame = "3221/2342/2442/1231"
  expect new_frames(sheet, [frame, frame]) == [sheet, sheet]

  other = each("1221/2342/2442/1234", "3221./2342./2442./1231.", "3551/5345/5445/1531")
  expect new_frames(sheet, [frame, other]) == ["shared_pixels", "shared_pixels"]
}

test "a part blocks only a change that's in its box" {
  frames = [".111./12321/.141./15551/.1.1.", ".111./12321/.141."]
  expect new_frames(".111./12321/.141./15651/.1.1.", frames) == [".111./12321/.141./15651/.1.1."]
  expect new_frames(".111./12321/.141./15551/.1.1.", [".111./12121/.141./15551/.1.1.", frames[1]])
    == ["shared_pixels"]
}

test "a change may be in another match's box, if it's that match's neighbor" {
  frames = ["12221/13.../14.../15.../12...", "676../686../69.../67.../67787"]
  expect new_frames("12221./13..../14.776/15.686/12..96/....76/.78776", frames)
    == ["677../686../69.../67.../67787"]

  // Here the changed pixel is transparent in the sheet, so it's no pixel of a neighbor.
  expect new_frames("12221./13..../14..76/15.686/12..96/....76/.78776", frames) == ["shared_pixels"]
}

test "a hint for a frame that isn't found blocks nothing, and isn't carried" {
  sheet = "1221/2342/2442/1231"
  expect new_frames(sheet, ["3221/2342/2442/1231", "3221/2342/2442/1234"]) == [sheet]
}
