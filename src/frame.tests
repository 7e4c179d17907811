import ./fixtures { frame_of }

test "transparent margins are trimmed, and gaps inside are kept" {
  frame = frame_of("....../..1.2./....../...3../....../......")
  expect frame.box == Rect { x: 2, y: 1, width: 3, height: 3 }
  expect frame.visible_count == 3
}

expect frame_of("../..").is_blank()
expect not frame_of("../.1").is_blank()

expect frame_of("..../.11./.11./....").detail == 0
expect frame_of("12/1.").detail == 3

test "a flip mirrors the trimmed frame, whatever its margins" {
  frame = frame_of("...../..123/..45./.....")
  (flip, expected) = each(
    (Flip.unflipped, "12345."),
    (Flip.horizontal, "321.54"),
    (Flip.vertical, "45.123"),
    (Flip.both, ".54321"),
  )

  pixels = List.filled_by(6, at => frame.at(flip, at % 3, at / 3))
  expect pixels.map(pixel => pixel.map(color => "{color}") else ".").join("") == expected
}

test "a frame's margins are flipped with it to find its cell" {
  frame = frame_of(".1234../.1234../.1234../.1234../.......")
  expect frame.is_on_grid(:unflipped, 8, 5) and frame.is_on_grid(:both, 9, 6)
  expect not frame.is_on_grid(each(Flip.horizontal, :vertical, :both), 8, 5)
}
