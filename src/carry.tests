import ./fixtures { frame_of, sheet_of }
import ./generators
import ./model

const knot = "111111/222222/344333/144111/222222/333333"
const plank = "111111/222222/333333/111111/222222/333333"

// The plank's cell with two touch-ups. It fits better one pixel to the left, if stripes go on
// there.
const worn_plank = "111111/229222/333333/111111/222229/333333"

// Returns for each transfer the sketch of its frame's copy, or else why it's skipped.
fn new_frames(
  sheet_sketch: Str,
  frame_sketches: [Str],
  sheet_transparent: Color = 0,
) -> List<Text> {
  sheet = sheet_of(sheet_sketch, sheet_transparent)
  frames = frame_sketches.map(frame_of)
  to_frames(sheet, frames, Survey(sheet, frames, 25)).map(transfer => match transfer.verdict {
    :carried(edits) => sketch_of(frames[transfer.finding.frame].picture.edited_text(edits))
    :skipped(skip) => "{skip}"
  })
}

fn sketch_of(text: Str) -> Text { text.lines().join("/").replace(" ", "") }

// Returns each transfer's x and its skip or "carried", and then the sketch of the sheet's copy.
fn new_sheet(
  sheet_sketch: Str,
  frame_sketches: [Str],
  sheet_transparent: Color = 0,
) -> (Text, Text) {
  sheet = sheet_of(sheet_sketch, sheet_transparent)
  frames = frame_sketches.map(frame_of)
  transfers = to_sheet(sheet, frames, Survey(sheet, frames, 25))
  verdicts = transfers.map(transfer => match transfer.verdict {
    :carried(_) => "{transfer.finding.found.area.x} carried"
    :skipped(skip) => "{transfer.finding.found.area.x} {skip}"
  })

  (verdicts.join(", "), sketch_of(sheet.picture.edited_text(all_edits(transfers))))
}

fn in_a_row(sketches: [Str]) -> Text {
  rows = sketches.map(sketch => sketch.split('/').list())
  List.filled_by(rows[0].size, y => rows.map(tile => tile[y]).join("")).join("/")
}

fn rival_at(x: Int) -> Text { "{Skip.may_belong_at(Point { x, y: 0 })}" }

test "a frame gets the touch-ups in its own orientation, margins and colors" {
  sheet = each("5565/6775/5.78", "5655/5776/87.5", "5.78/6775/5565", "87.5/5776/5655")
  expect new_frames(sheet, ["...../.1121/.2331/.1134"]) == ["...../.1121/.2331/.1.34"]
  expect new_frames(sheet, ["1121../2331../1.14.."]) == ["1121../2331../1.34.."]
}

test "a color that no unchanged pixel has keeps its number" {
  expect new_frames("5565/6775/5978", ["1121/2331/1134"]) == ["1121/2331/1934"]
}

test "a color is taken only if an unchanged pixel uses it, and the lowest is named" {
  expect new_frames("55655/67756/53218", ["11211/23312/11114"]) == ["color_taken(1)"]

  // The frame's 9 is only in the pixel that's replaced, so it's free for the sheet's 9.
  expect new_frames("11219/23312/11134", ["11211/23312/19134"]) == ["11219/23312/11134"]
}

test "a color is taken if its number means transparent in the frame" {
  frame = each("1121/2331/1134", "1121/2331/1.34")
  expect new_frames("5565/6775/5078", [frame], sheet_transparent: 9) == ["color_taken(0)"]

  // The sheet's 1 is taken too, but it's higher.
  expect new_frames("55655/67756/51078", ["11211/23312/11134"], sheet_transparent: 9)
    == ["color_taken(0)"]

  // Here the unchanged pixels translate it.
  expect new_frames("5565/6005/5008", [frame], sheet_transparent: 9) == ["1121/2331/1334"]
}

test "a pixel past the sheet's edge becomes transparent" {
  expect new_frames("787/898/787/.9./.99", ["787./898./787./.9../.998"])
    == ["787./898./787./.9../.99."]
}

test "a possible coincidence is skipped before anything else is looked at" {
  expect new_frames("77778/77179", ["1111/1111"]) == ["coincidence"]
}

test "frames that share a sprite block each other, unless their grids are identical" {
  sheet = "1221/2342/2442/1231"
  frame = "3221/2342/2442/1231"
  expect new_frames(sheet, [frame, frame]) == [sheet, sheet]

  other = each("1221/2342/2442/1234", "3221./2342./2442./1231.", "3551/5345/5445/1531")
  expect new_frames(sheet, [frame, other]) == ["shared_pixels", "shared_pixels"]
}

test "a part blocks only a change that's in its box" {
  frames = [".111./12321/.141./15551/.1.1.", ".111./12321/.141."]
  expect new_frames(".111./12321/.141./15651/.1.1.", frames) == [".111./12321/.141./15651/.1.1."]
  expect new_frames(".111./12321/.141./15551/.1.1.", [".111./12121/.141./15551/.1.1.", frames[1]])
    == ["shared_pixels"]
}

test "a change may be in another match's box, if it's that match's neighbor" {
  frames = ["12221/13.../14.../15.../12...", "676../686../69.../67.../67787"]
  expect new_frames("12221./13..../14.776/15.686/12..96/....76/.78776", frames)
    == ["677../686../69.../67.../67787"]

  // Here the changed pixel is transparent in the sheet, so it's no pixel of a neighbor.
  expect new_frames("12221./13..../14..76/15.686/12..96/....76/.78776", frames) == ["shared_pixels"]
}

test "a hint for a frame that isn't found blocks nothing, and isn't carried" {
  sheet = "1221/2342/2442/1231"
  expect new_frames(sheet, ["3221/2342/2442/1231", "3221/2342/2442/1234"]) == [sheet]
}

test "a sprite gets the touch-ups in its own flip and colors" {
  expect new_sheet(".87.55/.57776/.56555", ["...../11121/23331/93.34"])
    == ("1 carried", ".87.79/.57776/.56555")
}

test "a color is taken if its number means transparent in the sheet" {
  sheet = each("5565/6775/5578", "5565/6775/5978")
  expect new_sheet(sheet, ["1121/2331/1934"], sheet_transparent: 9) == ("0 color_taken(9)", sheet)

  // Here the unchanged pixels translate it.
  expect new_sheet(sheet, ["1121/2991/1994"], sheet_transparent: 9)
    == ("0 carried", "5565/6775/5778")
}

test "a color may be written with the number that's transparent only on the other side" {
  expect new_sheet("5565/6005/5508", ["1121/2331/1334"], sheet_transparent: 9)
    == ("0 carried", "5565/6005/5008")
  expect new_frames("5565/6775/5778", ["1121/2991/1194"], sheet_transparent: 9)
    == ["1121/2991/1994"]
}

test "a variant is carried only if it has just the near match's changes" {
  hero = "1121/2331/1334"
  expect new_sheet("1121.5655/2331.5776/1134.8755", [hero])
    == ("0 carried, 5 carried", "1121.5655/2331.5776/1334.8775")

  // One has another change, and one has a second change too.
  other = each("1121.5565/2331.6755/1134.5778", "1121.5565/2331.6775/1134.5.7.")
  expect new_sheet(other, [hero]).0 == "0 carried"
}

test "a variant's changed pixels must be the near match's, under the same recoloring as the rest" {
  // The 8 is in neither the frame nor the rest of the sprite, so any such color may stand for it.
  hero = "1121/2331/1334"
  expect new_sheet("1121.5565/2331.6775/1834.5974", [hero])
    == ("0 carried, 5 carried", "1121.5565/2331.6775/1334.5774")

  other = each("5574", "5.74", "5474")
  expect new_sheet("1121.5565/2331.6775/1834.{other}", [hero])
    == ("0 carried", "1121.5565/2331.6775/1334.{other}")
}

test "a neighbor in just one of the boxes doesn't stop a variant" {
  sheet = "12221.12221./13....13..../14....14.66./15....15.666/12....12...."
  expect new_sheet(sheet, ["12221/13.../11.../15.../12..."]).0 == "0 carried, 6 carried"
}

test "art that resembles an exact frame is left alone" {
  sheet = "1121.1121/2331.2331/1334.1134"
  expect new_sheet(sheet, ["1121/2331/1334"]) == ("", sheet)
}

test "a variant is carried even if its near match is skipped" {
  sheet = "1121..5565/2331..6775/1334..5778/1.11..5.55/..8......."
  expect new_sheet(sheet, ["1121/2331/1334/1111"])
    == ("0 touches_other_art, 6 carried", sheet.replace("5.55", "5555"))
}

test "other art blocks an added or an erased pixel that it meets, but not a repainted one" {
  sheet = "1121./2331./1334./....9"
  expect new_sheet(sheet, ["1121/2331/133."]) == ("0 touches_other_art", sheet)
  expect new_sheet(sheet, ["1121/2331/1331"]) == ("0 carried", "1121./2331./1331./....9")
}

test "a neighbor is other art, and is never erased" {
  sheet = "12221./13..../14.676/15.686/12..96/....76/.78776"
  expect new_sheet(sheet, ["12221/13.../14.../15.../122.."]) == ("0 touches_other_art", sheet)
  expect new_sheet(sheet, ["12221/1..../14.../15.../12..."])
    == ("0 carried", "12221./1...../14.676/15.686/12..96/....76/.78776")
}

test "a taken color comes before the edge, and the edge before other art" {
  sheet = "787/898/787/.9./.99/..5"
  expect new_sheet(sheet, ["282./898./282./.9../.997"]).0 == "0 color_taken(7)"
  expect new_sheet(sheet, ["282./898./282./.9../.992"]).0 == "0 past_the_edge"
}

test "identical frames both give their sprite the same touch-up" {
  frame = "3221/2342/2442/1231"
  expect new_sheet("1221/2342/2442/1231", [frame, frame]) == ("0 carried, 0 carried", frame)
}

// README.md gives this as a limit.
test "an erased pixel is carried even if that strands a neighbor inside another box" {
  frames = ["12221/13.../14.../15.../12...", "..67./..8../....6/....6/78776"]
  sheet = "12221./13..../14.67./15.89./12...6/.....6/.78776"
  expect new_sheet(sheet, frames) == ("1 carried", sheet.replace("89", "8."))
}

test "a rival stops both kinds of copy" {
  sheet = in_a_row([knot, worn_plank])
  expect new_frames(sheet, [knot, plank]) == [rival_at(6)]
  expect new_sheet(sheet, [knot, plank]) == ("5 {rival_at(6)}", sheet)
}

test "a rival stops a variant too, and the leftmost of equally close ones is named" {
  sheet = in_a_row([knot, worn_plank, knot, worn_plank])
  expect new_sheet(sheet, [knot, plank]) == ("5 {rival_at(6)}, 17 {rival_at(6)}", sheet)
}

test "a match that stands alone keeps its touch-up, though a variant has a rival on the grid" {
  gap = "./././././."
  alone = "111111/222922/333333/111111/222222/333333"
  sheet = in_a_row([knot, worn_plank, gap, alone])
  expect new_sheet(sheet, [knot, plank])
    == ("13 carried, 5 {rival_at(6)}", in_a_row([knot, worn_plank, gap, plank]))
}

test "the other reasons to skip come before a rival" {
  expect new_frames(in_a_row([knot, worn_plank]), [knot, plank.replace("3", "9")])
    == ["color_taken(9)"]

  holed = in_a_row([knot, "111111/2292.2/333333/111111/222229/333333"])
  expect new_frames(holed, [knot, plank]) == [rival_at(6)]
  expect new_sheet(holed, [knot, plank]).0 == "5 touches_other_art"
}

test "each sprite of an animation gets its own frame's touch-up, and no other" (seed: u64) {
  generators.Animation { scene, sources } = generators.random_animation(seed)
  sheet = sheet_of(model.sketch(scene.sheet))
  frames = scene.frames.map(frame => frame_of(model.sketch(frame)))
  edits = all_edits(to_sheet(sheet, frames, Survey(sheet, frames, 25)))
  side = scene.sheet.size
  expect edits.map((point, pixel) => (point.x / side, Int(pixel else 0))).sorted()
    == List.filled_by(sources.size, cell => (cell, generators.new_color_of(sources[cell])))
}
