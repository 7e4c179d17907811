import ./fixtures { frame_of, grid_of }

fn Finding.summary(self) -> Text {
  var text = "{@found.area.x},{@found.area.y}"
  if @found.flip != :unflipped { text.add(" {@found.flip.name}") }
  if @is_doubtful { text.add(" doubtful") }
  for other in @shares_with { text.add(" with {other}") }
  text
}

// Returns a line for each frame, and then one for each part of the sheet that has no source.
fn summary(sheet: Str, frames: [Str]) -> List<Text> {
  survey = Survey(grid_of(sheet), frames.map(frame_of))
  var lines = survey.outcomes.map(outcome => match outcome {
    :blank => "blank"
    :exact(findings) => "exact " + findings.map(finding => finding.summary()).join("; ")
    :missing => "missing"
  })

  for region in survey.regions { lines.push("region {region.area.x},{region.area.y}") }
  lines
}

test "frames are located, and what's left has no source" {
  expect summary("112.77.655/3.4.77.8.9", ["112/3.4", "..", "123456"])
    == ["exact 0,0; 7,0 horizontal", "blank", "missing", "region 4,0"]
}

test "sprites may touch" {
  expect summary("112112556/3.43.4787", ["556/787", "112/3.4"]) == ["exact 6,0", "exact 0,0; 3,0"]
}

test "recolored twins each get the copy in their own colors" {
  expect summary("556.112/7.8.3.4", ["112/3.4", "556/7.8"]) == ["exact 4,0", "exact 0,0"]
}

test "identical frames get a copy each" {
  expect summary("112.112/3.4.3.4", ["112/3.4", "112/3.4"]) == ["exact 0,0", "exact 4,0"]
}

test "mirrored frames share the sheet's only copy" {
  expect summary("112/3.4", ["211/4.3", "112/3.4"]) == ["exact 0,0 horizontal with 1", "exact 0,0"]
}

test "a small frame doesn't take a piece of a large one" {
  expect summary("1125.1125.667/3.45.3.45.8.9", ["112/3.4", "1125/3.45"])
    == ["exact 10,0", "exact 0,0; 5,0"]
}

test "a speck doesn't explain away art that has no source" {
  expect summary("123.4/567..", ["4"]) == ["exact 4,0", "region 0,0"]
}

test "a speck that touches another sprite gets the pixel that's left over" {
  expect summary("1129/3.4.", ["1", "112/3.4"]) == ["exact 3,0 doubtful", "exact 0,0"]
}
