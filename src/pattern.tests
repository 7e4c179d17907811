import ./coverage { Coverage }
import ./fixtures { frame_of, sheet_of }
import ./generators
import ./model
import ./plain_search

// The search ranks places by their scores, and the report prints their comparisons.
test "every place's score is what its comparison shows, at the tightest limit" (
  seed: u64,
  kind: generators.Kind,
) {
  scene = kind.random(seed)
  sheet = sheet_of(model.sketch(scene.sheet))
  frame = frame_of(model.sketch(scene.frames[0]))
  if frame.is_blank() { return }

  index = SheetIndex(sheet, Coverage(sheet.picture))
  patterns = Flip.all.map(flip => Pattern(frame, flip))
  var scorer = Scorer(index)
  for place in plain_search.every_place(frame, sheet) {
    at = place.placement
    pattern = patterns[Int(at.flip)]
    expect scorer.score(pattern, at.x, at.y, place.change_count - 1) is none
    expect scorer.score(pattern, at.x, at.y, place.change_count)
      == Score { change_count: place.change_count, swap_count: place.swap_count }
  }
}
