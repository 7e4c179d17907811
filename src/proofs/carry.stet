// The terms and lemmas for proving that a carried match agrees.
part of carry

// The pixel is what the rule for colors makes of `from`, and that color isn't taken.
spec fn is_translation(pixel: Pixel, from: Pixel, recoloring: Recoloring) -> Bool {
  color = from else return pixel is none
  match recoloring.colors.get(color) {
    some(new_color) => pixel == new_color
    none => pixel == color and every _, used in recoloring.colors { used != color }
  }
}

// No color is written as the number that means transparent in this grid.
spec fn stay_visible(edits: Edits, original: Grid) -> Bool {
  every point: Point {
    not (edits.get(point) is some(some(color)) and color == original.transparent)
  }
}

spec fn redraws_frame(
  edits: Edits,
  found: Match,
  frame: Frame,
  sheet: Sheet,
  inverse: Recoloring,
) -> Bool {
  every point: Point {
    every origin: Point {
      if found.covers(point) and found.lays(frame, origin, point) {
        is_translation(
          frame.picture.edited(edits, origin),
          sheet.picture.pixel(point.x, point.y),
          inverse,
        )
      }
    }
  }
}

spec fn redraws_sprite(edits: Edits, found: Match, frame: Frame, sheet: Sheet) -> Bool {
  every point: Point {
    every origin: Point {
      if found.covers(point) and found.lays(frame, origin, point) {
        is_translation(
          sheet.picture.edited(edits, point),
          frame.picture.pixel(origin.x, origin.y),
          found.recoloring,
        )
      }
    }
  }
}

spec fn Judge.knows(self, finding: Finding) -> Bool {
  finding.is_true_of(@frames, @sheet) and any known in @matches { identical(known, finding) }
}

spec fn Judge.is_twin(self, a: Finding, b: Finding) -> Bool {
  a.found == b.found
    and @frames.get(a.frame) is some(frame_a)
    and @frames.get(b.frame) is some(frame_b)
    and frame_a.box == frame_b.box
    and every point: Point {
      frame_a.picture.pixel(point.x, point.y) == frame_b.picture.pixel(point.x, point.y)
    }
}

// Edits to the sheet redraw their own sprite, and stay out of every match but its twins.
spec fn Judge.is_sound(self, finding: Finding, verdict: Verdict) -> Bool {
  :carried(edits) = verdict else return true
  frame = @frames.get(finding.frame) else return false
  redraws_sprite(edits, finding.found, frame, @sheet)
    and stay_visible(edits, @sheet.picture)
    and (every point: Point { edits.has(point) == finding.found.changes.has(point) })
    and every other in @matches {
      @is_twin(finding, other)
        or every point in finding.found.changes { not other.found.covers(point) }
    }
}

proof fn exact_match_is_kept(judge: Judge, transfers: [Transfer], all: Edits, exact: Finding) {
  require every transfer in transfers { judge.is_sound(transfer.finding, transfer.verdict) }
  require is_merged(all, transfers), any known in judge.matches { identical(known, exact) }
  claim every point: Point {
    not (exact.found.changes.is_empty() and all.has(point) and exact.found.covers(point))
  }
}

spec fn is_merged(all: Edits, transfers: [Transfer]) -> Bool {
  (every transfer in transfers {
    if transfer.verdict is :carried(edits) {
      every point: Point { all.has(point) or not edits.has(point) }
    }
  })
    and every point: Point {
      not all.has(point) or any transfer in transfers {
        transfer.verdict is :carried(edits) and edits.get(point) == all.get(point)
      }
    }
}

proof fn merging_keeps_agreement(
  judge: Judge,
  transfers: [Transfer],
  all: Edits,
  transfer: Transfer,
) {
  require every other in transfers {
    judge.knows(other.finding) and judge.is_sound(other.finding, other.verdict)
  }

  require is_merged(all, transfers), any other in transfers { identical(other, transfer) }
  require judge.knows(transfer.finding)
  claim if transfer.verdict is :carried(_) {
    agree(transfer.finding.found, judge.frames[transfer.finding.frame], Edits(), judge.sheet, all)
  }

  found = transfer.finding.found
  frame = judge.frames[transfer.finding.frame]
  if transfer.verdict is :carried(edits) {
    prove every point: Point {
      every origin: Point {
        if found.covers(point)
            and found.lays(frame, origin, point)
            and all.get(point) is some(pixel) {
          is_translation(pixel, frame.picture.pixel(origin.x, origin.y), found.recoloring)
        }
      }
    } by {
      prove every other in transfers {
        if other.verdict is :carried(other_edits)
            and other_edits.get(point) is some(pixel)
            and found.covers(point)
            and found.lays(frame, origin, point) {
          is_translation(pixel, frame.picture.pixel(origin.x, origin.y), found.recoloring)
        }
      } by {
        only_twins_edit(judge, other, transfer.finding, point, origin)
      }
    }

    redrawn_sprite_agrees(all, found, frame, judge.sheet)
  }
}

// Whatever a transfer writes in a match is what that match would write there.
proof fn only_twins_edit(
  judge: Judge,
  transfer: Transfer,
  finding: Finding,
  point: Point,
  origin: Point,
) {
  require judge.is_sound(transfer.finding, transfer.verdict), judge.knows(finding)
  require judge.knows(transfer.finding)

  spec frame = judge.frames[finding.frame]
  claim if transfer.verdict is :carried(edits)
      and edits.get(point) is some(pixel)
      and finding.found.covers(point)
      and finding.found.lays(frame, origin, point) {
    is_translation(pixel, frame.picture.pixel(origin.x, origin.y), finding.found.recoloring)
  }

  if transfer.verdict is :carried(edits)
      and edits.get(point) is some(pixel)
      and finding.found.covers(point)
      and finding.found.lays(frame, origin, point) {
    prove judge.is_twin(transfer.finding, finding)
    prove transfer.finding.found.covers(point)
    prove transfer.finding.found.lays(judge.frames[transfer.finding.frame], origin, point)
    prove is_translation(
      pixel,
      frame.picture.pixel(origin.x, origin.y),
      transfer.finding.found.recoloring,
    )
  }
}

proof fn redrawn_sprite_agrees(edits: Edits, found: Match, frame: Frame, sheet: Sheet) {
  require redraws_sprite(edits, found, frame, sheet)
  claim agree(found, frame, Edits(), sheet, edits)
}
