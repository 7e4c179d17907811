// The result of looking for every frame in the sheet, which the report and the copies are made
// from.
import ./board { Board, Percent, allowance }
import ./comparison { has_exact_place }
import ./coverage { Coverage, FrameId, Region }
import ./frame { Frame }
import ./geometry { Point }
import ./outcome { Finding, Outcome, is_left_over }
import ./sheet { Sheet }
import ./turns

pub data Survey {
  outcomes: List<Outcome>,     // one for each frame
  lookalikes: List<Finding>,   // art with no source, near a frame that was found elsewhere
  regions: List<Region>,       // the rest of the art with no source
  unconfirmed: List<FrameId>,  // exact frames that may well be missing from the sheet
  coverage: Coverage,          // its free pixels are those of the regions
  tolerance: Percent,
}

pub fn Survey.new(sheet: Sheet, frames: [Frame], tolerance: Percent) -> Survey {
  claim result.outcomes.size == frames.size

  // A frame is called exact just when it's somewhere in the sheet exactly, whatever the other
  // frames and the tolerance are.
  claim every at, outcome in result.outcomes {
    (outcome is :exact(_)) == (frames[at].visible_count > 0 and has_exact_place(frames[at], sheet))
  }

  claim every at, outcome in result.outcomes { outcome.is_true_of(at, frames, sheet) }
  claim every lookalike in result.lookalikes { lookalike.is_true_of(frames, sheet) }

  // Each visible pixel is in a match or a lookalike, or else in a region, and never in both.
  claim every point: Point {
    (any region in result.regions { region.pixels.has(point) })
      == is_left_over(point, sheet, result.outcomes, result.lookalikes)
  }

  claim every region in result.regions { region.is_consistent() }

  // The two sides are never said to agree while a frame or a pixel of the sheet lacks an exact
  // match.
  claim if result.is_in_sync() {
    (every frame in frames { frame.visible_count == 0 or has_exact_place(frame, sheet) })
      and every point: Point {
        sheet.picture.pixel(point.x, point.y) is none
          or any outcome in result.outcomes { outcome is :exact(_) and outcome.covers(point) }
      }
  }

  // Nor are they while a frame has only a possible coincidence, in art that was already taken.
  claim if result.is_in_sync() {
    every outcome in result.outcomes {
      not (outcome is :exact([only]) and only.is_doubtful and not only.shares_with.is_empty())
    }
  }

  var board = Board(sheet, frames)
  turns.grant_exact_places(edit board)
  turns.grant_near_places(edit board, tolerance)
  Survey {
    unconfirmed: board.frame_ids().filter(frame => is_unconfirmed(frame, frames, board.outcomes)),
    outcomes: board.outcomes,
    lookalikes: board.lookalikes,
    regions: board.coverage.free_regions(),
    coverage: board.coverage,
    tolerance,
  }
}

// Its only place may be a coincidence, in art that another match explains. That match may have come
// later, if it's larger, but a speck that's found in a plain tile casts no doubt on the tile.
fn is_unconfirmed(frame: FrameId, frames: [Frame], outcomes: [Outcome]) -> Bool {
  :exact([only]) = outcomes[frame] else return false
  only.is_doubtful
    and (not only.shares_with.is_empty() or is_shared_by_larger_frame(frame, frames, outcomes))
}

fn is_shared_by_larger_frame(frame: FrameId, frames: [Frame], outcomes: [Outcome]) -> Bool {
  for other, outcome in outcomes {
    is_shared = frames[other].visible_count > frames[frame].visible_count and match outcome {
      :exact(findings) => findings.any(finding => finding.shares_with.has(frame))
      :near(finding) => finding.shares_with.has(frame)
      :blank | :missing(_) => false
    }

    if is_shared { return true }
  }

  false
}

pub spec fn Survey.is_true_of(self, frames: [Frame], sheet: Sheet) -> Bool {
  (every at, outcome in @outcomes { outcome.is_true_of(at, frames, sheet) })
    and every lookalike in @lookalikes { lookalike.is_true_of(frames, sheet) }
}

// Returns all that holds art, which a hint for a missing frame doesn't.
pub fn Survey.matches(self) -> List<Finding> {
  claim every outcome in @outcomes {
    if outcome is :exact(findings) {
      every finding in findings {
        any listed in result { identical(listed, finding) }
      }
    }
  }

  exact = @outcomes.flat_map(outcome => if outcome is :exact(findings) { findings } else { [] })
  exact + @near_matches() + @lookalikes
}

pub fn Survey.near_matches(self) -> List<Finding> {
  @outcomes.filter_map(outcome => if outcome is :near(finding) { some(finding) } else { none })
}

pub fn Survey.allowance(self, frame: Frame) -> Size { allowance(frame, @tolerance) }

pub fn Survey.unsourced_count(self) -> Int { @lookalikes.size + @regions.size }

pub fn Survey.is_in_sync(self) -> Bool {
  @unsourced_count() == 0
    and @unconfirmed.is_empty()
    and @outcomes.all(outcome => outcome is :blank | :exact(_))
}
