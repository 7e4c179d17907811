// What a survey says of one frame.
import ./comparison { Match, has_exact_place }
import ./coverage { FrameId }
import ./frame { Frame }
import ./geometry { Point }
import ./sheet { Sheet }

pub data Finding {
  frame: FrameId,
  found: Match,
  is_doubtful: Bool,
  shares_with: List<FrameId>,  // the frames that already held some of its pixels
}

pub type Outcome =
  | blank
  | exact(List<Finding>)  // its best place, and then its repeats
  | near(Finding)
  | missing(closest: Finding?)  // a near match that went to another frame

pub spec fn Finding.is_true_of(self, frames: [Frame], sheet: Sheet) -> Bool {
  frames.get(@frame) is some(frame) and @found.is_true_of(frame, sheet)
}

// A frame that's called exact has a place, and no changes in any of its places.
pub spec fn Outcome.is_true_of(self, id: Int, frames: [Frame], sheet: Sheet) -> Bool {
  frame = frames.get(id) else return false
  (self is :blank) == (frame.visible_count == 0) and match self {
    :blank | :missing(none) => true
    :exact(findings) => has_exact_place(frame, sheet)
      and not findings.is_empty()
      and every finding in findings {
        finding.frame == id
          and finding.is_true_of(frames, sheet)
          and finding.found.changes.is_empty()
      }
    :near(finding) | :missing(some(finding)) => finding.frame == id
      and finding.is_true_of(frames, sheet)
      and not has_exact_place(frame, sheet)
  }
}

pub spec fn Outcome.covers(self, point: Point) -> Bool {
  match self {
    :blank | :missing(_) => false
    :exact(findings) => any finding in findings { finding.found.covers(point) }
    :near(finding) => finding.found.covers(point)
  }
}

pub spec fn is_left_over(
  point: Point,
  sheet: Sheet,
  outcomes: [Outcome],
  lookalikes: [Finding],
) -> Bool {
  sheet.picture.pixel(point.x, point.y) is not none
    and (every outcome in outcomes { not outcome.covers(point) })
    and every lookalike in lookalikes { not lookalike.found.covers(point) }
}
