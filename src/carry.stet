// Decides which touch-ups are carried to the other side, and what each changed pixel becomes.
part proofs/carry

import ./comparison { Match }
import ./contact
import ./frame { Frame }
import ./geometry { Point }
import ./grid { Color, Edits, Grid, Pixel }
import ./outcome { Finding }
import ./recoloring { Recoloring }
import ./rivals { Rivals }
import ./sheet { Sheet }
import ./survey { Survey }

// The reasons to skip a match. `Judge.first_skip` tries them in this order.
pub type Skip =
  | coincidence
  | shared_pixels
  | color_taken(Color)
  | past_the_edge
  | touches_other_art
  | may_belong_at(Point)

// The edits are to the file that's being copied, which is the match's frame or the sheet.
pub type Verdict = carried(Edits) | skipped(Skip)

pub data Transfer { finding: Finding, verdict: Verdict }

// Once both are edited, the frame and its sprite agree in every pixel, apart from the neighbors
// that the match had. A one-to-one recoloring exists just when the same pairs are alike on both
// sides.
spec fn agree(
  found: Match,
  frame: Frame,
  frame_edits: Edits,
  sheet: Sheet,
  sheet_edits: Edits,
) -> Bool {
  every a: Point {
    every origin_a: Point {
      every b: Point {
        every origin_b: Point {
          if found.covers(a)
              and found.lays(frame, origin_a, a)
              and found.covers(b)
              and found.lays(frame, origin_b, b) {
            (frame.picture.edited(frame_edits, origin_a) is none)
                == (sheet.picture.edited(sheet_edits, a) is none)
              and (frame.picture.edited(frame_edits, origin_a)
                  == frame.picture.edited(frame_edits, origin_b))
                == (sheet.picture.edited(sheet_edits, a) == sheet.picture.edited(sheet_edits, b))
          }
        }
      }
    }
  }
}

// With their flips undone, a one-to-one recoloring turns one of a frame's sprites into the other.
spec fn are_alike(a: Match, b: Match, frame: Frame, sheet: Sheet) -> Bool {
  every p: Point {
    every q: Point {
      if frame.spans(p) and frame.spans(q) {
        (a.unflipped(sheet, p) is none) == (b.unflipped(sheet, p) is none)
          and (a.unflipped(sheet, p) == a.unflipped(sheet, q))
            == (b.unflipped(sheet, p) == b.unflipped(sheet, q))
      }
    }
  }
}

// Gives each near match's frame the sheet's touch-ups.
pub fn to_frames(sheet: Sheet, frames: [Frame], survey: Survey) -> List<Transfer> {
  proved require survey.is_true_of(frames, sheet)
  claim every transfer in result {
    Finding { frame, found, .. } = transfer.finding
    if transfer.verdict is :carried(edits) {
      agree(found, frames[frame], edits, sheet, Edits()) and every origin: Point {
        edits.has(origin) == any point in found.changes { found.lays(frames[frame], origin, point) }
      }
    }
  }

  judge = Judge(sheet, frames, survey)
  survey.near_matches()
    .map(finding => Transfer { finding, verdict: judge.verdict_for_new_frame(finding) })
}

// Gives each near match's sprite its frame's touch-ups, and each variant of that sprite too.
pub fn to_sheet(sheet: Sheet, frames: [Frame], survey: Survey) -> List<Transfer> {
  proved require survey.is_true_of(frames, sheet)

  // No carried match spoils another.
  claim every transfer in result {
    Finding { frame, found, .. } = transfer.finding
    if transfer.verdict is :carried(_) {
      agree(found, frames[frame], Edits(), sheet, all_edits(result))
    }
  }

  claim every point: Point {
    all_edits(result).has(point) == any transfer in result {
      transfer.verdict is :carried(_) and transfer.finding.found.changes.has(point)
    }
  }

  // One frame's touch-up goes only to sprites that are flips or recolorings of one another.
  claim every a in result {
    every b in result {
      if a.finding.frame == b.finding.frame {
        are_alike(a.finding.found, b.finding.found, frames[a.finding.frame], sheet)
      }
    }
  }

  // A sprite that already agrees with its frame is left alone.
  claim every outcome in survey.outcomes {
    if outcome is :exact(findings) {
      every exact in findings {
        every point: Point {
          not (all_edits(result).has(point) and exact.found.covers(point))
        }
      }
    }
  }

  judge = Judge(sheet, frames, survey)
  variants = survey.lookalikes.filter(lookalike => is_variant(lookalike, sheet, frames, survey))
  findings = survey.near_matches() + variants
  prove every finding in findings { judge.knows(finding) }
  transfers =
    findings.map(finding => Transfer { finding, verdict: judge.verdict_for_new_sheet(finding) })
  prove every transfer in transfers {
    judge.knows(transfer.finding) and judge.is_sound(transfer.finding, transfer.verdict)
  }

  prove every transfer in transfers {
    if transfer.verdict is :carried(_) {
      agree(
        transfer.finding.found,
        frames[transfer.finding.frame],
        Edits(),
        sheet,
        all_edits(transfers),
      )
    }
  } by {
    merging_keeps_agreement(judge, transfers, all_edits(transfers), transfer)
  }

  prove every exact in judge.matches {
    every point: Point {
      not (exact.found.changes.is_empty()
        and all_edits(transfers).has(point)
        and exact.found.covers(point))
    }
  } by {
    exact_match_is_kept(judge, transfers, all_edits(transfers), exact)
  }

  transfers
}

// Returns the edits of all the transfers to the sheet that are carried.
pub fn all_edits(transfers: [Transfer]) -> Edits {
  claim is_merged(result, transfers)

  var all = Edits()
  for at, transfer in transfers {
    invariant is_merged(all, transfers[..at])

    :carried(edits) = transfer.verdict else continue
    spec before = all
    for point, pixel in edits {
      invariant every other: Point {
        all.get(other)
          == if edits.has(other) and not _rest.has(other) {
            edits.get(other)
          } else {
            before.get(other)
          }
      }

      all[point] = pixel
    }
  }

  all
}

// It's a near match's sprite over again, and lacks just the touch-ups that the near match does.
fn is_variant(lookalike: Finding, sheet: Sheet, frames: [Frame], survey: Survey) -> Bool {
  :near(near) = survey.outcomes[lookalike.frame] else return false
  frame = frames[lookalike.frame]
  changes_in_frame(lookalike.found, frame) == changes_in_frame(near.found, frame)
    and is_same_sprite(lookalike.found, near.found, frame, sheet)
}

fn is_same_sprite(a: Match, b: Match, frame: Frame, sheet: Sheet) -> Bool {
  claim if result { are_alike(a, b, frame, sheet) }

  var a_to_b = Map<Pixel, Pixel>(), b_to_a = Map<Pixel, Pixel>()
  for y in 0..frame.box.height {
    for x in 0..frame.box.width {
      invariant every point: Point {
        if frame.spans(point) and point.is_before(x, y) {
          (a.unflipped(sheet, point) is none) == (b.unflipped(sheet, point) is none)
            and a_to_b.get(a.unflipped(sheet, point)) == some(b.unflipped(sheet, point))
            and b_to_a.get(b.unflipped(sheet, point)) == some(a.unflipped(sheet, point))
        }
      }

      in_a = a.sprite_pixel(sheet, Point { x, y })
      in_b = b.sprite_pixel(sheet, Point { x, y })
      if (in_a is none) != (in_b is none)
          or a_to_b.get_or_insert(in_a, in_b) != in_b
          or b_to_a.get_or_insert(in_b, in_a) != in_a {
        return false
      }
    }
  }

  true
}

fn changes_in_frame(found: Match, frame: Frame) -> Set<Point> {
  Set.of(found.changes.map(point => found.origin_of(point, frame)))
}

type Judge { sheet: read Sheet, frames: [Frame], matches: List<Finding>, rivals: Rivals }

fn Judge.new(sheet: Sheet, frames: [Frame], survey: Survey) -> Judge {
  Judge { sheet, frames, matches: survey.matches(), rivals: Rivals(sheet, frames, survey) }
}

// The side that a copy is written for.
type Side = frame | sheet

fn Judge.verdict_for_new_frame(self, finding: Finding) -> Verdict {
  proved require finding.is_true_of(@frames, @sheet)
  claim if result is :carried(edits) {
    agree(finding.found, @frames[finding.frame], edits, @sheet, Edits())
  }

  claim if result is :carried(edits) {
    every origin: Point {
      edits.has(origin) == any point in finding.found.changes {
        finding.found.lays(@frames[finding.frame], origin, point)
      }
    }
  }

  found = finding.found
  frame = @frames[finding.frame]
  recoloring = found.recoloring.inverse()
  pixels = found.changes.map(point => @sheet.picture.at(point.x, point.y))
  if @first_skip(finding, :frame, pixels, recoloring) is some(skip) { return :skipped(skip) }

  var edits = Edits()
  for at, point in found.changes {
    invariant every origin: Point {
      edits.has(origin) == any done in found.changes[..at] { found.lays(frame, origin, done) }
    }

    invariant stay_visible(edits, frame.picture)
    invariant every origin, pixel in edits {
      every other: Point {
        if found.lays(frame, origin, other) {
          is_translation(pixel, @sheet.picture.pixel(other.x, other.y), recoloring)
        }
      }
    }

    edits[found.origin_of(point, frame)] = recoloring.translate(pixels[at])
  }

  proof comparison.changes_are_differences(found, frame, @sheet)
  prove redraws_frame(edits, found, frame, @sheet, recoloring)
  :carried(edits)
}

fn Judge.verdict_for_new_sheet(self, finding: Finding) -> Verdict {
  proved require finding.is_true_of(@frames, @sheet)
  claim @is_sound(finding, result)

  found = finding.found
  frame = @frames[finding.frame]
  proof comparison.changes_are_differences(found, frame, @sheet)
  pixels = found.changes.map(point => found.frame_pixel(point, frame))
  if @first_skip(finding, :sheet, pixels, found.recoloring) is some(skip) { return :skipped(skip) }

  var edits = Edits()
  for at, point in found.changes {
    invariant every other: Point { edits.has(other) == found.changes[..at].has(other) }
    invariant stay_visible(edits, @sheet.picture)
    invariant every other, pixel in edits {
      every origin: Point {
        if found.lays(frame, origin, other) {
          is_translation(pixel, frame.picture.pixel(origin.x, origin.y), found.recoloring)
        }
      }
    }

    edits[point] = found.recoloring.translate(pixels[at])
  }

  :carried(edits)
}

// The pixels are the ones to carry, and the recoloring leads to the side that's written.
fn Judge.first_skip(
  self,
  finding: Finding,
  side: Side,
  pixels: [Pixel],
  recoloring: Recoloring,
) -> Skip? {
  claim if result is none {
    every other in @matches {
      @is_twin(finding, other) or every point in finding.found.changes {
        not (other.found.covers(point) and finding.found.area.covers(point))
      }
    }
  }

  claim if result is none {
    every pixel in pixels {
      is_translation(recoloring.translate(pixel), pixel, recoloring)
        and recoloring.translate(pixel) != @transparent_on(side, finding)
    }
  }

  if finding.is_doubtful { return :coincidence }
  if @changes_another_match(finding) { return :shared_pixels }
  if lowest_taken_color(pixels, recoloring, @transparent_on(side, finding)) is some(color) {
    return :color_taken(color)
  }

  if side is :sheet and @changes_past_the_edge(finding) { return :past_the_edge }
  if side is :sheet and @changes_outline_beside_other_art(finding) { return :touches_other_art }
  if @rivals.of(finding) is some(place) { return :may_belong_at(place) }
  none
}

fn Judge.changes_another_match(self, finding: Finding) -> Bool {
  @matches.any(other => other.found.has_change_of(finding.found) and not @are_twins(finding, other))
}

fn Judge.transparent_on(self, side: Side, finding: Finding) -> Color {
  match side {
    :frame => @frames[finding.frame].picture.transparent
    :sheet => @sheet.picture.transparent
  }
}

// The other side's color may have the number that means transparent here, and would then vanish.
fn lowest_taken_color(pixels: [Pixel], recoloring: Recoloring, transparent: Color) -> Color? {
  pixels
    .filter_map(pixel => pixel)
    .filter(color => recoloring.is_taken(color) or recoloring.translate(color) == transparent)
    .min()
}

fn Judge.changes_past_the_edge(self, finding: Finding) -> Bool {
  not finding.found.changes.all(point => @sheet.picture.has(point.x, point.y))
}

// Adding or erasing a pixel there could join two pieces or part them, which repainting it can't.
fn Judge.changes_outline_beside_other_art(self, finding: Finding) -> Bool {
  found = finding.found
  found.changes.any(point => {
    is_repainted = found.frame_pixel(point, @frames[finding.frame]) is not none
      and @sheet.picture.at(point.x, point.y) is not none
    not is_repainted and contact.pixel_meets_other_art(point, found, @sheet)
  })
}

// The two have identical grids, at the same place and flip. So a match is its own twin.
fn Judge.are_twins(self, a: Finding, b: Finding) -> Bool {
  claim if result { @is_twin(a, b) }

  a.found == b.found and @frames[a.frame].has_same_grid(@frames[b.frame])
}
