// Decides which touch-ups are carried to the other side, and what each changed pixel becomes.
import ./comparison { Match }
import ./frame { Frame }
import ./geometry { Point }
import ./grid { Color, Edits, Pixel }
import ./recoloring { Recoloring }
import ./sheet { Sheet }
import ./survey { Finding, Survey }

pub type Skip = coincidence | shared_pixels | color_taken(Color) | past_the_edge | touches_other_art

// The edits are to the file that's being copied, which is the match's frame or the sheet.
pub type Verdict = carried(Edits) | skipped(Skip)

pub data Transfer { finding: Finding, verdict: Verdict }

// Gives each near match's frame the sheet's touch-ups.
pub fn to_frames(sheet: Sheet, frames: [Frame], survey: Survey) -> List<Transfer> {
  judge = Judge { sheet, frames, matches: survey.matches() }
  survey.near_matches().map(finding => Transfer { finding, verdict: judge.to_frame(finding) })
}

// Gives each near match's sprite its frame's touch-ups, and each variant of that sprite too.
pub fn to_sheet(sheet: Sheet, frames: [Frame], survey: Survey) -> List<Transfer> {
  judge = Judge { sheet, frames, matches: survey.matches() }
  variants = survey.lookalikes.filter(lookalike => is_variant(lookalike, frames, survey))
  findings = survey.near_matches() + variants
  findings.map(finding => Transfer { finding, verdict: judge.to_sprite(finding) })
}

// Returns the edits of all the transfers to the sheet that are carried.
pub fn all_edits(transfers: [Transfer]) -> Edits {
  var all = Edits()
  for transfer in transfers {
    :carried(edits) = transfer.verdict else continue
    for point, pixel in edits { all[point] = pixel }
  }

  all
}

// It resembles a near frame, and lacks just the touch-ups that the near match does.
fn is_variant(lookalike: Finding, frames: [Frame], survey: Survey) -> Bool {
  :near(near) = survey.outcomes[lookalike.frame] else return false
  frame = frames[lookalike.frame]
  changes_in_frame(lookalike.found, frame) == changes_in_frame(near.found, frame)
}

fn changes_in_frame(found: Match, frame: Frame) -> Set<Point> {
  Set.of(found.changes.map(point => found.origin_of(point, frame)))
}

type Judge { sheet: read Sheet, frames: [Frame], matches: List<Finding> }

fn Judge.to_frame(self, finding: Finding) -> Verdict {
  found = finding.found
  recoloring = found.recoloring.inverse()
  pixels = found.changes.map(point => @sheet.picture.at(point.x, point.y))
  if @skip_on_either_side(finding, pixels, recoloring) is some(skip) { return :skipped(skip) }

  var edits = Edits()
  for at, point in found.changes {
    edits[found.origin_of(point, @frames[finding.frame])] = recoloring.translate(pixels[at])
  }

  :carried(edits)
}

fn Judge.to_sprite(self, finding: Finding) -> Verdict {
  found = finding.found
  pixels = found.changes.map(point => found.frame_pixel(point, @frames[finding.frame]))
  if @skip_on_either_side(finding, pixels, found.recoloring) is some(skip) { return :skipped(skip) }
  if not found.changes.all(point => @sheet.picture.has(point.x, point.y)) {
    return :skipped(:past_the_edge)
  }

  var edits = Edits()
  for at, point in found.changes {
    is_repainted = pixels[at] is not none and @sheet.picture.at(point.x, point.y) is not none
    if not is_repainted and @meets_other_art(point, found) { return :skipped(:touches_other_art) }
    edits[point] = found.recoloring.translate(pixels[at])
  }

  :carried(edits)
}

fn Judge.meets_other_art(self, point: Point, found: Match) -> Bool {
  for y in point.y - 1..=point.y + 1 {
    for x in point.x - 1..=point.x + 1 {
      if @sheet.picture.at(x, y) is not none and not found.has(Point { x, y }) { return true }
    }
  }

  false
}

// The pixels are the ones to carry, and the recoloring leads to the side that's being written.
fn Judge.skip_on_either_side(
  self,
  finding: Finding,
  pixels: [Pixel],
  recoloring: Recoloring,
) -> Skip? {
  if finding.is_doubtful { return :coincidence }
  if @matches.any(
    other => other.found.has_change_of(finding.found) and not @are_twins(finding, other)
  ) {
    return :shared_pixels
  }

  taken = pixels.filter_map(pixel => pixel).filter(color => recoloring.is_taken(color))
  :color_taken(try taken.min())
}

// The two have identical grids, at the same place and flip. So a match is its own twin.
fn Judge.are_twins(self, a: Finding, b: Finding) -> Bool {
  a.found == b.found and @frames[a.frame].has_same_grid(@frames[b.frame])
}
