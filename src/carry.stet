// Decides which touch-ups are carried to the other side, and what each changed pixel becomes.
import ./frame { Frame }
import ./grid { Color, Edits, Pixel }
import ./recoloring { Recoloring }
import ./sheet { Sheet }
import ./survey { Finding, Survey }

pub type Skip = coincidence | shared_pixels | color_taken(Color)

// The edits are to the file that's being copied, which is the match's frame or the sheet.
pub type Verdict = carried(Edits) | skipped(Skip)

pub data Transfer { finding: Finding, verdict: Verdict }

// Gives each near match's frame the sheet's touch-ups.
pub fn to_frames(sheet: Sheet, frames: [Frame], survey: Survey) -> List<Transfer> {
  judge = Judge { sheet, frames, matches: survey.matches() }
  survey.near_matches().map(finding => Transfer { finding, verdict: judge.to_frame(finding) })
}

type Judge { sheet: read Sheet, frames: [Frame], matches: List<Finding> }

fn Judge.to_frame(self, finding: Finding) -> Verdict {
  found = finding.found
  recoloring = found.recoloring.inverse()
  pixels = found.changes.map(point => @sheet.picture.at(point.x, point.y))
  if @skip_on_either_side(finding, pixels, recoloring) is some(skip) { return :skipped(skip) }

  var edits = Edits()
  for at, point in found.changes {
    edits[found.origin_of(point, @frames[finding.frame])] = recoloring.translate(pixels[at])
  }

  :carried(edits)
}

// The pixels are the ones to carry, and the recoloring leads to the side that's being written.
fn Judge.skip_on_either_side(
  self,
  finding: Finding,
  pixels: [Pixel],
  recoloring: Recoloring,
) -> Skip? {
  if finding.is_doubtful { return :coincidence }
  if @matches.any(
    other => other.found.has_change_of(finding.found) and not @are_twins(finding, other)
  ) {
    return :shared_pixels
  }

  taken = pixels.filter_map(pixel => pixel).filter(color => recoloring.is_taken(color))
  :color_taken(try taken.min())
}

// The two have identical grids, at the same place and flip. So a match is its own twin.
fn Judge.are_twins(self, a: Finding, b: Finding) -> Bool {
  a.found == b.found and @frames[a.frame].has_same_grid(@frames[b.frame])
}
