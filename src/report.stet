// Puts a survey into words.
import ./carry { Skip, Transfer }
import ./change_map
import ./coverage { FrameId, Region }
import ./frame { Frame }
import ./geometry { Rect }
import ./grid { Grid }
import ./outcome { Finding, Outcome }
import ./survey { Survey }
import ./wording { counted }

pub fn render(sheet_name: Str, sheet: Grid, frames: [Frame], survey: Survey) -> Text {
  var report = Report { sheet, frames }
  report.line(
    0,
    "Sheet {sheet_name} is {sheet.width}x{sheet.height()}. Positions are x,y from 0,0 at the top left.",
  )
  report.line(0, "")
  for at, outcome in survey.outcomes { report.add_frame(frames[at], outcome) }

  if survey.unsourced_count() > 0 {
    report.line(0, "")
    report.line(0, "Sheet regions with no source:")
    for lookalike in survey.lookalikes { report.add_lookalike(lookalike) }
    for region in survey.regions { report.add_region(region) }
  }

  report.line(0, "")
  if report.has_map { report.line(0, "In the maps: {change_map.legend()}") }
  report.add_totals(survey)
  if not survey.unconfirmed.is_empty() {
    report.line(0, "Unconfirmed: {report.names(survey.unconfirmed)}")
  }

  report.text
}

// Returns the lines that follow the report once copies have been written.
pub fn render_transfers(destination: Str, frames: [Frame], transfers: [Transfer]) -> Text {
  var text = "\n"
  for transfer in transfers {
    area = transfer.finding.found.area
    subject = "{frames[transfer.finding.frame].name} at {area.x},{area.y}"
    text.add(match transfer.verdict {
      :carried(edits) => "Carried {subject}: {counted(edits.size, "pixel")}\n"
      :skipped(skip) => "Skipped {subject}: {describe_skip(skip)}\n"
    })
  }

  carried = transfers.count(transfer => transfer.verdict is :carried(_))
  text + "Wrote {destination}: {carried} carried, {transfers.size - carried} skipped.\n"
}

table describe_skip(skip: Skip) -> Text {
  :coincidence          => "may be a coincidence"
  :shared_pixels        => "shared pixels"
  :color_taken(color)   => "color {color} is taken"
  :past_the_edge        => "past the edge"
  :touches_other_art    => "touches other art"
  :may_belong_at(rival) => "may belong at {rival.x},{rival.y}"
}

type Report { sheet: read Grid, frames: [Frame], text: Text = "", has_map: Bool = false }

fn Report.line(edit self, depth: Size, line: Str) { @text.add("{"  ".repeat(depth)}{line}\n") }

fn Report.names(self, frames: [FrameId]) -> Text {
  frames.map(frame => @frames[frame].name).join(", ")
}

fn place(area: Rect) -> Text { "at {area.x},{area.y} size {area.width}x{area.height}" }

fn Report.add_frame(edit self, frame: Frame, outcome: Outcome) {
  match outcome {
    :blank => @line(0, "{frame.name}: blank, so there's nothing to find")
    :exact(findings) => {
      @line(0, "{frame.name}: exact match{trimming(frame)}")
      for finding in findings { @add_finding(finding) }
    }
    :near(finding) => {
      @line(0, "{frame.name}: near match{trimming(frame)}")
      @add_finding(finding)
    }
    :missing(none) => @line(0, "{frame.name}: not found")
    :missing(some(closest)) => {
      @line(0, "{frame.name}: not found, but it resembles art that another frame accounts for")
      @add_finding(closest)
    }
  }
}

fn trimming(frame: Frame) -> Text {
  box = frame.box
  margins: List<(Str, Int)> = [
    ("left", box.x),
    ("top", box.y),
    ("right", frame.picture.width - box.x - box.width),
    ("bottom", frame.picture.height() - box.y - box.height),
  ]

  trimmed = margins.filter(((_, size)) => size > 0).map(((side, size)) => "{side} {size}")
  if trimmed.is_empty() { "" } else { " (trimmed {trimmed.join(", ")})" }
}

fn Report.add_finding(edit self, finding: Finding, label: Str = "") {
  found = finding.found
  swaps = found.recoloring.swaps().map(((source, target)) => "{source}->{target}")
  colors = if swaps.is_empty() { "same colors" } else { "colors {swaps.join(" ")}" }
  @line(1, "{place(found.area)}, {label}{found.flip.description}, {colors}")
  if not finding.shares_with.is_empty() {
    @line(2, "shares pixels with {@names(finding.shares_with)}")
  }

  if finding.is_doubtful {
    @line(2, "may be a coincidence: it has little detail and touches other art")
  }

  if not found.is_exact() {
    @has_map = true
    for line in change_map.lines(found, @frames[finding.frame], @sheet) { @line(2, line) }
  }
}

fn Report.add_lookalike(edit self, finding: Finding) {
  @add_finding(finding, label: "resembles {@frames[finding.frame].name}, ")
}

fn Report.add_region(edit self, region: Region) {
  touches = if region.touches.is_empty() { "" } else { ", touches {@names(region.touches)}" }
  @line(1, "{place(region.area)}, {counted(region.pixels.size, "pixel")}{touches}")
}

fn Report.add_totals(edit self, survey: Survey) {
  var exact = 0, near = 0, missing = 0, blank = 0
  for outcome in survey.outcomes {
    match outcome {
      :exact(_) => exact += 1
      :near(_) => near += 1
      :missing(_) => missing += 1
      :blank => blank += 1
    }
  }

  var counts = "{exact} exact, {near} near, {missing} not found"
  if blank > 0 { counts.add(", {blank} blank") }
  unsourced = counted(survey.unsourced_count(), "region")
  @line(0, "{counted(survey.outcomes.size, "frame")}: {counts}. {unsourced} with no source.")
}
