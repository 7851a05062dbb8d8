// Writes the results as text for the inspector.
import unicode
import ./check_points { CheckPoint }
import ./coverage { Reached, Stretch }
import ./findings { Finding, Span }
import ./inspection { Results }
import ./outline { Face }
import ./reach { PointSet }
import ./setup { Mm, Setup }
import ./sketch

type Tenths = Decimal(1)

pub fn text(setup: Setup, results: Results) -> Text {
  sections = [
    counts(setup, results),
    sketch.draw(setup, results.section),
    findings_table(results.findings),
    stretches_table(results.stretches),
    "{never_reached(setup, results.reached)}{verdict(results)}\n",
  ]
  sections.join("\n")
}

fn counts(setup: Setup, results: Results) -> Text {
  hits = results.findings.sum(finding => finding.hit_count)
  lines = """
    Shots: {results.shot_count.with_commas()}
    Samples: {results.sample_count.with_commas()}
    Above {setup.reporting_level_percent}% of the reference: {hits.with_commas()}

    """
  if setup.spread_deg() is none { return lines }

  spread = results.findings.filter(it => it.kind() is :spread).sum(it => it.hit_count)
  "{lines}Put down to beam spread: {spread.with_commas()}\n"
}

fn findings_table(found: [Finding]) -> Text {
  if found.is_empty() { return "No findings.\n" }

  var rows: List<List<Text>> = [
    ["#", "kind", "zone at peak", "around", "depth", "offset", "peak", "samples"],
  ]
  for i, finding in found {
    rows.push([
      "{i + 1}",
      finding.kind().title,
      finding.peak.zone.title,
      span_text(finding.around),
      span_text(finding.depth),
      span_text(finding.offset),
      "{finding.peak.strength.to_fixed(1)}%",
      finding.hit_count.with_commas(),
    ])
  }

  lines = unicode.format_table(rows, [:right, :left, :left, :right, :right, :right, :right, :right])
  "Findings (mm)\n{lines}"
}

fn stretches_table(stretches: [Stretch]) -> Text {
  var rows: List<List<Text>> = [["from", "to", "status"]]
  for it in stretches { rows.push(["{it.from_mm}", "{it.to_mm}", it.status.title]) }
  "Around the pipe (mm)\n{unicode.format_table(rows, [:right, :right, :left])}"
}

// Lists the check points that no shot reached. Each side has a line for each face, then the root.
fn never_reached(setup: Setup, reached: Reached) -> Text {
  sides: List<(Str, PointSet)> = if setup.one_side_is_enough {
    [("either side", reached.from_left | reached.from_right)]
  } else {
    [("the left", reached.from_left), ("the right", reached.from_right)]
  }

  var lines = ""
  for (side, points) in sides {
    var missed = List<CheckPoint>()
    for number, point in check_points.all(setup) {
      if (points >> number) & 1 == 0 { missed.push(point) }
    }

    for face in Face.all {
      depths = missed.filter(it => it.face == face).map(it => tenths(it.depth_um))
      if depths.is_empty() { continue }
      lines.add("Never reached from {side}: the {face.name} face at {depths.join(", ")} mm deep.\n")
    }

    if missed.any(it => it.face is none) { lines.add("Never reached from {side}: the root.\n") }
  }

  lines
}

pub fn verdict(results: Results) -> Text {
  if results.is_clear() { return "CLEAR all the way around." }

  var suspect = 0, poor = 0, unseen = 0
  for stretch in results.stretches {
    length = stretch.to_mm - stretch.from_mm
    match stretch.status {
      :clear => {}
      :suspect => suspect += length
      :suspect_and_poor_contact => (suspect, poor) = (suspect + length, poor + length)
      :poor_contact => poor += length
      :not_examined => unseen += length
    }
  }

  "NOT CLEAR: {suspect} mm suspect, {poor} mm with poor contact, {unseen} mm not examined."
}

fn span_text(span: Span) -> Text { "{tenths(span.from)} to {tenths(span.to)}" }

fn tenths(um: Int) -> Text {
  rounded = Tenths.from_decimal(Mm.units(um), :half_up) else panic("it has fewer digits")
  "{rounded}"
}

expect span_text(Span { from: -49, to: 12_350 }) == "0.0 to 12.4"
expect span_text(Span { from: -1260, to: -300 }) == "-1.3 to -0.3"
