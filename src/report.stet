// Writes the results as text for the inspector.
import unicode
import ./coverage { Stretch }
import ./findings { Finding, Span }
import ./inspection { Results }
import ./setup { Mm, Setup }
import ./sketch

type Tenths = Decimal(1)

pub fn text(setup: Setup, results: Results) -> Text {
  sections = [
    counts(setup, results),
    sketch.draw(setup, results.section),
    findings_table(results.findings),
    stretches_table(results.stretches),
    "{verdict(results)}\n",
  ]
  sections.join("\n")
}

fn counts(setup: Setup, results: Results) -> Text {
  hits = results.findings.sum(finding => finding.hit_count)
  """
    Shots: {results.shot_count.with_commas()}
    Samples: {results.sample_count.with_commas()}
    Above {setup.reporting_level_percent}% of the reference: {hits.with_commas()}

    """
}

fn findings_table(found: [Finding]) -> Text {
  if found.is_empty() { return "No findings.\n" }

  var rows: List<List<Text>> = [
    ["#", "kind", "zone at peak", "around", "depth", "offset", "peak", "samples"],
  ]
  for i, finding in found {
    rows.push([
      "{i + 1}",
      finding.kind().title,
      finding.peak.zone.title,
      span_text(finding.around),
      span_text(finding.depth),
      span_text(finding.offset),
      "{finding.peak.strength.to_fixed(1)}%",
      finding.hit_count.with_commas(),
    ])
  }

  lines = unicode.format_table(rows, [:right, :left, :left, :right, :right, :right, :right, :right])
  "Findings (mm)\n{lines}"
}

fn stretches_table(stretches: [Stretch]) -> Text {
  var rows: List<List<Text>> = [["from", "to", "status"]]
  for it in stretches { rows.push(["{it.from_mm}", "{it.to_mm}", it.status.title]) }
  "Around the pipe (mm)\n{unicode.format_table(rows, [:right, :right, :left])}"
}

pub fn verdict(results: Results) -> Text {
  if results.is_clear() { return "CLEAR all the way around." }

  var suspect = 0, poor = 0, unseen = 0
  for stretch in results.stretches {
    length = stretch.to_mm - stretch.from_mm
    match stretch.status {
      :clear => {}
      :suspect => suspect += length
      :suspect_and_poor_contact => (suspect, poor) = (suspect + length, poor + length)
      :poor_contact => poor += length
      :not_examined => unseen += length
    }
  }

  "NOT CLEAR: {suspect} mm suspect, {poor} mm with poor contact, {unseen} mm not examined."
}

fn span_text(span: Span) -> Text { "{tenths(span.from)} to {tenths(span.to)}" }

fn tenths(um: Int) -> Text {
  rounded = Tenths.from_decimal(Mm.units(um), :half_up) else panic("it has fewer digits")
  "{rounded}"
}

expect span_text(Span { from: -49, to: 12_350 }) == "0.0 to 12.4"
expect span_text(Span { from: -1260, to: -300 }) == "-1.3 to -0.3"
