// Lists every hit as CSV, with the number of its finding, so that a finding can be traced back to
// the scan. No cell needs quotes.
import io
import ./hit_log { HitLog }
import ./locate { Hits, Locator }
import ./screen { Picks }
import ./setup { Mm }

// Neighboring runs of one log and one finding.
data Stripe { finding: u32, log: Size, from: Size, to: Size }

// The logs have to be in the order of the scan, and each sorted by finding.
pub fn write_csv(locator: Locator, logs: [HitLog], add: fn([u8]) fails io.Error) {
  add("finding,shot,sample,around_mm,depth_mm,offset_mm,strength_percent,zone\n")
  var picks = Picks {}, hits = Hits {}, line = ""
  for stripe in stripes(logs) {
    for run in logs[stripe.log].runs[stripe.from..stripe.to] {
      logs[stripe.log].locate(locator, run, edit picks, edit hits)
      for i in 0..hits.count {
        hit = hits.at(i)
        line.clear()
        line.add("{Int(stripe.finding) + 1},{hit.shot},{hit.sample},")
        line.add("{Mm.units(hit.around_um)},{Mm.units(hit.depth_um)},{Mm.units(hit.offset_um)},")
        line.add("{hit.strength.to_fixed(1)},{hit.zone.name}\n")
        add(line)
      }
    }
  }
}

// Returns all the runs, in the order that they're listed.
fn stripes(logs: [HitLog]) -> List<Stripe> {
  var found = List<Stripe>()
  for log, it in logs {
    var from: Size = 0
    for runs in it.runs.chunks_by(run => run.cluster) {
      found.push(Stripe { finding: runs[0].cluster, log, from, to: from + runs.size })
      from += runs.size
    }
  }

  found.sort_by_int(stripe => stripe.finding)
  found
}
