// Lists every hit as CSV, with the number of its finding, so that a finding can be traced back to
// the scan. No cell needs quotes.
import io
import ./locate { Hit }
import ./setup { Mm }

pub fn write_csv(hits: [(Hit, Size)], add: fn([u8]) fails io.Error) {
  add("finding,shot,sample,around_mm,depth_mm,offset_mm,strength_percent,zone\n")
  var line = ""
  for (hit, finding) in hits {
    line.clear()
    line.add("{finding + 1},{hit.shot},{hit.sample},")
    line.add("{Mm.units(hit.around_um)},{Mm.units(hit.depth_um)},{Mm.units(hit.offset_um)},")
    line.add("{hit.strength.to_fixed(1)},{hit.zone.name}\n")
    add(line)
  }
}
