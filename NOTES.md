# Notes

## Rules that must always hold
1. Every calculated depth lies within the wall.
2. The SIMD positions agree with a plain version, to within 0.01 mm.
3. Each sample above the reporting level appears in exactly one listed finding, and none that's
   exactly at the level does.
4. No stretch is clear if it has a likely flaw or poor contact, or if it wasn't examined. To be examined,
   the root and every other check point have to be reached all along it, from each side that's needed, by
   shots that had good contact and weren't silent.
5. An echo is only put down to the weld's shape where a bead could have made it, and it never hides a
   likely flaw beside it. A sample is only put down to beam spread if it's under 100%, and a stronger bead
   sample that was really heard in this scan explains it. It's still listed.
6. The stretches go right around the pipe, with no gap or overlap. `join_under_mm` changes only the status
   of slivers, never to clear, and what goes by that: the verdict, its lengths and the picture's band. A
   suspect stretch is never a sliver.
7. A scan that's malformed or cut short gets an error, and never a report.
8. No output replaces a readable scan, an input or the other output, by any name or link. A run that's
   refused changes no file, and makes none.

## Other rules
- The beam runs along the pipe, and bounces between two flat, parallel surfaces. The beads
  don't deflect it, and echoes from mode-converted waves aren't told apart.
- An echo is the weld's shape if it's on the far side of a bead, from `tolerance_mm` past its middle to
  `tolerance_mm` past its edge, and comes between `tolerance_mm` before the bounce there and the bead's
  height plus `tolerance_mm` after it. The beam mustn't have met the surface more than `tolerance_mm`
  short of the bead. It's listed, and drawn where it folds to inside the wall, but doesn't make its
  stretch suspect.
- A bead's height plus `tolerance_mm` has to be under half the wall.
- A sample at or before the wedge delay is listed as probe noise, where the beam enters the steel, and
  doesn't make its stretch suspect either. One after the delay never is, even by a picosecond.
- An echo can be a likely flaw even in parent metal, or from a shot with poor contact.
- A bead sample may explain others in its own shot, and may itself be at 100% or more. One that isn't
  above the level explains nothing.
- Strengths are compared before they're rounded, so a spread sample just under 100% may be shown as 100.0%.
- A `null` for `beam_spread_deg` or `join_under_mm` is bad input, like any other value that's out of range.
- The widths of the fusion face and the heat-affected zone are measured along the pipe.
- The reference curve is joined by straight lines, and is level beyond its ends.
- A shot only looks across the weld, and so can only reach a check point, if the probe faces the
  centerline, and it has a sample from the weld body or a fusion face, no farther than the reference
  curve's last point.
- Any gap between strips, however narrow, leaves its millimeter not examined. So shots have to be no
  farther apart than `beam_width_mm`.
- Samples of one kind are one finding unless a gap wider than the beam separates them, around the
  pipe, in depth or in offset. Likely flaws are listed first, then weld shape, beam spread and probe
  noise. Where kinds share a place in a drawing, the first of those is shown.
- In joining slivers, "SUSPECT" and "SUSPECT, and poor contact" are different statuses.
- A position on a second lap of the pipe counts from the datum again. One on a third lap is refused,
  since the circumference is probably wrong.
- In the picture, a warning is at least 2 pixels wide. Where that makes them overlap, suspect is drawn
  over poor contact, and both over not examined.
- The outputs are checked before the inputs are read, even if they aren't there yet. One that's both a scan
  and an input is refused as a scan. They're checked for scans again before anything is saved, since `tee`
  may have made one. If two new names only turn out to be one file once the samples are saved, as on a disk
  that ignores case, the samples are kept and the picture counts as lost output.
