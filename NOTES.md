# Notes

## Open questions
- **Which instrument's files should be read?** SPEC.md names no format, so the program has a small
  binary one of its own, and an instrument's export has to be converted to it.
- **How much of the weld has to be swept before a stretch is clear?** The program asks for good
  contact, and for a beam through the weld from each side. It doesn't check that the probe's
  standoffs sweep the weld's whole cross-section, which is left to the scan plan.
- **Does a good shot make up for a poor one at the same place?** Here it doesn't, since the poor
  one may have been the only one aimed at a flaw. Scan the stretch again, into a new file.

## Rules that must always hold
1. Every calculated depth lies within the wall.
2. The SIMD positions agree with a plain version, to within 0.01 mm.
3. Each sample above the reporting level appears in exactly one listed finding.
4. A stretch with poor probe contact is never reported as clear.
5. Nor is a stretch that has a likely flaw, or that wasn't examined.
6. An echo is only put down to the weld's shape where a bead could have made it, and it never
   hides a likely flaw beside it.
7. A scan that's damaged or cut short gets an error, and never a report.
